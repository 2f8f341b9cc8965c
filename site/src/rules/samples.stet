// Logs to explore before you have one of your own. All of them are made up.
import random
import ./path { Point }

pub table Sample | title: Str {
  corkscrew      | "Corkscrew"
  jet_stream     | "Winter jet stream"
  sea_breeze     | "Sea breeze"
}

pub fn Sample.csv(self) -> Text {
  match self {
    :corkscrew => log_through(corkscrew_winds)
    :jet_stream => log_through(jet_stream_winds, logs_descent: true)
    :sea_breeze => sea_breeze_log
  }
}

const sea_breeze_log: Str = embed "sea_breeze.csv"

// Up to `top` meters, the wind blows toward `bearing` at `speed` meters a second.
data Band { top: F64, bearing: F64, speed: F64 }

const corkscrew_winds = [
  Band { top: 3000.0, bearing: 340.0, speed: 9.0 },
  Band { top: 6500.0, bearing: 45.0, speed: 17.0 },
  Band { top: 10_500.0, bearing: 88.0, speed: 34.0 },
  Band { top: 14_000.0, bearing: 130.0, speed: 22.0 },
  Band { top: 18_000.0, bearing: 195.0, speed: 14.0 },
  Band { top: 22_500.0, bearing: 262.0, speed: 21.0 },
  Band { top: 26_000.0, bearing: 330.0, speed: 12.0 },
  Band { top: 30_000.0, bearing: 70.0, speed: 24.0 },
]

const jet_stream_winds = [
  Band { top: 2000.0, bearing: 10.0, speed: 8.0 },
  Band { top: 5500.0, bearing: 50.0, speed: 19.0 },
  Band { top: 8500.0, bearing: 80.0, speed: 36.0 },
  Band { top: 12_000.0, bearing: 100.0, speed: 62.0 },
  Band { top: 15_500.0, bearing: 125.0, speed: 33.0 },
  Band { top: 19_500.0, bearing: 165.0, speed: 14.0 },
  Band { top: 24_000.0, bearing: 250.0, speed: 9.0 },
]

// Flies a balloon a second at a time, until it bursts at the top of the last band, and logs it
// once a minute.
fn log_through(bands: [Band], logs_descent: Bool = false) -> Text {
  var text = "time (s),height (m),east (m),north (m)\n"
  var luck = random.new(7), place = Point {}, gust = Point {}, has_burst = false, second = 0
  while place.height >= 0.0 and (logs_descent or not has_burst) {
    if second % 60 == 0 {
      cells = [place.height, place.east, place.north].map(length => length.to_fixed(0))
      text.add("{second},{cells.join(",")}\n")
      gust = Point { east: luck.normal(), north: luck.normal(), height: 0.2 * luck.normal() } * 1.4
    }

    climb = if has_burst { -parachute_speed(place.height) } else { 5.0 }
    place = place + wind_at(bands, place.height) + gust + Point { height: climb }
    has_burst = has_burst or place.height > bands[bands.size - 1].top + 300.0
    second += 1
  }

  text
}

// A parachute falls faster where the air is thin.
fn parachute_speed(height: F64) -> F64 { 6.0 * (height / 16_000.0).exp() }

fn wind_at(bands: [Band], height: F64) -> Point {
  band = bands.first_where(each => height < each.top) else bands[bands.size - 1]
  angle = band.bearing.to_radians()
  Point { east: angle.sin(), north: angle.cos() } * band.speed
}
