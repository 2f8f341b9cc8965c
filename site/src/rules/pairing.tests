import ./helpers { reading }

test "a bad fix spoils only the two pairs that it's in" {
  heights = [0, 300, 99_999, 900, 1200]
  pairs = usable_pairs(List.filled_by(5, at => reading(at * 60, heights[at], 0, 0)))
  expect pairs.map(pair => pair.middle()) == [150_000, 1_050_000]
}

test "fewer than two readings make no pair" {
  expect usable_pairs([]).is_empty()
  expect usable_pairs([reading(0, 0, 0, 0)]).is_empty()
}

// The heights are in millimeters, a second apart. A usable pair is a dash.
fn flaws_of(heights: [Int]) -> Text {
  readings =
    List.filled_by(heights.size, at => Reading { ..reading(at, 0, at, 0), height: heights[at] })
  flaws_in(readings).map(flaw => flaw?.name else "-").join(" ")
}

test flaws_of {
  // Both sides have to be over 30 m/s, for a spike or a dip.
  [0, 30_001, 0]                      => "bad_height bad_height"
  [1, 30_001, 0]                      => "- -"
  [0, 30_001, 1]                      => "- -"
  [0, -30_001, 0]                     => "bad_height bad_height"
  [-1, -30_001, 0]                    => "- -"
  [0, -30_001, -1]                    => "- -"

  // A fast fall goes the same way on both sides, and the first and last readings have only one.
  [120_000, 60_000, 0]                => "- -"
  [90_000, 0, 5000, -90_000]          => "- - -"

  // A reading is judged by its neighbors even if they're bad. Two in a row hide each other.
  [0, 90_000, 10_000, 90_000, 95_000] => "bad_height bad_height bad_height -"
  [0, 90_000, 95_000, 15_000]         => "- - -"

  // A pair keeps any other reason that it has.
  [0, 210_000, 20_000]                => "jump bad_height"
}
