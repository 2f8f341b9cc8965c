# Reviews

## 2027-01-08, at a5d8c3d

Four bugs were found, all in what the page makes of a log. None was found in the burst height.

Everything here was seen on the page in Chromium. Rows have " / " between them, and come under
`time,height,east,north` unless other headings are given. Both rates are 5.0 m/s, and the tolerance is
6.0 m/s.

### What was tried

- 60 random flights with stuck fixes, spikes and shared times, at assorted rates, tolerances and burst
  heights. The number of layers and the typical and real landings all matched a separate model.
- 20 entries of a burst height, including both edges, huge numbers and odd digits.
- About 60 small logs, for units, clocks, a file cut short, a log given twice, and gaps that README.md names.
- Two tabs, full storage, replacing a log, the tables, the download, a phone's screen and 150 random steps.
- A noisy log of 3 MB, with 144,090 readings. Opening it and moving one slider took 70 s in all.

### Bugs, worst first

**1. A wait on the launch pad weakens the wind far above it.**

- Input: one reading a second. For s from 0 to 1799 the tracker lies still while its height flickers by
  a meter, as `s, s mod 2, 0, 0`. Then for s from 0 to 2400 it climbs, as `1800 + s, 5s, 5s, 0`.
- Right: a wind of 5.0 m/s and a landing 20.7 km east, as the page gives without the wait, or with a wait
  that doesn't flicker. Every pair of the climb measures 5.0 m/s, and a tracker on the ground measures no wind.
- Seen: 2.9 m/s from 0 to 12,000 m, and a landing **11.8 km east**, with no warning. All 4,200 pairs are
  called usable. A fix that wanders by about 0.4 m a second gives 13.3 km.
- This follows README.md's rules for usable pairs and their weight. But it warns only of a float or a
  drive, and switching a tracker on before the launch is ordinary.

**2. A clock time before the launch loses its minus sign.**

- Input: `-0:30:00,0,0,0 / 0:00:00,0,0,0 / 0:10:00,3000,6000,0 / 0:20:00,6000,12000,0`.
- Right: one layer of 10.0 m/s toward the east, and a landing 22.1 km east, as when the times are written
  `-1800`, `0`, `600` and `1200`. Leaving the first line out with a warning would do too.
- Seen: the first line is put 30 minutes after the launch. The page shows a wind of 20.0 m/s toward the
  west and a real fall at 8.5 m/s, and the flock lands **11.0 km west**, with no warning.
- Pad readings at `-0:02:00` and `-0:01:00` also push out the true ones at `0:01:00` and `0:02:00`, "for
  sharing a time".

**3. Some rows of units are ignored, and their figures are read as meters and seconds.**

- Input: `UTC,ft MSL,, / 10:00:00,0,0,0 / 10:20:00,20000,12000,0 / 10:40:00,40000,24000,0`.
- Right: a top of 12,192 m and a landing 41.9 km east, as with the headings
  `time (UTC),height (ft MSL),east,north`. README.md says that a unit "goes in its heading or in the row below".
- Seen: a top of **40,000 m** and a landing **111.2 km east**. The dialog warns only that line 2 is left
  out because "“UTC” isn't a time", which sounds harmless.
- The rows `UTC,,nmi,nmi` and `min,1000 ft,km,km` are ignored too. README.md says that a unit which isn't
  known is refused, as `east (nmi)` is.

**4. An unknown unit in brackets is taken for a known one.**

- Input: `time,height,east (n mi),north (n mi) / 0,0,0,0 / 2400,12000,13,0`, in nautical miles.
- Right: a refusal, as for `(nmi)`, or a landing 41.4 km east. README.md says that an unknown unit may
  only go unnoticed outside brackets.
- Seen: it's read as statute miles, and lands **36.0 km east**, with no warning. So does `(naut. miles)`.
  `height (ft x 100)` and `height (k ft)` are read as feet, and `east (10^3 m)` as meters.

### For the owner to decide

These follow README.md's rules, or come from a log that could be read two ways, but could mislead a
search. The accepted limits on a lost signal and on long, noisy logs aren't listed.

- **Should the ground ever be in midair?** It's the height that the flock leaves from, and the page
  doesn't normally show it as a figure.
  - With a late first fix, `600,3000,6000,0 / 2400,12000,24000,0 / 3300,4000,33000,0`, the real balloon
    "should land" 34.4 km east, at 3,000 m. Add the launch, `0,0,0,0`, and it's 39.3 km.
  - `0,23900,0,0 / 20,24000,200,0 / 561,12000,5610,0 / 1643,0,16430,0` lands the flock at 23,900 m, after 25 s.
  - `60,300,300,0 / 240,1200,1200,0 / 540,2700,100,0 / 6000,30000,-54500,0` drifts back over the site,
    so the flock leaves from 2,700 m.
- **Should a clock that goes backward get a warning?**
  - A 12-hour clock, `12:20:00,0,0,0 / 12:40:00,6000,12000,0 / 1:00:00,12000,24000,0 / 1:20:00,18000,36000,0`,
    lands 31.5 km east in place of 58.4. The only hint is "in flight for 11 h 40 min".
  - A timer that restarts, `0,0,0,0 / 600,3000,6000,0 / 1200,6000,12000,0 / 5,9000,18000,0 / 605,12000,24000,0`,
    turns a wind toward the east into one toward the west, and lands 54.1 km west.
- **Should a wrong last line be trusted?**
  - `0,0,0,0 / 2400,12000,24000,-24000 / 3000,7000,30000,-30000 / 3300,5000,33000,-33000`, cut short
    after its last `-33`, moves the real landing from 42.1 km south to 2.0 km north.
  - `0,200,0,0 / 2400,12200,24000,0 / 3000,7000,30000,0 / 3300,0,0,0` ends with a lost fix's zeros.
    That makes a wind of 100 m/s, and lands the flock 100.8 km west.
- **Are these wrong winds and heights acceptable?** README.md names each, and the page doesn't warn of them.
  - `0,0,0,0 / 60,300,600,0 / 120,9999,1200,0 / 180,9990,1800,0 / 240,1200,2400,0` gets wind up to
    9,999 m. So does a log with one such height, on its last line.
  - A fix that's stuck at the first reading, `0,0,0,0 / 60,0,0,0 / 120,600,1200,0 / 180,900,1800,0`,
    doubles the wind below 600 m.
  - A float, `0,0,0,0 / 2400,12000,24000,0 / 38400,12100,204000,0`, cuts the climb's 10.0 m/s to 5.3.
  - A drive uphill, `0,0,-20000,0 / 1200,1500,0,0 / 3300,12000,0,21000`, lands the flock 10.2 km west,
    though the wind blows due north.
- **Should logs that are misread get a warning?** README.md names the first four.
  - Grid references, `1.200` between semicolons, a first column that counts the rows, and an unquoted
    `1,200` under a spare heading each gave a wrong landing.
  - Times written `140000`, `142000` and `144000` are taken as seconds, which makes 10.0 m/s into 6.0.
  - Later headings that change the height to feet are left out as a bad line, and the feet read as meters.
- **Should the page say when a log couldn't be saved?** With storage full, it only asks on leaving. Drop
  another file and press "Use this log", and the unsaved one is gone without a question, as a saved one
  would be. README.md says that it "asks before a reload or a file loses readings that aren't saved".

## 2027-01-08, second review, at a3c4a64

Two more bugs were found. The code hasn't changed since the review above, so its four are still open.
Everything here was seen in Chromium, with that review's notation and settings.

### What was tried

- 40 random flights up and down, some shuffled, below sea level or in Unix time. The real climb and fall
  rates, and the downloaded layers' span, winds and counts, all matched a separate model.
- About 90 logs, for comments, titles, quotation marks, separators, dates, gaps in the signal, wrong
  positions and extreme sizes. None made the page panic.
- Dropping files: in a second tab, over a draft, empty, too large, and in other encodings.
- Typing a burst height key by key during a flight, dragging a slider while paused, pointing at the chart,
  changing the log or the tolerance under a filtered or paged table, dark mode, and a phone on its side.
- A smooth log of 2.9 MB. It opened in about 6 s, and a slider answered in 0.4 s.

### Bugs, worst first

**5. Some headings after a # are ignored, and the columns and units are guessed.**

- Input: `# time,x,y,z / 0,0,0,0 / 2400,24000,0,12000`, where z is the height.
- Right: a refusal. Without the #, the page says "No column is headed “height”", and README.md says that
  "the headings may start with #". Under `# time,east,north,height` the rows land 41.3 km east.
- Seen: the eastward drift is taken for the height. The top is **24,000 m**, and the flock lands
  **37.0 km north**. There's no warning, and no line is said to be left out.
- The same happens under `# t (s),E (m),N (m),alt (ft)`, and under `# time east north height`. It also
  happens under `# time, east, north, altitude 1, temp`, with a fifth cell in each row, though that names
  all four columns.
- The units go too. `# t (s),alt (ft),x (km),y (km) / 0,0,0,0 / 2400,40000,24,0` lands **111 m east**,
  where those units give 41.9 km.

**6. A dropped file replaces another tab's saved log without the warning.**

- Input: with nothing saved, open the page in two tabs. In the first, use `0,0,0,0 / 2400,12000,24000,0`,
  and close that tab. On the second, drop a file of `0,0,0,0 / 1200,6000,0,6000`, and press "Use this log".
- Right: "This will replace a different log that's saved in this browser", with "Show that one", as when
  the second tab already has a log of its own. README.md says, "If another tab has saved a log, the
  dialog shows it or warns you."
- Seen: the first log only flashes by while the file is read, and the dialog then shows the file with no
  such warning. That tab's button still said "Use your own", as if nothing were saved. After a reload
  only the second log is there, and **the first is lost**.

Bug 3 has two more inputs. With the rows `0,0,0,0 / 2400,40000,24,0`, the units `s,ft,km,km` are ignored
if a line such as `# pad B` comes between them and the headings. Just above the headings, they're dropped
with no warning at all. Both land 111 m east in place of 41.9 km.

### For the owner to decide

These follow README.md's rules, or come from a log that could be read two ways. The page warns of none.

- **Should the real fall be timed across a gap that hides the burst?** This isn't among the limits on a
  lost signal that were accepted. `0,0,0,0 / 3600,18000,36000,0 / 6844,15000,68440,0 / 7836,6000,78360,0`
  is silent above 18 km. The rest of the climb is timed as a fall, which gives 1.4 m/s, and the real
  balloon "should land" 113.5 km east. Add the burst, `6000,30000,60000,0`, and it's 5.0 m/s and 88.5 km.
- **Should one long pair outweigh winds that were measured closely?** Log a climb at 5 m/s once a minute,
  with 10 m/s toward the east up to 6,000 m, and toward the north up to 12,000 m. It lands 22.1 km east,
  19.2 km north, within 2.8 km. Add a line for finding it at just that spot, `4131,0,22140,19170`, and
  the landing moves 7 km away, to 17.1 km east, 24.2 km north, within 7.9 km.
- **Should a column of dates be read?** Under `date,time,height,east,north`, take a test on the evening
  before, `2027-01-07,19:00:00,0,0,0`, and then `2027-01-08,10:00:00,0,0,0 /
  2027-01-08,10:20:00,6000,12000,0 / 2027-01-08,10:40:00,12000,24000,0`. The test is put after the flight,
  which lands 19.1 km east in place of 41.3. README.md names the 12-hour limit, but not that dates are ignored.
- **Should lines that vanish inside quotation marks be counted?** Ditto marks in a column of notes join
  lines, as CSV allows. `0,0,0,0,clear / 600,3000,6000,0,cloud / 1200,6000,12000,0," / 2400,12000,24000,0,"`
  loses its top reading, and lands 22.1 km east in place of 41.3. No line is said to be left out.
- **Should figures above the headings count as a reading?** Put `mass,lift,chute,flight / 1200,1500,90,3`
  above the headings of `0,0,0,0 / 600,3000,6000,0 / 1800,9000,18000,0 / 2400,12000,24000,0`, and it lands
  87.6 km east in place of 41.3.
- **Should degrees be refused under these headings?** README.md says that latitude and longitude aren't
  read. But `time,altitude,latitude north,longitude east / 0,0,52.0,0.1 / 2400,12000,52.0,0.45` is read as
  meters, and lands 52 m north.
- **Should one drag of a slider push out the mark that it began with?** While paused, which is how the
  page starts with reduced motion, drag the climb rate from 3.5 to 7.0. The four marks are for rates that
  were only passed, from 5.0 to 6.6, and the one for 3.5 is gone.
