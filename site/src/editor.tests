import json
import test_tabs { css }
import ./pages { open_page, open_paused, small_log, text_of, typical_landing, use_log }
import ./rules/helpers { as_lines }
import ./rules/samples { Sample }

with test_tabs

const longer_log = "{small_log}\n400,2000,600,1600"
const other_log_warning = "This will replace a different log that's saved in this browser."

const no_headings =
  "No headings were found, so the columns are taken as time, height, east and north, "
    + "in seconds and meters."

test "a pasted log is used, and is still there after a sample and a reload" {
  tab = open_page()
  use_log(tab, small_log)
  tab.reload()
  expect tab.value("Flight log") == "" and text_of(tab, "#layer-count") == "2 layers"
  tab.type("Flight log", "corkscrew")
  expect text_of(tab, "#layer-count") == "12 layers"
  tab.type("Flight log", "")
  expect text_of(tab, "#layer-count") == "2 layers"
}

test "a log is used even if there's no room to save it" {
  tab = open_page()
  tab.set_storage_full(true)
  use_log(tab, small_log)
  expect text_of(tab, "#layer-count") == "2 layers"
}

test "a saved log that can't be read gives way to a sample" {
  tab = open_page()
  tab.store(:local, "log", `"nonsense"`)
  tab.reload()
  expect tab.value("Flight log") == "corkscrew"
}

test "the dialog says what it makes of the text, and refuses a log that has no wind" {
  tab = open_page()
  tab.click("Use your own")
  tab.type("Readings", "{small_log}\n400,lost,,")
  expect tab.texts(css("#verdict p")) == [
    "4 readings, in flight for 5 min, up to 1,500 m.",
    "Line 6 is left out: “lost” isn't a distance.",
  ]
  tab.type("Readings", "time,height,lat,lon")
  expect text_of(tab, "#verdict") == "No column is headed “east”."
  expect tab.is_disabled("Use this log")
}

test "the dialog gives the reasons for three bad lines, and counts them all" {
  set_time_limit(120s)
  tab = open_paused()
  tab.click("Use your own")
  start = "time,height,east,north / 0,0,0,0 / 60,lost,0,0"
  later = "120,600,1200 / 3:00,900,1800,0 / 240,1,200,2400,0 / 300,1500,?,0 / 2400,12000,24000,0"
  tab.type("Readings", as_lines("{start} / {later}"))
  expect tab.texts(css("#verdict p")) == [
    "2 readings, in flight for 40 min, up to 12,000 m.",
    "Line 3 is left out: “lost” isn't a distance.",
    "Line 4 is left out: “north” is missing.",
    "Line 5 is left out: “3:00” isn't a time such as 90 or 10:01:30.",
    "In all, 5 lines are left out.",
  ]
  tab.type("Readings", as_lines(start))
  expect text_of(tab, "#verdict p")
    == "No wind can be measured. On line 3, “lost” isn't a distance."
}

test "each way of refusing a log has its own sentence" {
  set_time_limit(120s)
  tab = open_paused()
  tab.click("Use your own")
  for (rows, sentence) in [
    ("", "The log is empty."),
    (
      "time,east,north,height / # time,height,east,north / 0,0,0,0 / 60,300,600,0",
      "Lines 1 and 2 both look like headings. Delete one.",
    ),
    (
      "time,alt,height,east,north / 0,0,0,0,0",
      "Several columns could be “height”. Rename all but one.",
    ),
    (
      "time (days),height,east,north / 0,0,0,0",
      "The unit of “time” isn't known. Use ms, s, min or h.",
    ),
    (
      "s,ft,km,km / time,height,east,north / 0,0,0,0",
      "Line 1 looks like units. Put those in one row, just under the headings.",
    ),
    ("0,0,0,0 / \"60,300,600,0", "Line 2 can't be split into cells. Check its quotation marks."),
  ] {
    tab.type("Readings", as_lines(rows))
    expect text_of(tab, "#verdict p") == sentence and tab.is_disabled("Use this log")
  }
}

test "the dialog says what it assumed whenever it finds no headings, even of a log that it refuses" {
  set_time_limit(120s)
  tab = open_paused()
  tab.click("Use your own")
  (rows, summary) =
    ("0,0,0,0\n2400,12000,24000,0", "2 readings, in flight for 40 min, up to 12,000 m.")
  no_wind = "No wind can be measured. That takes two readings of a balloon going up or down."
  for (text, verdict) in [
    ("time,height,east,north\n{rows}", "{summary}"),
    ("# time,height,east,north\n{rows}", "{summary}"),
    ("time,height,east,north\n0,0,0,0", "{no_wind}"),
    ("# time,x,y,z\n{rows}", "No column is headed “height”."),
    ("0,0,0,0\n2400,0,0,12000", "{no_wind} | {no_headings}"),
    ("{rows}", "{summary} | {no_headings}"),
    ("# Cold, clear, dry, wind north-east\n{rows}", "{summary} | {no_headings}"),
  ] {
    tab.type("Readings", text)
    expect text_of(tab, "#verdict p") == verdict
  }

  tab.click("Use this log")
  tab.type("Climb rate", "50")
  expect typical_landing(tab) == "41.3 km east, 0 m north"
}

test "Escape keeps a draft, and Cancel throws it away" {
  tab = open_page()
  use_log(tab, small_log)
  tab.click("Edit your log")
  tab.type("Readings", "half typed")
  tab.press_in("Cancel", "escape")
  tab.click("Edit your log")
  expect tab.value("Readings") == "half typed"
  tab.click("Cancel")
  tab.click("Edit your log")
  expect tab.value("Readings") == small_log
}

test "a file that's dropped on the page opens in the dialog, if it's text" {
  tab = open_page()
  tab.add_file("flight.csv", "text/csv", small_log.bytes)
  tab.add_file("flight.xlsx", "application/zip", [0xff, 0xfe, 0x80])
  tab.drop_files(css("h1"), ["flight.csv"])
  expect tab.value("Readings") == small_log
  tab.drop_files(css("dialog h2"), ["flight.xlsx"])
  expect tab.is_visible("flight.xlsx isn't plain text. Save it as CSV in UTF-8.")
  expect tab.value("Readings") == small_log
}

test "a file of over 3 MB is refused, and its sentence goes with the dialog" {
  set_time_limit(120s)
  too_large = "That's over 3 MB. Keep fewer readings or columns."
  tab = open_paused()
  tab.add_file("large.csv", "text/csv", "0".repeat(3_000_001).bytes)
  tab.drop_files(css("h1"), ["large.csv"])
  expect tab.value("Readings") == Sample.corkscrew.csv() and tab.is_visible(too_large)
  tab.click("Cancel")
  tab.click("Use your own")
  expect tab.is_visible("Cancel") and not tab.is_visible(too_large)
  expect tab.value("Flight log") == "corkscrew"
}

test "the browser asks before a reload loses a draft, but not once it's used or canceled" {
  tab = open_paused()
  tab.click("Use your own")
  tab.type("Readings", small_log)
  button = each("", "Use this log", "Cancel")
  if button != "" { tab.click(button) }
  tab.reload()
  expect tab.browser_messages().join("") == if button == "" { "Leave site?" } else { "" }
}

test "a file replaces what was typed only if the person agrees" {
  tab = open_paused()
  agrees = each(false, true)
  tab.set_allowed(:dialogs, agrees)
  tab.add_file("flight.csv", "text/csv", small_log.bytes)
  tab.click("Use your own")
  tab.type("Readings", "half typed")
  tab.drop_files(css("dialog h2"), ["flight.csv"])
  expect tab.value("Readings") == if agrees { small_log } else { "half typed" }
}

test "a tab with an old copy of the log warns of the newer one, and can show it" {
  set_time_limit(120s)
  first = open_paused()
  use_log(first, small_log)
  second = open_paused()
  first.click("Edit your log")
  second.click("Edit your log")
  expect not second.has_text(css("#verdict"), other_log_warning)
  first.type("Readings", longer_log)
  first.click("Use this log")
  expect second.has_text(css("#verdict"), other_log_warning)
  second.click("Show that one")
  expect second.value("Readings") == longer_log
  expect not second.has_text(css("#verdict"), other_log_warning)
}

test "a file that's dropped on a tab with no log warns of the one that another tab saved" {
  set_time_limit(120s)
  (saved, dropped) = ("0,0,0,0\n2400,12000,24000,0", "0,0,0,0\n1200,6000,0,6000")
  (first, second) = (open_paused(), open_paused())
  use_log(first, saved)
  first.close()
  second.add_file("flight.csv", "text/csv", dropped.bytes)
  second.drop_files(css("h1"), ["flight.csv"])
  expect second.value("Readings") == dropped
  expect second.has_text(css("#verdict"), other_log_warning)

  for agrees in [false, true] {
    second.set_allowed(:dialogs, agrees)
    second.click("Show that one")
    expect second.value("Readings") == if agrees { saved } else { dropped }
  }

  second.click("Cancel")
  second.reload()
  expect second.value("Flight log") == ""
  expect text_of(second, "tbody tr > *") == "1 | 0 | 12,000 | 10.0 | east (90°) | 1"
}

type Arrival = typed | dropped | typed_after_showing | dropped_after_showing

test "however a draft comes, there's a warning just when it would replace another tab's log" {
  set_time_limit(180s)
  (has_own, was_open) = (each(false, true), each(false, true))
  tab = open_paused()
  if has_own { use_log(tab, small_log) }
  tab.add_file("flight.csv", "text/csv", small_log.bytes)

  for round, arrival in Arrival.all {
    // The page hears this as another tab's save.
    theirs = "{longer_log}\n500,{2500 + round},600,2400"
    if was_open { tab.click(css(".log-choice button")) }
    tab.store(:local, "log", json.encode(theirs))
    if not was_open { tab.click(css(".log-choice button")) }

    if arrival is :typed_after_showing | :dropped_after_showing {
      if tab.value("Readings") != theirs { tab.click("Show that one") }
      expect tab.value("Readings") == theirs
      expect not tab.has_text(css("#verdict"), other_log_warning)
    }

    if arrival is :typed | :typed_after_showing {
      tab.type("Readings", small_log)
    } else {
      tab.drop_files(css("dialog h2"), ["flight.csv"])
    }

    expect tab.value("Readings") == small_log and tab.has_text(css("#verdict"), other_log_warning)
    tab.click("Cancel")
    expect tab.stored(:local, "log") == json.encode(theirs)
  }
}

test "a saved log that can't be read is offered for mending" {
  tab = open_paused()
  tab.store(:local, "log", `"nonsense"`)
  tab.reload()
  tab.click("Use your own")
  expect tab.value("Readings") == "nonsense"
}

type Keeping = in_the_dialog | dialog_closed | no_room_to_save | saved
type Danger = reload | dropped_file | other_tab

test "however a log is held, and whatever follows, it's kept or someone is warned" {
  set_time_limit(120s)
  (keeping, danger) = (each(Keeping.all), each(Danger.all))
  other = if danger == :other_tab { some(open_paused()) } else { none }
  tab = open_paused()
  tab.click("Use your own")
  tab.type("Readings", longer_log)
  tab.set_storage_full(keeping == :no_room_to_save)
  if keeping == :dialog_closed { tab.press_in("Cancel", "escape") }
  if keeping is :no_room_to_save | :saved { tab.click("Use this log") }
  tab.set_storage_full(false)

  match danger {
    :reload => tab.reload()
    :dropped_file => {
      tab.add_file("flight.csv", "text/csv", small_log.bytes)
      target = if keeping == :in_the_dialog { "dialog h2" } else { "h1" }
      tab.drop_files(css(target), ["flight.csv"])
      if tab.value("Readings") == small_log { tab.click("Cancel") }
    }
    :other_tab => {
      use_log(other else panic("it was opened"), small_log)
      tab.reload()
    }
  }

  if not tab.is_visible("Cancel") { tab.click(css(".log-choice button")) }
  was_warned = tab.browser_messages() == ["Leave site?"]
  expect was_warned != (tab.value("Readings") == longer_log)
}

test "from the readings, Escape and then Tab go on to the buttons" {
  tab = open_paused()
  tab.press_in("Use your own", "enter")
  tab.type("Readings", small_log)
  for key in ["escape", "tab", "tab", "tab", "enter"] { tab.press(key) }
  expect text_of(tab, "#layer-count") == "2 layers"
}
