import test_tabs { css }
import ./pages { open_page, small_log, text_of, use_log }

with test_tabs

test "a pasted log is used, and is still there after a sample and a reload" {
  tab = open_page()
  use_log(tab, small_log)
  tab.reload()
  expect tab.value("Flight log") == "" and text_of(tab, "#layer-count") == "2 layers"
  tab.type("Flight log", "corkscrew")
  expect text_of(tab, "#layer-count") == "12 layers"
  tab.type("Flight log", "")
  expect text_of(tab, "#layer-count") == "2 layers"
}

test "a log is used even if there's no room to save it" {
  tab = open_page()
  tab.set_storage_full(true)
  use_log(tab, small_log)
  expect text_of(tab, "#layer-count") == "2 layers"
}

test "a saved log that can't be read gives way to a sample" {
  tab = open_page()
  tab.store(:local, "log", `"nonsense"`)
  tab.reload()
  expect tab.value("Flight log") == "corkscrew"
}

test "the dialog says what it makes of the text, and refuses a log that has no wind" {
  tab = open_page()
  tab.click("Use your own")
  tab.type("Readings", "{small_log}\n400,lost,,")
  expect tab.texts(css("#verdict p")) == [
    "4 readings, in flight for 5 min, up to 1,500 m.",
    "Line 6 is left out: “lost” isn't a distance.",
  ]
  tab.type("Readings", "time,height,lat,lon")
  expect text_of(tab, "#verdict") == "No column is headed “east”."
  expect tab.is_disabled("Use this log")
}

test "Escape keeps a draft, and Cancel throws it away" {
  tab = open_page()
  use_log(tab, small_log)
  tab.click("Edit your log")
  tab.type("Readings", "half typed")
  tab.press_in("Cancel", "escape")
  tab.click("Edit your log")
  expect tab.value("Readings") == "half typed"
  tab.click("Cancel")
  tab.click("Edit your log")
  expect tab.value("Readings") == small_log
}

test "a file that's dropped on the page opens in the dialog, if it's text" {
  tab = open_page()
  tab.add_file("flight.csv", "text/csv", small_log.bytes)
  tab.add_file("flight.xlsx", "application/zip", [0xff, 0xfe, 0x80])
  tab.drop_files(css("h1"), ["flight.csv"])
  expect tab.value("Readings") == small_log
  tab.drop_files(css("dialog h2"), ["flight.xlsx"])
  expect tab.is_visible("flight.xlsx isn't plain text. Save it as CSV in UTF-8.")
  expect tab.value("Readings") == small_log
}
