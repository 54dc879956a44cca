// What the tests share to drive the page, and to read it back.
import json
import test_tabs { BrowserTab, css, open_blank_tab }
import ./desk { Desk }

pub fn open_desk(desk: Desk) -> BrowserTab { open_saved(json.encode(desk)) }

pub fn open_saved(saved: Str) -> BrowserTab {
  tab = open_blank_tab()
  tab.store(:local, "desk", saved)
  tab.visit("/")
  tab
}

pub fn saved_desk(tab: BrowserTab) -> Desk {
  json.decode<Desk>(tab.stored(:local, "desk") else panic("a plan has been saved"))
}

// A line's "On the phones" row, from the first slot that the board draws.
pub fn on_the_phones(tab: BrowserTab, line: Int) -> List<Int> {
  tab.texts(css("#line-{line} .staffed span"))
    .map(count => count.to_int() else panic("it's a count"))
}

// That row from 09:00 to 12:00, with a digit for each slot.
pub fn staffing(tab: BrowserTab, line: Int) -> Text {
  on_the_phones(tab, line)[..12].map(count => "{count}").join("")
}

pub fn figures(tab: BrowserTab) -> List<Text> { tab.texts(css(".figures dd")) }

pub fn give_rest_of_day_off(tab: BrowserTab, name: Str) {
  for target in [name, "Rest of the day", "Save"] { tab.click(target) }
}

// The rows of an agent's card. It starts and ends on the board.
pub fn card_rows(tab: BrowserTab, name: Str) -> List<Text> {
  tab.click("Day cards")
  rows = tab.texts(css("[aria-label=\"{name}\"] li"))
  tab.click("Board")
  rows
}

pub fn changed_cards(tab: BrowserTab) -> List<Text> {
  tab.click("Day cards")
  names = tab.texts(css(".day-card:has(.changed) h3"))
  tab.click("Board")
  names
}

// Selects the sheet's cell of calls at a time.
pub fn go_to_calls(tab: BrowserTab, time: Str) {
  tab.click(css("tbody td[id]", text: time))
  tab.press("right")
}

// Pastes a column into the first line's calls, from 09:00.
pub fn paste_calls(tab: BrowserTab, column: Str) {
  tab.click("Calls")
  go_to_calls(tab, "09:00")
  tab.paste(css("[role=grid]"), column)
}

// The sheet of calls, as far as it's drawn, with five cells to a row.
pub fn sheet_cells(tab: BrowserTab) -> List<Text> { tab.texts(css("tbody td[id]")) }

pub fn sheet_column(tab: BrowserTab, column: Int) -> List<Text> {
  sheet_cells(tab).chunks(5).map(row => row[column])
}

pub fn open_file(tab: BrowserTab, contents: Str) {
  tab.add_file("plan.json", "application/json", contents.bytes)
  for target in ["Plan", "Open a file"] { tab.click(target) }
  tab.drop_files(css(".drop-zone"), ["plan.json"])
}
