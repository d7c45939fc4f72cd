// What the page tests share.
import json
import test_tabs { BrowserTab, css, open_tab }
import ./rules/incident { Incident }

// This isn't taken from the page, since a new key there would lose everyone's saves.
pub const storage_key = "incident"

pub fn open_incident(incident: Incident) -> BrowserTab {
  tab = open_tab("/")
  _ = save_from_another_tab(tab, incident)
  tab.reload()
  tab
}

// Gives the text that was saved. A tab that's asleep doesn't hear of it.
pub fn save_from_another_tab(tab: BrowserTab, incident: Incident, is_heard: Bool = true) -> Text {
  text = json.encode(incident)
  tab.store(:unsent, storage_key, text, is_heard: is_heard)
  text
}

pub fn stored_text(tab: BrowserTab) -> Text? { tab.stored(:unsent, storage_key) }

pub fn stored_incident(tab: BrowserTab) -> Incident? {
  json.try_decode<Incident>(try stored_text(tab))
}

pub fn save_to_file(tab: BrowserTab) -> Text {
  tab.click("More for this incident")
  tab.click("Save to a file")
  tab.downloads().last()?.text() else panic("it has just been saved")
}

pub fn choose_file(tab: BrowserTab, text: Str) {
  tab.add_file("outage.json", "application/json", text.bytes)
  tab.type("Open", "outage.json")
}

// The range that the chart gives for the event that has this entry.
pub fn range_of(tab: BrowserTab, label: Str) -> Text {
  row = tab.texts(css(".event .names")).find_where(names => names.contains(label))
    else panic("the chart has no such event")
  tab.texts(css(".event .when"))[row]
}

pub fn all_ranges(tab: BrowserTab) -> List<Text> { tab.texts(css(".event .when")) }

pub fn join(tab: BrowserTab, one: Str, another: Str) {
  tab.click("Join two events")
  tab.type("This event", one)
  tab.type("Is the same as", another)
  tab.click("Join")
}

pub fn select(tab: BrowserTab, label: Str) { tab.click(css(".event .entry-name", text: label)) }

// With no offsets, the clock gets no statement.
pub fn add_clock(tab: BrowserTab, name: Str, offsets: (Str, Str)?) {
  tab.click("Add a clock")
  tab.type("Name", name)
  if offsets is some((lowest, highest)) {
    type_offsets(tab, lowest, highest)
  } else {
    tab.click("Not known yet")
  }

  tab.click("Add")
}

pub fn type_offsets(tab: BrowserTab, lowest: Str, highest: Str) {
  tab.type("Lowest offset", lowest)
  tab.type("Highest offset", highest)
}

pub fn all_offsets(tab: BrowserTab) -> List<Text> { tab.texts(css(".clock .offsets")) }

pub fn delete_clock(tab: BrowserTab, name: Str) {
  tab.click("More for the clock {name}")
  tab.click("Delete clock")
}
