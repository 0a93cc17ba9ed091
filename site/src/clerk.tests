// What the page tests' clerk does again and again.
import json
import test_tabs { BrowserTab, css }
import ./rules/features { Choice }
import ./rules/fleet { Fleet }

// Picks each choice's feature from the list, and then answers it.
pub fn see(tab: BrowserTab, choices: [Choice]) {
  for choice in choices {
    tab.click(choice.feature.title)
    tab.click(choice.label)
  }
}

pub fn heading(tab: BrowserTab) -> Text { tab.texts(css("#work h2")).join(" | ") }

pub fn plates(tab: BrowserTab) -> List<Text> { tab.texts(css(".lineup .number-plate")) }

pub fn read_scrap(tab: BrowserTab, typed: Str) {
  tab.click("Frame number")
  tab.type("Characters you can read", typed)
  tab.click("Add scrap")
}

pub fn saved_fleet(tab: BrowserTab) -> Fleet {
  json.decode<Fleet>(tab.stored(:local, "fleet") else panic("nothing has been saved"))
}
