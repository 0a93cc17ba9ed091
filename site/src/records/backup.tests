import test_tabs { css, open_tab }
import ../clerk { choose_file, report }

with test_tabs

test "a backup carries the records to another browser" {
  tab = open_tab("/?screen=register")
  tab.click("Edit bike 1618")
  tab.click("Delete")
  tab.click("Delete it")
  tab.click("Back up")

  other = open_tab("/?screen=register", browser: "other")
  choose_file(other, tab.downloads()[0].body)
  expect other.texts(css(".toast, dialog p")) == ["The file has 18 batches and 59 bikes."]
  other.click("Replace them")
  expect other.is_visible("59 missing, 0 recovered")
}

test "some other file changes nothing" {
  tab = open_tab("/?screen=register")
  choose_file(tab, each("hello", `{}`, `{"name":"a package"}`).bytes)
  expect tab.screen().contains("That isn't a backup") and tab.is_visible("60 missing, 0 recovered")
}

test "damaged records aren't passed off as the depot's own" {
  tab = open_tab("/")
  tab.store(:local, "fleet", `{"batches":[`)
  tab.reload()
  expect tab.screen().contains("The saved records couldn't be read")
}

test "reporting a bike doesn't put the sample fleet in place of damaged records" {
  tab = open_tab("/?screen=register")
  tab.store(:local, "fleet", `{"batches":[`)
  report(tab, "77", "00123")
  tab.reload()
  expect tab.screen().contains("The saved records couldn't be read")
}

test "a depot with damaged records and no backup can start again from the sample" {
  tab = open_tab("/?screen=register")
  tab.store(:local, "fleet", `{"batches":[`)
  tab.click("Back up")
  choose_file(tab, tab.downloads()[0].body)
  tab.click("Replace them")
  report(tab, "77", "00123")
  expect tab.is_visible("61 missing, 0 recovered")
}
