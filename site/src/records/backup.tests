import json
import test_tabs { BrowserTab, css, open_tab }
import ../clerk {
  back_up, choose_file, fit_count, identify_4567, mark_recovered, press, report, restore, see,
  shelve, was_told, yard_rows,
}
import ../rules/eelbrook { eelbrook }

with test_tabs

test "a backup carries the records to another browser" {
  tab = open_tab("/?screen=register")
  tab.click("Edit bike 1618")
  tab.click("Delete")
  tab.click("Delete it")

  other = open_tab("/?screen=register", browser: "other")
  choose_file(other, back_up(tab))
  expect other.texts(css(".toast, dialog p")) == [
    "The file has 18 batches, 59 bikes and 0 tagged wrecks. It replaces the whole yard, kept findings too, and clears a tagged wreck from the bench.",
  ]
  other.click("Replace them")
  expect other.is_visible("59 missing, 0 recovered")
}

test "some other file changes nothing" {
  tab = open_tab("/?screen=register")
  choose_file(tab, each("hello", `{}`, `{"name":"a package"}`))
  expect tab.screen().contains("That isn't a backup") and tab.is_visible("60 missing, 0 recovered")
}

test "damaged records aren't passed off as the depot's own" {
  tab = open_tab("/")
  tab.store(:unsent, "fleet", `{"batches":[`)
  tab.reload()
  expect tab.screen().contains("The saved records couldn't be read")
}

test "reporting a bike doesn't put the sample fleet in place of damaged records" {
  tab = open_tab("/?screen=register")
  tab.store(:unsent, "fleet", `{"batches":[`)
  report(tab, "77", "00123")
  tab.reload()
  expect tab.screen().contains("The saved records couldn't be read")
}

test "a depot with damaged records and no backup can start again from the sample" {
  tab = open_tab("/?screen=register")
  tab.store(:unsent, "fleet", `{"batches":[`)
  restore(tab, back_up(tab))
  report(tab, "77", "00123")
  expect tab.is_visible("61 missing, 0 recovered")
}

fn shelve_another(tab: BrowserTab) { press(tab, ["Identify", "Bowed", "Shelve this wreck"]) }

test "a backup has the bench's wreck as shelved, and restoring it reuses no tag" {
  set_time_limit(120s)
  tab = open_tab("/")
  see(tab, [:beam])
  tab.click("Shelve this wreck")
  see(tab, [:twin_loop])
  press(tab, ["Yard", "Put on the bench: W1", "Frame number"])
  tab.type("Characters you can read", "27")
  file = back_up(tab)
  press(tab, ["Yard", "Discard W2", "Discard it", "Identify", "New wreck"])
  see(tab, [:diamond])
  tab.click("Shelve this wreck")
  expect yard_rows(tab).map(row => row[..2].text()) == ["W3", "W1"]

  tab.click("Put on the bench: W3")
  restore(tab, file)
  expect yard_rows(tab)
    == ["W2 | Shelved | It could be any of 21 bikes", "W1 | Shelved | It could be any of 9 bikes"]
  tab.click("Identify")
  expect fit_count(tab) == "60 of 60 missing bikes"
  shelve_another(tab)
  expect was_told(tab, "shelved as W4.")

  // An older backup is just a fleet. An untagged wreck stays on the bench.
  see(tab, [:beam])
  restore(tab, json.encode(eelbrook))
  expect yard_rows(tab) == []
  press(tab, ["Identify", "Shelve this wreck"])
  expect yard_rows(tab) == ["W5 | Shelved | It could be any of 17 bikes"]
}

test "another browser gets the kept findings, and doesn't reuse a discarded wreck's tag" {
  tab = open_tab("/")
  identify_4567(tab)
  mark_recovered(tab)
  shelve_another(tab)
  press(tab, ["Yard", "Discard W2", "Discard it"])
  other = open_tab("/", browser: "other")
  restore(other, back_up(tab))
  shelve_another(other)
  expect was_told(other, "shelved as W3.")
  for either in [tab, other] { press(either, ["Yard", "Read the finding: W1"]) }
  expect other.texts(css(".finding")) == tab.texts(css(".finding"))
}

test "restoring over a damaged book still clears a tagged wreck, and reuses no tag" {
  tab = open_tab("/")
  shelve_another(tab)
  press(tab, ["Yard", "Put on the bench: W1"])
  tab.store(:unsent, "fleet", `{"batches":[`)
  tab.reload()
  restore(tab, json.encode(eelbrook))
  shelve_another(tab)
  expect was_told(tab, "shelved as W2.")
}

test "a yes to restoring lapses if another tab has shelved a wreck since" {
  (tab, other) = (open_tab("/?screen=register"), open_tab("/"))
  choose_file(tab, json.encode(eelbrook))
  shelve_another(other)
  tab.click("Replace them")
  expect was_told(tab, "changed in another tab") and yard_rows(tab).size == 1
}

test "a backup whose closed cases break the rule is refused in plain words" {
  set_time_limit(120s)
  tab = open_tab("/")
  identify_4567(tab)
  mark_recovered(tab)
  file = back_up(tab)
  closed = json.parse(file).at("wrecks").item(0).json()
  twin = closed.replace(`"tag":{"number":1`, `"tag":{"number":2`)
  (from, to, words) = each(
    (closed, "{closed},{twin}", "more than one closed case for bike 4567."),
    (closed, "{closed},{closed}", "two of its wrecks have the tag W1."),
    (`,"recovered_on":"2027-03-01"`, "", "4567, but doesn't list that bike as recovered."),
    (`"bike":{"plate":4567`, `"bike":{"plate":7`, "7, but doesn't list that bike as recovered."),
  )
  choose_file(tab, file.replace(from, to))
  expect was_told(tab, words) and not tab.is_visible("Replace them")
}

test "a mistyped scrap on the bench comes back from a backup still in its field" {
  tab = open_tab("/")
  shelve(tab, "TD239")
  press(tab, ["Yard", "Put on the bench: W1", "Frame number"])
  tab.type("Characters you can read", "3/")
  restore(tab, back_up(tab))
  expect yard_rows(tab) == ["W1 | Shelved | It could be any of 2 bikes"]

  press(tab, ["Put on the bench: W1", "Frame number"])
  expect tab.value("Characters you can read") == "3/"
  tab.click("Shelve this wreck")
  expect tab.is_visible("A slash goes between two readings of one character, as in 3/8.")
  expect yard_rows(tab) == ["W1 | On the bench | It could be any of 2 bikes"]
}
