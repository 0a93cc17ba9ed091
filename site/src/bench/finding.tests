import json
import test_tabs { BrowserTab, css, open_tab }
import ../clerk { heading, read_scrap, see }
import ../rules/eelbrook { eelbrook }
import ../rules/fleet { Fleet }

with test_tabs

const leans_on_nothing = "Leaving out any one piece of evidence gives the same result."

fn mule_4567() -> BrowserTab {
  tab = open_tab("/")
  tab.click("Can't tell")
  see(tab, [:beam, :rack, :crate, :ring_lock])
  read_scrap(tab, "915")
  tab.click("See the finding")
  tab
}

test "one bike that fits is named, with its records and the reasons" {
  tab = mule_4567()
  expect heading(tab) == "This is bike 4567"
  expect tab.texts(css(".rubber-stamp.settled")) == ["Identified"]
  expect tab.texts(css("dd"))
    == ["4567", "TD23915", "Tollgate Mule, 2025", "Infirmary, Sep 20, 2026"]
  expect tab.count(css(".particulars [data-part=keypad_lock]")) == 1
  expect tab.texts(css(".reasons li")) == [
    "Frame: single beam rules out 43, leaving 17",
    "Carrier: flat rack rules out 12, leaving 5",
    "Frame number contains 9 1 5 rules out 4, leaving 1",
  ]
  expect (tab.attribute(css(".reasons li:first-child .bar span"), "style") else "").contains("28.3")
  expect tab.is_visible("Couldn't tell: seat stays. That ruled nothing out.")
  expect tab.texts(css(".bolt-ons li")) == [
    "Slatted crate: agrees with the records.",
    "Ring lock: probably swapped, as the records say keypad box.",
  ]
  expect tab.texts(css(".close-calls li"))
    == ["“Frame number contains 9 1 5” is all that rules out bikes 4513, 4574, 4841 and 4874."]
  expect not tab.is_visible(leans_on_nothing)
}

test "a finding that no one clue decides says so" {
  tab = open_tab("/")
  for typed in ["3915", "D2391"] { read_scrap(tab, typed) }
  tab.click("Finding")
  expect heading(tab) == "This is bike 4567" and tab.is_visible(leans_on_nothing)
}

test "a named bike is drawn with the parts that the workshop fitted, and hints are judged by those" {
  tab = open_tab("/")
  read_scrap(tab, "TE72715")
  tab.click("Finding")
  expect tab.count(css(".particulars [data-part=narrow_saddle]")) == 1

  tab.click("Questions")
  see(tab, [:narrow_saddle])
  tab.click("Finding")
  expect tab.texts(css(".bolt-ons li")) == ["Narrow saddle: agrees with the records."]
}

test "two bikes that fit are both listed, however the hints lean" {
  tab = open_tab("/")
  tab.click("Can't tell")
  see(tab, [:beam, :rack, :narrow_saddle])
  read_scrap(tab, "15")
  tab.click("Finding")
  expect heading(tab) == "It could be any of 2 bikes"
  expect tab.texts(css(".shortlist .number-plate")) == ["4874", "4567"]
  expect tab.texts(css(".rubber-stamp:not(.settled)")) == ["Unsettled"]
  expect tab.texts(css(".bolt-ons li")) == ["Narrow saddle"]
  expect tab.texts(css(".doubts li")) == [
    "These bikes differ in what couldn't be made out: seat stays.",
    "These bikes differ in what hasn't been examined: rack legs.",
    "Their frame numbers differ at characters 2, 3, 4 and 5.",
  ]
}

test "an answer that's set aside stays out of the finding" {
  (legs, words) =
    each(("Can't tell", "Couldn't tell: rack legs"), ("One leg a side", "Rack legs: one leg"))
  tab = open_tab("/")
  see(tab, [:rack])
  tab.click("Rack legs")
  tab.click(legs)
  tab.click("Finding")
  expect tab.has_text(css(".finding"), words)

  tab.click("Questions")
  tab.click("Change Carrier: Flat rack")
  tab.click("Guard hoop")
  tab.click("Finding")

  never_given = open_tab("/", browser: "other")
  see(never_given, [:hoop])
  never_given.click("Finding")
  expect tab.texts(css(".finding")) == never_given.texts(css(".finding"))
}

test "a weld whose answer is set aside isn't called unexamined" {
  tab = open_tab("/")
  see(tab, [:diamond, :level_bar, :gusset, :rack, :two_legs])
  tab.click("Change Carrier: Flat rack")
  tab.click("Can't tell")
  tab.click("Finding")
  expect tab.texts(css(".doubts li"))[0] == "These bikes differ in what was set aside: rack legs."
}

test "when nothing fits, the finding points at what may be wrong" {
  tab = open_tab("/")
  see(tab, [:beam, :hoop])
  read_scrap(tab, "23915")
  tab.click("Finding")
  expect heading(tab) == "No missing bike fits"
  expect tab.texts(css(".rubber-stamp:not(.settled)")) == ["No match"]
  expect tab.texts(css(".close-calls li")) == [
    "“Carrier: guard hoop” is all that rules out bike 4567.",
    "“Frame number contains 2 3 9 1 5” is all that rules out 12 bikes.",
  ]
}

test "with no evidence, every bike is listed" {
  tab = open_tab("/")
  tab.click("Finding")
  expect tab.is_visible("There's none yet, so nothing is ruled out.")
  expect tab.is_visible("Their frame numbers differ at every character.")
  expect tab.count(css(".shortlist li")) == 60
}

test "a printout has the finding and who made it, and no controls" {
  tab = mule_4567()
  tab.type("Found at", "Lock Nine")
  tab.type("Examined by", "Ida")
  tab.set_printing(true)
  expect heading(tab) == "This is bike 4567"
  expect tab.texts(css(".signature p")) == ["Found at Lock Nine", "Examined by Ida", "Signed"]
  for control in ["Print", "Questions", "The bike so far", "Which bike was this?"] {
    expect not tab.is_visible(control)
  }
}

test "recovered bikes that would fit are named up to five, unless the finding is unsettled" {
  (count, expected) = each(
    (4, ""),
    (5, "The evidence would fit bikes 1019, 1050, 1304, 1311 and 1355, already recovered."),
    (6, "The evidence would fit 6 bikes, already recovered."),
  )
  var fleet = Fleet.of(eelbrook.batches, eelbrook.bikes[..6])
  for bike in eelbrook.bikes[..count] { fleet.recover(bike.plate, bike.lost_on) }
  tab = open_tab("/")
  tab.store(:unsent, "fleet", json.encode(fleet))
  tab.click("Finding")
  expect tab.texts(css(".already-recovered")).join("") == expected
}
