import test_tabs { css, open_tab }
import ../clerk { plates, see }

with test_tabs

test "welds strike out batches and their bikes, and fill in the sketch" {
  tab = open_tab("/")
  expect tab.texts(css(".lineup h3")) == ["18 of 18 batches", "60 of 60 missing bikes"]
  expect tab.attribute(css(".ring"), "data-feature") == "stays"
  see(tab, [:beam, :rack])
  expect tab.texts(css(".lineup h3")) == ["2 of 18 batches", "5 of 60 missing bikes"]
  expect tab.texts(css(".batches b")) == ["TD", "TE"]
  expect plates(tab) == ["4513", "4567", "4574", "4841", "4874"]
  expect tab.count(css(".sketch .tone-solid[data-part=rack]")) == 1
  expect tab.count(css(".sketch [data-part=diamond]")) == 0
}

test "a bolt-on reorders the bikes, and can't tell changes nothing" {
  tab = open_tab("/")
  see(tab, [:beam, :rack, :narrow_saddle, :crate])
  tab.click("Can't tell")
  expect plates(tab) == ["4874", "4513", "4567", "4574", "4841"]
  expect tab.texts(css(".hints"))[..2] == ["2/2 hints", "1/2 hints"]
}

test "a long list is cut short until it's asked for" {
  tab = open_tab("/")
  expect plates(tab).size == 6
  tab.click("Show all 60")
  expect plates(tab).size == 60
}

test "nothing on the bench is explained only to a mouse" {
  tab = open_tab("/")
  see(tab, [:beam, :crate])
  tab.click(each("Questions", "Frame number", "Finding"))

  // A batch's name and year are on the Batches screen too.
  expect tab.count(css("[data-tip]:not(button, a, [tabindex], .batches li)")) == 0
  expect tab.has_text(
    css(".lineup"),
    "The hints count the bolt-ons that match each bike's records.",
  )
}
