import test_tabs { css, open_tab }
import ../clerk { heading, plates, read_scrap, see }

with test_tabs

test "each question follows from the last answer, and says what its choices would leave" {
  tab = open_tab("/")
  expect heading(tab) == "How do the seat stays reach the seat tube?"
  tab.click("High and straight")
  expect heading(tab) == "What braces the head tube?"
  expect tab.texts(css(".choice small"))
    == ["Leaves 3 batches", "Leaves 3 batches", "No batch would fit"]
  expect tab.attribute(css(`[aria-label="Short strut"] .tone-lit`), "data-part") == "strut"
}

test "the choices are drawn on the frame that the clerk has seen" {
  tab = open_tab("/")
  see(tab, [:beam])
  expect tab.count(css(".choice [data-part=beam]")) == 3
}

test "a double click answers one question" {
  tab = open_tab("/")
  tab.double_click(each("Dropped", "Can't tell"))
  expect tab.count(css(".note")) == 1
}

test "changing an early answer keeps the later ones that apply, and changing it back restores the rest" {
  tab = open_tab("/")
  see(tab, [:diamond, :sloping_bar, :wedge_lug])
  tab.click("Change Frame: Diamond")
  expect tab.attribute("Diamond", "aria-pressed") == "true"

  // Of the batches with a wedge, KA, KB and KC are diamonds, VC, VD and VE are loops, and TA a
  // beam.
  expect tab.texts(css(".choice small"))
    == ["Leaves 3 batches", "Leaves 3 batches", "Leaves 1 batch"]
  tab.click("Single beam")
  expect tab.texts(css(".note:not(.set-aside) strong")) == ["Single beam", "Wedge"]
  expect tab.texts(css(".set-aside strong")) == ["Sloping bar"]

  tab.reload()
  tab.click("Change Crossbar: Sloping bar")
  tab.click("Diamond")
  expect tab.texts(css(".note:not(.set-aside) strong")) == ["Diamond", "Sloping bar", "Wedge"]
}

test "changing an answer keeps the scraps, and where and by whom the wreck was seen" {
  tab = open_tab("/")
  see(tab, [:diamond, :rack])
  read_scrap(tab, "15")
  tab.click("Finding")
  tab.type("Found at", "Lido")
  tab.type("Examined by", "Ida")
  expect plates(tab) == ["1637"]

  tab.click("Questions")
  tab.click("Change Frame: Diamond")
  if each(true, false) { tab.click("Single beam") } else { tab.press("3") }
  expect plates(tab) == ["4567", "4874"]
  tab.click("Finding")
  expect tab.value("Found at") == "Lido" and tab.value("Examined by") == "Ida"
}

test "a question is withdrawn if another tab takes away its premise" {
  (tab, other) = (open_tab("/"), open_tab("/"))
  see(tab, [:rack])
  tab.click("Rack legs")
  expect heading(tab) == "How many legs hold up the rack?"
  other.click("Change Carrier: Flat rack")
  other.click("Guard hoop")
  expect heading(tab) == heading(other)
}

test "a key answers the question that's showing, once however long it's held" {
  tab = open_tab("/")
  tab.key_down("3")
  tab.key_repeat("3")
  tab.key_up("3")
  tab.press("?")
  for (away, back) in [("Batches", "Identify"), ("Finding", "Questions")] {
    tab.click(away)
    tab.press("1")
    tab.click(back)
  }

  expect tab.texts(css(".note strong")) == ["Bowed", "Can't tell"]
}

test "the clerk is told if the saved case can't be read" {
  tab = open_tab("/")
  tab.store(:unsent, "case", `{"number":`)
  tab.reload()
  expect tab.screen().contains("The saved answers couldn't be read")
  see(tab, [:beam])
  expect not tab.screen().contains("The saved answers couldn't be read")
}
