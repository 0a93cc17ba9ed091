import test_tabs { css, open_tab, role }
import ../clerk { heading, plates, press, read_scrap, see }

with test_tabs

test "scraps narrow the bikes, are marked in their numbers, and can be taken back" {
  tab = open_tab("/")
  see(tab, [:beam, :rack])
  read_scrap(tab, "15")
  expect plates(tab) == ["4567", "4874"]

  // HC28315 and KA31540 have a 15 too.
  expect tab.texts(css(".scraps small")) == ["By itself, fits 4 missing bikes"]

  tab.click("At the start")
  read_scrap(tab, "t?2/3")
  expect plates(tab) == ["4567"]
  expect tab.texts(css(".candidates mark")) == ["T", "2", "1", "5"]
  expect tab.is_checked("Can't tell where")

  tab.click("Remove contains 1 5")
  expect plates(tab) == ["4513", "4567", "4574"]
}

test "a scrap that's added twice is listed once" {
  tab = open_tab("/")
  read_scrap(tab, "td")
  read_scrap(tab, "TD ")
  expect tab.count(css(".scraps li")) == 1
}

test "a mistake is explained, stays in the field, and narrows nothing" {
  tab = open_tab("/")
  read_scrap(tab, "3/")
  expect tab.has_text(role(:alert), "A slash goes between two readings")
  tab.click("See the finding")
  expect tab.value("Characters you can read") == "3/" and tab.is_visible("Show all 60")
}

test "a half-entered scrap outlasts another step, and is added on the way to the finding" {
  tab = open_tab("/")
  tab.click("Frame number")
  tab.type("Characters you can read", "23915")
  tab.click("Questions")
  tab.click("Frame number")
  tab.click("See the finding")
  expect plates(tab) == ["4567"]
}

test "the finding doesn't name a bike that a typed scrap contradicts" {
  tab = open_tab("/")
  read_scrap(tab, "3915")
  tab.type("Characters you can read", "HB")
  tab.click("Finding")
  expect heading(tab) == "No missing bike fits"
}

test "by any way to the finding, a typed scrap either counts or has its mistake explained" {
  set_time_limit(120s)
  typed = each("15", "15/")
  tab = open_tab("/")
  tab.click("Frame number")
  tab.type("Characters you can read", typed)
  tab.click("At the end")
  match each(0..3) {
    0 => tab.click("Questions")
    1 => press(tab, ["Batches", "Identify"])
    else => tab.reload()
  }

  match each(0..3) {
    0 => tab.click("Finding")
    1 => tab.press_in(css("[role=tab][aria-selected=true]"), "end")
    else => press(tab, ["Frame number", "See the finding"])
  }

  if typed == "15" {
    expect tab.texts(css(".reasons li")) == ["Frame number ends with 1 5 rules out 57, leaving 3"]
  } else {
    expect tab.has_text(role(:alert), "A slash goes between") and tab.count(css(".finding")) == 0
  }
}

test "a case that was saved with no draft is still read" {
  tab = open_tab("/")
  evidence = `{"answers":{"given":[["frame",{"seen":"beam"}]]},"scraps":[]}`
  tab.store(:unsent, "case", `{"number":2,"found_at":"","examiner":"","evidence":` + evidence + "}")
  expect tab.is_visible("Change Frame: Single beam")
}

test "a blank field can't be added as a scrap, but doesn't hold up the finding" {
  tab = open_tab("/")
  for blank in ["", "  "] {
    read_scrap(tab, blank)
    expect tab.texts(role(:alert)) == ["Type at least one letter or digit that you can read."]
  }

  tab.click("See the finding")
  expect heading(tab) == "It could be any of 60 bikes"
}
