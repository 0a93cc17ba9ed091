import test_tabs { BrowserTab, css, open_tab }
import ../clerk { faulty_fields, plates, press, report, saved_fleet, see, start_batch, was_told }
import ../rules/eelbrook { eelbrook }

with test_tabs

test "a new batch is drawn as it was picked, and joins the key" {
  tab = open_tab("/?screen=batches")
  start_batch(tab, "ma")
  expect tab.has_text(css("dialog"), "same welds as Tollgate Mule II")
  press(tab, ["Twin loop", "Three ties", "Diamond", "Double bar"])
  expect not tab.has_text(css("dialog"), "same welds as") and not tab.is_visible("Three ties")
  tab.click("Save")
  expect tab.texts(css(".gallery small"))[17..] == ["2026 · 2 missing", "2027 · 0 missing"]
  expect tab.count(css(".gallery li:last-child [data-part=double_bar]")) == 1

  tab.visit("/")
  see(tab, [:diamond, :double_bar])
  expect tab.texts(css(".batches b")) == ["HD", "MA"]
}

test "letters that are taken, or that no stamp has, are refused" {
  (letters, message) = each(
    ("hb", "Another batch already has those letters."),
    ("MO", "Use two letters, other than I and O."),
  )
  tab = open_tab("/?screen=batches")
  start_batch(tab, letters)
  tab.click("Save")
  expect tab.is_visible(message) and tab.count(css(".gallery li")) == 18
  expect faulty_fields(tab) == ["letters"]
}

test "correcting a batch changes which bikes fit" {
  tab = open_tab("/?screen=batches")
  tab.click("Edit batch HA")
  tab.click("Double bar")
  tab.click("Save")
  tab.click("Identify")
  see(tab, [:diamond, :double_bar])
  expect plates(tab) == ["1019", "1050", "1938", "1946", "1958"]
}

test "only a batch with no bikes in the register can be deleted" {
  tab = open_tab("/?screen=batches")
  start_batch(tab, "MA")
  tab.click("Save")
  tab.click("Edit batch MA")
  tab.click("Delete")
  tab.click("Delete it")
  expect tab.count(css(".gallery li")) == 18
  tab.click("Edit batch HA")
  expect not tab.is_visible("Delete")
}

test "saving a batch's form untouched changes no record" {
  tab = open_tab("/?screen=batches")
  tab.click("Edit batch {each("HD", "VE", "TC")}")
  tab.click("Save")
  expect saved_fleet(tab) == eelbrook
}

test "a batch's form doesn't save over what another tab has changed" {
  (tab, other) = (open_tab("/?screen=batches"), open_tab("/?screen=batches"))
  tab.click("Edit batch HA")
  other.click("Edit batch HA")
  other.click("Double bar")
  other.click("Save")
  tab.click("Save")
  expect tab.screen().contains("changed in another tab")
  expect saved_fleet(tab).batches[0].built.has(:double_bar)
}

test "a batch isn't deleted if another tab has changed it since it was opened" {
  (tab, other) = (open_tab("/?screen=batches"), open_tab("/?screen=batches"))
  start_batch(tab, "MA")
  press(tab, ["Save", "Edit batch MA", "Delete"])
  press(other, ["Edit batch MA", "Diamond", "Save"])
  tab.click("Delete it")
  expect saved_fleet(tab).batches.size == 19 and tab.screen().contains("changed in another tab")
}

test "a batch isn't deleted if another tab reports one of its bikes while the question is open" {
  (tab, other) = (open_tab("/?screen=batches"), open_tab("/?screen=register"))
  start_batch(tab, "MA")
  press(tab, ["Save", "Edit batch MA", "Delete"])
  report(other, "77", "00123", batch: "MA: Marsh Otter")
  tab.click("Delete it")
  expect was_told(tab, "The register still has bikes from that batch.")
  tab.click("Cancel")
  expect tab.texts(css(".gallery small"))[18..] == ["2027 · 1 missing"]
}

test "going back asks before it drops a half-entered batch" {
  tab = open_tab("/")
  press(tab, ["Batches", "Add a batch"])
  tab.type("Name", "Marsh Otter")
  tab.back()
  expect tab.is_visible("A new batch") and tab.value("Name") == "Marsh Otter"
}
