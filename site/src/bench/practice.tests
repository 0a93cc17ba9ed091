import test_tabs { BrowserTab, css, open_tab }
import ../clerk { heading, read_scrap, see }
import ../rules/features { Choice, Feature }

with test_tabs

fn is_on_wreck(tab: BrowserTab, choice: Choice) -> Bool {
  tab.count(css(".wreck svg:has(> [data-part={choice.name}])")) == 1
}

test "wreck after wreck can be named from its picture alone" {
  set_time_limit(120s)
  tab = open_tab("/")
  for _ in 0..4 {
    tab.click("Dredge up a practice wreck")
    expect tab.count(css(".mud")) == 2
    while Feature.all.first_where(feature => feature.question == heading(tab)) is some(asked) {
      tab.click(
        asked.choices().first_where(choice => is_on_wreck(tab, choice))?.label else "Can't tell"
      )
    }

    read_scrap(tab, tab.texts(css(".wreck .stamp span")).join(""))
    tab.click("See the finding")
    expect tab.has_text(css(".alert"), "you're right") and not tab.is_visible("Mark as recovered")
  }
}

test "a misread weld is pointed out" {
  tab = open_tab("/")
  tab.click("Dredge up a practice wreck")
  tab.click("Finding")
  expect tab.has_text(css(".alert"), "nothing is wrong so far")

  tab.click("Questions")
  wrong = Feature.frame.choices().filter(choice => not is_on_wreck(tab, choice))[0]
  see(tab, [wrong])
  tab.click("Finding")
  expect tab.has_text(css(".alert"), "doesn't show “Frame: {wrong.label.lower_ascii()}”.")
}

test "a misread scrap is pointed out, and ending practice leaves a clear bench" {
  tab = open_tab("/")
  tab.click("Dredge up a practice wreck")
  read_scrap(tab, "ZZ")
  tab.click("Finding")
  expect tab.has_text(css(".alert"), "doesn't show “Frame number contains Z Z”.")
  expect tab.count(css(".wreck")) == 1

  tab.click("End practice")
  expect tab.count(css(".wreck")) == 0 and tab.is_visible("Show all 60")
}

test "practice doesn't replace a real case without asking" {
  tab = open_tab("/")
  see(tab, [:beam])
  tab.click("Dredge up a practice wreck")
  tab.click("Cancel")
  expect tab.is_visible("Change Frame: Single beam") and tab.count(css(".wreck")) == 0
}
