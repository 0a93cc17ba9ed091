// Whole sessions in made-up depots. The rules are proved, so what this looks for is a handler or a
// view that passes them the wrong thing, or shows something other than their answer.
import json
import random { Rng }
import test_tabs { BrowserTab, css, open_tab }
import ../clerk { heading, plates, read_scrap }
import ../rules/answers { Answer }
import ../rules/depots { made_up_answer, made_up_fleet, made_up_scrap, pick }
import ../rules/eelbrook { eelbrook }
import ../rules/evidence { Evidence }
import ../rules/features { Feature }
import ../rules/fleet { Bike, Fleet }
import ../rules/model
import ../words { listed }

with test_tabs

test "whatever is done in either of two tabs, the other shows what the plain key would" {
  set_time_limit(120s)
  var rng = random.new(each(0..8)), fleet = Fleet.of([], [])
  while fleet.missing().size < 4 { fleet = made_up_fleet(edit rng) }
  wreck = pick(fleet.bikes, edit rng)
  tabs = [open_tab("/"), open_tab("/")]
  tabs[0].store(:unsent, "fleet", json.encode(fleet))

  var noted = Evidence {}
  for _ in 0..16 {
    turn = rng.below(2)
    act(tabs[turn], fleet, wreck, edit noted, edit rng)
    check_notes(tabs[1 - turn], noted)
    check_lineup(tabs[1 - turn], fleet, noted)
    check_finding(tabs[1 - turn], fleet, noted)
  }
}

test "whatever is known of a follow-up whose premise can't be told, the finding says just that" {
  set_time_limit(120s)
  (needed, follow_up) = model.follow_ups[each(0..model.follow_ups.size)]
  tab = open_tab("/")
  var noted = Evidence {}
  give(tab, :seen(needed), edit noted)
  match each(0..3) {
    0 => {}
    1 => give(tab, :cant_tell(follow_up), edit noted)
    else => give(tab, :seen(follow_up.choices()[0]), edit noted)
  }

  give(tab, :cant_tell(needed.feature), edit noted)
  check_finding(tab, eelbrook, noted)
}

// Takes one step on the page, and the same step in `noted`.
fn act(tab: BrowserTab, fleet: Fleet, wreck: Bike, edit noted: Evidence, edit rng: Rng) {
  match rng.below(12) {
    0 => tab.reload()
    1..=2 => {
      scrap = made_up_scrap(wreck.number(), edit rng)
      tab.click("Frame number")
      tab.click(scrap.alignment.label)
      read_scrap(tab, scrap.marks.map(mark => mark.text()).join(""))
      if not noted.scraps.has(scrap) { noted.scraps.push(scrap) }
    }
    3 => if not noted.scraps.is_empty() {
      scrap = noted.scraps.remove(rng.below(noted.scraps.size))
      tab.click("Frame number")
      tab.click("Remove {scrap.describe()}")
    }
    4..=6 => if rng.choice(noted.answers.given.keys()) is some(feature) {
      give(tab, any_answer(feature, edit rng), edit noted)
    }
    7 => {
      (needed, follow_up) = pick(model.follow_ups, edit rng)
      give(tab, :seen(needed), edit noted)
      give(tab, any_answer(follow_up, edit rng), edit noted)
      give(tab, :cant_tell(needed.feature), edit noted)
    }
    else => give(tab, made_up_answer(model.as_built(fleet, wreck), edit rng), edit noted)
  }
}

fn any_answer(feature: Feature, edit rng: Rng) -> Answer {
  if rng.below(2) == 0 { :cant_tell(feature) } else { :seen(pick(feature.choices(), edit rng)) }
}

fn give(tab: BrowserTab, answer: Answer, edit noted: Evidence) {
  feature = answer.feature()
  if not model.applies(noted, feature) { return }
  tab.click("Questions")
  match noted.answers.given.get(feature) {
    some(earlier) => tab.click("Change {feature.title}: {earlier.label()}")
    none => tab.click(feature.title)
  }

  tab.click(answer.label())
  noted.answers.given[feature] = answer
}

fn check_notes(tab: BrowserTab, noted: Evidence) {
  answers = noted.answers.given.values()
  set_aside = answers.filter(answer => not model.applies(noted, answer.feature()))
  tab.click("Questions")
  expect tab.texts(css(".note strong")) == answers.map(answer => answer.label())
  expect tab.texts(css(".set-aside strong")) == set_aside.map(answer => answer.label())
}

fn check_lineup(tab: BrowserTab, fleet: Fleet, noted: Evidence) {
  bikes = model.candidates(fleet, noted)
  expect tab.texts(css(".batches b")) == model.batches(fleet, noted).map(batch => "{batch.code}")
  expect plates(tab) == bikes[..min(6, bikes.size)].map(bike => "{bike.plate}")
}

fn check_finding(tab: BrowserTab, fleet: Fleet, noted: Evidence) {
  tab.click("Finding")
  bikes = model.candidates(fleet, noted)
  match bikes {
    [] => expect heading(tab) == "No missing bike fits"
    [only] => expect heading(tab) == "This is bike {only.plate}"
    else => {
      expect heading(tab) == "It could be any of {bikes.size} bikes"
      expect tab.texts(css(".shortlist .number-plate")) == bikes.map(bike => "{bike.plate}")
      expect tab.texts(css(".doubts li")) == doubts(fleet, noted, bikes)
    }
  }

  expect tab.is_visible("Mark as recovered") == (bikes.size == 1)
  expect tab.texts(css(".reasons small")) == countdown(fleet, noted)
  match model.unseen(noted) {
    [] => expect tab.count(css(".unseen")) == 0
    unseen => expect tab.is_visible("Couldn't tell: {titles(unseen)}. That ruled nothing out.")
  }
}

fn countdown(fleet: Fleet, noted: Evidence) -> List<Text> {
  (welds, scraps) = (model.welds(noted), noted.scraps)
  left = List.filled_by(welds.size, i => model.having(fleet, welds[..i], []).size)
    + List.filled_by(scraps.size + 1, i => model.having(fleet, welds, scraps[..i]).size)
  List.filled_by(left.size - 1, i => "rules out {left[i] - left[i + 1]}, leaving {left[i + 1]}")
}

fn doubts(fleet: Fleet, noted: Evidence, bikes: [Bike]) -> List<Text> {
  welds = model.differing_welds(fleet, bikes)
  unseen = welds.filter(weld => model.unseen(noted).has(weld))
  unasked = welds.filter(weld => not noted.answers.given.has(weld))
  set_aside = welds.filter(weld => noted.answers.given.has(weld) and not model.applies(noted, weld))

  var lines = List<Text>()
  if welds.is_empty() { lines.push("These bikes have the same welds.") }
  if unseen.size > 0 {
    lines.push("These bikes differ in what couldn't be made out: {titles(unseen)}.")
  }

  if unasked.size > 0 {
    lines.push("These bikes differ in what hasn't been examined: {titles(unasked)}.")
  }

  if set_aside.size > 0 {
    lines.push("These bikes differ in what was set aside: {titles(set_aside)}.")
  }

  positions = model.differing_positions(bikes).map(position => "{position}")
  place = match positions.size {
    1 => "character {positions[0]}"
    7 => "every character"
    else => "characters {listed(positions)}"
  }

  lines + ["Their frame numbers differ at {place}."]
}

fn titles(features: [Feature]) -> Text {
  listed(features.map(feature => feature.title.lower_ascii()))
}
