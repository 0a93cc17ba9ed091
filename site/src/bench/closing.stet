// The ways to finish with a wreck. Each asks first if it would throw away the clerk's work.
import router
import widgets/dialog
import widgets/toasts
import ../depot
import ../rules/fleet { Bike }
import ../rules/practice_wrecks { PracticeWreck, dredge }
import ../rules/refusals { Refusal }
import ../words { tag_name }
import ./casework

pub action start_new_wreck() {
  skip if running

  await clear_bench(none)
}

pub action start_practice() {
  skip if running

  wreck = dredge(depot.fleet, Random.below(1 << 40))
    else return toasts.show("No bike is missing, so there's nothing to dredge up.")

  await clear_bench(wreck)
}

fn clear_bench(practice: PracticeWreck?) {
  if casework.evidence.tag is not none { return shelve(practice: practice) }
  if await may_clear() { casework.start_over(practice: practice) }
}

fn may_clear() -> Bool {
  if not casework.has_work() { return true }
  await confirm_for_case(
    "Clear the bench?",
    detail: "This wreck's answers and finding will go, so print it first if you need it.",
    accept: "Clear it",
    is_destructive: true,
  )
}

pub fn shelve(practice: PracticeWreck? = none) {
  number = casework.shelve(practice) catch refusal { return explain(refusal) }
  Window.focus("work")
  announce_shelving(number)
}

pub fn put_on_bench(number: Int) {
  shelved = casework.put_on_bench(number) catch refusal {
    if refusal == :bad_scrap { router.push("?screen=identify") }
    return explain(refusal)
  }

  router.push("?screen=identify")
  Window.focus("work")
  if shelved is some(other) { announce_shelving(other) }
}

fn announce_shelving(number: Int) {
  toasts.show("The wreck that was on the bench is shelved as {tag_name(number)}.", kind: :success)
}

fn explain(refusal: Refusal) {
  toasts.show(
    refusal.message(),
    kind: if refusal is :case_changed | :finding_changed { :warning } else { :error },
  )

  // The way to the finding stops at the scrap, and says what's wrong with it.
  if refusal == :bad_scrap { casework.go_to(:finding) }
}

pub action mark_recovered(bike: Bike) {
  skip if running

  is_sure = await confirm_for_case(
    "Take bike {bike.plate} off the missing list?",
    detail: "That closes the case and clears the bench. The finding is kept in the Yard.",
    accept: "Take it off",
  )
  if not is_sure { return }

  number = casework.close(bike) catch refusal { return explain(refusal) }
  Window.focus("work")
  toasts.show(
    "Bike {bike.plate} is marked as recovered, and {tag_name(number)} is closed.",
    kind: :success,
  )
}

// A yes is only for the case as it stood when the question was asked.
fn confirm_for_case(title: Str, detail: Str, accept: Str, is_destructive: Bool = false) -> Bool {
  asked_about = copy casework.whole_case
  if not await dialog.confirm(
    title,
    detail: detail,
    accept: accept,
    is_destructive: is_destructive,
  ) {
    return false
  }

  if casework.whole_case == asked_about { return true }
  explain(:case_changed)
  false
}
