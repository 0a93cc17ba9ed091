// The ways to finish with a wreck. Each asks first if it would throw away the clerk's work.
import locale
import widgets/dialog
import widgets/toasts
import ../depot
import ../rules/evidence { Verdict }
import ../rules/fleet { Bike }
import ../rules/wrecks { dredge }
import ./casework

pub action start_new_wreck() {
  skip if running

  if await may_clear() { casework.start_over() }
}

pub action start_practice() {
  skip if running

  wreck = dredge(depot.fleet, Random.below(1 << 40))
    else return toasts.show("No bike is missing, so there's nothing to dredge up.")

  if await may_clear() { casework.start_over(practice: wreck) }
}

fn may_clear() -> Bool {
  if not casework.has_work() { return true }
  await confirm_for_case(
    "Clear the bench?",
    detail: "This wreck's answers and finding will go, so print it first if you need it.",
    accept: "Clear it",
    is_destructive: true,
  )
}

pub action mark_recovered(bike: Bike) {
  skip if running

  is_sure = await confirm_for_case(
    "Take bike {bike.plate} off the missing list?",
    detail: "That clears the bench too, so print the finding first if you need it.",
    accept: "Take it off",
  )
  if not is_sure { return }

  if casework.verdict != Verdict.identified(bike) {
    toasts.show("The finding changed in another tab, so nothing was marked.", kind: :warning)
    return
  }

  today = locale.local_date(Clock.now()) else panic("the clock has no date")
  depot.recover(bike.plate, today) catch refusal {
    return toasts.show(refusal.message, kind: :error)
  }

  casework.start_over()
  toasts.show("Bike {bike.plate} is marked as recovered.", kind: :success)
}

// A yes is only for the case as it stood when the question was asked.
fn confirm_for_case(title: Str, detail: Str, accept: Str, is_destructive: Bool = false) -> Bool {
  asked_about = copy casework.whole_case
  if not await dialog.confirm(
    title,
    detail: detail,
    accept: accept,
    is_destructive: is_destructive,
  ) {
    return false
  }

  if casework.whole_case == asked_about { return true }
  toasts.show("The wreck's case changed in another tab, so nothing was done.", kind: :warning)
  false
}
