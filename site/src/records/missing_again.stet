// The form that reports a recovered bike as missing again.
import calls
import form_state
import locale
import time { Date }
import widgets/dialog
import widgets/toasts
import ../clock
import ../depot
import ../rules/fleet { Bike, Name }
import ../words { tag_name }
import ./leaving { AskBeforeLeaving }

pub view MissingAgainForm(bike: Bike, on.close) {
  var opened_on = clock.today()
  live title = "Bike {bike.plate} is missing again"

  fn save(last_dock: Name, lost_on: Date) {
    depot.report_again(bike, last_dock, lost_on, clock.today()) catch refusal {
      fail calls.invalid(refusal.message(), field: refusal.field())
    }

    toasts.show("Bike {bike.plate} is back on the missing list.", kind: :success)
    on.close()
  }

  <dialog.AlertDialog aria-label={@title} on.close={on.close()}>
    // allow(unchecked-edit): It only suggests today, and is refused if the bike's record has changed.
    <form id="missing-again-form" on.submit={save(form)}>
      <AskBeforeLeaving has_entries={form_state.is_dirty("missing-again-form")}/>
      <h2>{@title}</h2>
      <p>
        if bike.recovered_on is some(day) { "It was recovered on {locale.date(day)}." }
        if depot.book.closed_case(bike.plate) is some(number) {
          " Its case {tag_name(number)} will become history, which can't be reopened."
        }
      </p>
      <div class="field-grid">
        <label>"Last dock" <input name="last_dock"/></label>
        <label>"Last seen on" <input name="lost_on" type="date" value={@opened_on}/></label>
      </div>
      <footer>
        <button type="button" on.click={on.close()}>"Cancel"</button>
        <button class="primary">"Save"</button>
      </footer>
    </form>
  </dialog.AlertDialog>
}
