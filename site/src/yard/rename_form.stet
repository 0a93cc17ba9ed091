// The form that gives a place a new name.
import calls
import form_state
import widgets/dialog
import widgets/toasts
import ../bench/casework
import ../records/leaving { AskBeforeLeaving }
import ../rules/places { PlaceName, spellings }

pub view RenameForm(in_use: [Text], on.close) {
  var chosen: Text = in_use.first() else ""

  // If another tab does away with the chosen place, the choice mustn't slip to a different one.
  live offered = spellings(in_use + [@chosen])

  fn save(new_name: PlaceName) {
    count = casework.rename_place(@chosen, new_name) catch refusal {
      fail calls.invalid(refusal.message(), field: refusal.field())
    }

    toasts.show("Renamed the place for {count.with_noun("wreck", "wrecks")}.", kind: :success)
    on.close()
  }

  <dialog.AlertDialog aria-labelledby="rename-title" on.close={on.close()}>
    <form id="rename-form" on.submit={save(form)}>
      <AskBeforeLeaving has_entries={form_state.is_dirty("rename-form")}/>
      <h2 id="rename-title">"Rename a place"</h2>
      <p>
        "Every tagged wreck that was found there gets the new name. A kept finding still gives the name that it was closed with."
      </p>
      <label>
        "Place"
        <select value={edit @chosen}>
          for place in @offered { <option value={place}>{place}</option> }
        </select>
      </label>
      <label>"New name" <input name="new_name" autocomplete="off"/></label>
      <footer>
        <button type="button" on.click={on.close()}>"Cancel"</button>
        <button class="primary">"Save"</button>
      </footer>
    </form>
  </dialog.AlertDialog>
}
