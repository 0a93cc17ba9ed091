// The form that reports a missing bike, or corrects its record.
import calls
import form_state
import widgets/dialog
import widgets/toasts
import ../clock
import ../depot
import ../rules/features { Feature }
import ../rules/fleet { Bike }
import ./leaving { AskBeforeLeaving }

pub view BikeForm(original: Bike?, on.close) {
  var opened_on = clock.today()
  live title = if original is some(bike) { "Bike {bike.plate}" } else { "Report a missing bike" }

  fn save(bike: Bike) {
    depot.save_bike(bike, original, clock.today()) catch refusal {
      fail calls.invalid(refusal.message(), field: refusal.field())
    }

    toasts.show("Bike {bike.plate} is in the register.", kind: :success)
    on.close()
  }

  action delete(bike: Bike) {
    skip if running

    if await dialog.confirm(
      "Delete the record of bike {bike.plate}?",
      accept: "Delete it",
      is_destructive: true,
    ) {
      depot.delete_bike(bike) catch refusal { return toasts.show(refusal.message(), kind: :error) }
      await on.close()
    }
  }

  <dialog.AlertDialog aria-label={@title} on.close={on.close()}>
    // allow(unchecked-edit): The save is refused unless `original` is still in the register.
    <form id="bike-form" on.submit={save(form)}>
      <AskBeforeLeaving has_entries={form_state.is_dirty("bike-form")}/>
      <h2>{@title}</h2>
      <div class="field-grid">
        <label>"Plate" <input name="plate" inputmode="numeric" value={original?.plate}/></label>
        <label>
          "Made in batch"
          <select name="batch" value={original?.batch} required>
            <option value="">"Choose…"</option>
            for batch in depot.fleet.batches {
              <option value={batch.code}>"{batch.code}: {batch.name}"</option>
            }
          </select>
        </label>
        <label>
          "Five frame digits" <input name="serial" inputmode="numeric" value={original?.serial}/>
        </label>
        <label>"Last dock" <input name="last_dock" value={original?.last_dock}/></label>
        <label>
          "Last seen on"
          <input name="lost_on" type="date" value={original?.lost_on else @opened_on}/>
        </label>
        if original is some(bike) {
          <label>
            "Recovered on"
            <input name="recovered_on" type="date" value={bike.recovered_on}/>
            <small>"Blank while it's missing"</small>
          </label>
        }
      </div>
      <fieldset>
        <legend>"Parts that the workshop had replaced"</legend>
        <div class="field-grid">
          for feature in Feature.all if not feature.is_welded {
            <Refit feature={feature} original={original}/>
          }
        </div>
      </fieldset>
      <footer>
        if original is some(bike) {
          <button type="button" class="ghost danger" on.click={delete(bike)}>"Delete"</button>
        }
        <button type="button" on.click={on.close()}>"Cancel"</button>
        <button class="primary">"Save"</button>
      </footer>
    </form>
  </dialog.AlertDialog>
}

view Refit(feature: Feature, original: Bike?) {
  live fitted = original?.refits.last_where(refit => refit.feature == feature)

  <label>
    {feature.title}
    <select name="refits" value={@fitted?.name else ""}>
      <option value="">"As built"</option>
      for choice in feature.choices() { <option value={choice.name}>{choice.label}</option> }
    </select>
  </label>
}
