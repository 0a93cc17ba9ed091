// The form that adds a batch or corrects one, by picking its features from the key's drawings.
import calls
import form_state
import widgets/dialog
import widgets/toasts
import ../depot
import ../drawing/drawing { BikeDrawing, ChoiceDrawing }
import ../rules/features { Choice, Feature }
import ../rules/fleet { Batch, Code, Name, completed, has_feature }
import ../words { listed }
import ./leaving { AskBeforeLeaving }

pub view BatchForm(original: Batch?, on.close) {
  // A new batch is usually a revision of the last one, so that's where it starts.
  var start: List<Choice> = original?.built else depot.fleet.batches.last()?.built else []
  var picks = List<Choice>()

  live built = completed(@start + @picks)
  live twins = depot.fleet.welded_like(@built).filter(twin => twin.code != original?.code)
  live title = if original is some(batch) { "Batch {batch.code}" } else { "A new batch" }

  fn save(letters: Text, name: Name, year: Int) {
    code = Code.of(letters.trim().upper_ascii())
      else fail calls.invalid("Use two letters, other than I and O.", field: "letters")
    batch = Batch { code, name, year, built: @built }
    depot.save_batch(batch, original) catch refusal {
      fail calls.invalid(refusal.message(), field: refusal.field())
    }

    toasts.show("Batch {code} is in the key.", kind: :success)
    on.close()
  }

  action delete(batch: Batch) {
    skip if running

    if not await dialog.confirm(
      "Delete batch {batch.code}?",
      accept: "Delete it",
      is_destructive: true,
    ) {
      return
    }

    depot.delete_batch(batch) catch refusal { return toasts.show(refusal.message(), kind: :error) }
    await on.close()
  }

  <dialog.AlertDialog aria-label={@title} class="batch-form" on.close={on.close()}>
    // allow(unchecked-edit): The save is refused unless `original` is still in the fleet.
    <form id="batch-form" on.submit={save(form)}>
      <AskBeforeLeaving has_entries={form_state.is_dirty("batch-form") or not @picks.is_empty()}/>
      <div class="stack summary painted">
        <h2>{@title}</h2>
        <label>"Name" <input name="name" value={original?.name}/></label>
        <div class="field-grid">
          <label>
            "Frame letters"
            <input name="letters" value={original?.code} readonly={original is not none}/>
          </label>
          <label>
            "Year" <input name="year" type="number" min="1000" max="9999" value={original?.year}/>
          </label>
        </div>
        <BikeDrawing parts={@built} label="The batch as it's now described"/>
        if not @twins.is_empty() {
          <p class="alert warning">
            "It has the same welds as {listed(@twins.map(twin => "{twin.name}"))}, so only the frame number can tell them apart."
          </p>
        }
      </div>
      <div class="pickers">
        for feature in Feature.all if has_feature(@built, feature) {
          <Picker feature={feature} built={@built} on.pick={@picks.push(value)}/>
        }
      </div>
      <footer>
        if original is some(batch) and not depot.fleet.has_bikes_from(batch.code) {
          <button type="button" class="ghost danger" on.click={delete(batch)}>"Delete"</button>
        }
        <button type="button" on.click={on.close()}>"Cancel"</button>
        <button class="primary">"Save"</button>
      </footer>
    </form>
  </dialog.AlertDialog>
}

view Picker(feature: Feature, built: List<Choice>, on.pick: Choice) {
  <div role="radiogroup" aria-label={feature.title}>
    <p class="kind" class.weld={feature.is_welded} class.bolt={not feature.is_welded}>
      {feature.title}
    </p>
    for choice in feature.choices() {
      <label>
        <input
          type="radio"
          name="pick-{feature.name}"
          checked={built.has(choice)}
          on.change={on.pick(choice)}
        />
        <ChoiceDrawing choice={choice} known={built}/>
        {choice.label}
      </label>
    }
  </div>
}
