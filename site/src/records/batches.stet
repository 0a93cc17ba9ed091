// A gallery of the fleet's production batches.
import icons { Icon }
import ../depot
import ../drawing/drawing { BikeDrawing }
import ../rules/fleet { Batch }
import ./batch_form { BatchForm }

type Form = closed | adding | editing(Batch)

pub view Batches() {
  var open_form = Form.closed

  <div class="stack">
    <header class="screen-head">
      <hgroup>
        <h2>"Production batches"</h2>
        <p>"Each is drawn as it left the works. The key takes in a new batch at once."</p>
      </hgroup>
      <button class="primary" on.click={@open_form = :adding}>
        <Icon name={icons.plus}/>"Add a batch"
      </button>
    </header>
    <ul class="gallery">
      for batch in depot.fleet.batches {
        <BatchCard batch={batch} on.open={@open_form = :editing(batch)}/>
      }
    </ul>
    match @open_form {
      :closed => {}
      :adding => <BatchForm key="new" original={none} on.close={@open_form = :closed}/>
      :editing(batch) => <BatchForm
        key={batch.code}
        original={batch}
        on.close={@open_form = :closed}
      />
    }
  </div>
}

view BatchCard(batch: Batch, on.open) {
  live missing = depot.fleet.missing().count(bike => bike.batch == batch.code)

  <li class="sheet painted">
    <BikeDrawing
      parts={batch.built}
      label={batch.built.map(choice => "{choice.label}").join(", ")}
    />
    <div class="title">
      <span class="stamp">{batch.code}</span>
      <div>
        <h3>{batch.name}</h3><small class="muted">"{batch.year} · {@missing} missing"</small>
      </div>
      <button class="ghost icon small" aria-label="Edit batch {batch.code}" on.click={on.open()}>
        <Icon name={icons.pencil}/>
      </button>
    </div>
  </li>
}
