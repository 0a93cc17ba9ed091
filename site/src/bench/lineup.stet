// The batches and the missing bikes that still fit.
import ../depot
import ../rules/fleet { Bike }
import ../rules/scraps { Scrap }
import ./casework

const short_list_size = 6

pub view Lineup() {
  <div class="sheet stack lineup">
    <Batches/>
    <Bikes/>
  </div>
}

view Batches() {
  <section>
    <h3>
      <b>"{casework.batches.size}"</b>" of {depot.fleet.batches.size.with_noun("batch", "batches")}"
    </h3>
    <ul class="batches">
      for batch in depot.fleet.batches {
        <li data-tip="{batch.name}, {batch.year}">
          if casework.batches.has(batch) { <b>{batch.code}</b> } else { <del>{batch.code}</del> }
        </li>
      }
    </ul>
  </section>
}

view Bikes() {
  var shows_all = false
  live count = casework.candidates.size
  live shown = if @shows_all { @count } else { min(@count, short_list_size) }

  <section>
    <h3>
      <b>"{@count}"</b>" of {depot.fleet.missing().size.with_noun("missing bike", "missing bikes")}"
    </h3>
    <Candidates bikes={casework.candidates[..@shown]}/>
    if @count > short_list_size {
      <button class="link" on.click={@shows_all = not @shows_all}>
        if @shows_all { "Show fewer" } else { "Show all {@count}" }
      </button>
    }
  </section>
}

pub view Candidates(bikes: [Bike]) {
  <ol class="candidates">
    for bike in bikes { <Candidate bike={bike}/> }
  </ol>
  if not bikes.is_empty() and not casework.evidence.hints().is_empty() {
    <p>
      <small class="muted">"The hints count the bolt-ons that match each bike's records."</small>
    </p>
  }
}

view Candidate(bike: Bike) {
  live hints = casework.evidence.hints().size
  live agreeing = casework.evidence.agreement(depot.fleet, bike)

  <li>
    <span class="number-plate">"{bike.plate}"</span>
    <span class="name">{depot.fleet.batch_of(bike).name}</span>
    if @hints > 0 {
      <small class="hints" class.agrees={@agreeing > 0}>"{@agreeing}/{@hints} hints"</small>
    }
    <MarkedNumber number={bike.number()} scraps={casework.evidence.scraps}/>
  </li>
}

// A frame number, with the characters that the clerk has read picked out.
pub view MarkedNumber(number: Str, scraps: [Scrap]) {
  <span class="stamped">
    for position in 0..number.size {
      character = number[position..position + 1]
      if scraps.any(scrap => scrap.covers(number, position)) {
        <mark>{character}</mark>
      } else {
        {character}
      }
    }
  </span>
}
