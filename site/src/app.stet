import ./drawing/drawing { BikeDrawing, ChoiceDrawing }
import ./rules/eelbrook { eelbrook }
import ./rules/features { Choice }

view Page() {
  <main>
    <div style.display="grid" style.grid-template-columns="repeat(9, 1fr)" style.gap="1rem">
      for choice in Choice.all {
        <figure><ChoiceDrawing choice={choice}/>{choice.label}</figure>
      }
    </div>
    <div style.display="grid" style.grid-template-columns="repeat(5, 1fr)">
      for batch in eelbrook.batches { <BikeDrawing parts={batch.built} label={batch.name}/> }
    </div>
  </main>
}
