// A picture of the bike, which fills in as the answers come.
import ../drawing/drawing { BikeDrawing }
import ./casework

pub view Sketch() {
  live parts = casework.seen.map(choice => "{choice.label}").join(", ")

  <figure class="sketch">
    <figcaption class="caption">"The bike so far"</figcaption>
    <BikeDrawing
      parts={casework.seen}
      ringed={casework.in_view}
      label={if @parts.is_empty() { "A bare outline" } else { @parts }}
    />
  </figure>
}
