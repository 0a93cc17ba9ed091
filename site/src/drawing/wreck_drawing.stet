// A practice wreck: resprayed, buckled, muddy and hung with weed.
import ../rules/features { Feature }
import ../rules/practice_wrecks { PracticeWreck }
import ./drawing { Layers, Ring }
import ./layers { whole_bike }
import ./shapes { Shape }

const buckled_wheel: List<Shape> = [
  :tube(
    7.0,
    "M505 182 C560 178 584 214 572 246 S612 300 586 338 S470 392 430 346 S410 192 505 182 Z",
  ),
  :line("M505 280 L520 186 M505 280 Q540 250 566 256 M505 280 Q560 280 582 332 M505 280 L500 368"),
  :line("M505 280 L434 342 M505 280 L414 268 M505 280 Q530 320 520 340"),
]

// This is drawn around (0, 0).
const clod = "M-46 -4 C-50 -26 -26 -36 -10 -28 C4 -42 34 -36 38 -18 C56 -12 52 16 36 20 C34 44 24 44 22 26 C8 34 -2 30 -8 30 C-10 52 -22 52 -22 28 C-42 30 -54 12 -46 -4 Z"

// Each clod hides its own feature, and leaves the ones beside it in sight.
table clod_placement(feature: Feature) -> Str {
  :brace    => "translate(420 160) scale(0.78)"
  :lug      => "translate(483 136) scale(0.56)"
  :dropouts => "translate(134 279) scale(0.72)"
  else      => "translate(216 281) scale(0.88)"
}

const weed = "M392 40 q-9 16 0 28 t-3 26 M402 37 q8 12 1 22 t3 18 M304 338 q-8 14 0 24 t-4 20 M318 338 q7 10 1 20 M570 232 q14 16 5 30 t8 34 M48 312 q-10 16 -2 28 t-6 28 M56 330 q8 12 2 24"

pub view WreckDrawing(wreck: PracticeWreck, ringed: Feature?) {
  live layers = whole_bike(wreck.visible, front_wheel: buckled_wheel)

  <svg
    viewBox="22 8 600 388"
    role="img"
    aria-label="A wreck: {wreck.visible.map(part => "{part.label}").join(", ")}"
    style.--hue={wreck.paint_hue}
  >
    <ellipse class="puddle" cx="322" cy="382" rx="290" ry="11"/>
    <Layers layers={@layers} pen={1.6}/>
    <path class="weed" d={weed}/>
    for feature in wreck.muddy {
      <g class="mud" data-over={feature.name} transform={clod_placement(feature)}>
        <path d={clod}/>
        <path d="M-28 -8 q6 -8 14 -6 M8 -16 q10 -4 16 4 M-4 12 q10 6 20 -2"/>
      </g>
    }
    if ringed is some(feature) { <Ring feature={feature}/> }
  </svg>
}
