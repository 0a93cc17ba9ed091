// The line drawings, as SVG.
import ../rules/features { Choice, Feature }
import ./layers { Layer, close_up, crop_of, whole_bike }

pub view BikeDrawing(parts: List<Choice>, label: Str, ringed: Feature? = none) {
  <svg class="drawing" viewBox="22 8 600 388" role="img" aria-label={label}>
    <Layers layers={whole_bike(parts)} pen={1.8}/>
    if ringed is some(feature) { <Ring feature={feature}/> }
  </svg>
}

// Shows where on the bike to look for a feature.
pub view Ring(feature: Feature) {
  live crop = crop_of(feature)

  <circle
    class="ring"
    data-feature={feature.name}
    cx={@crop.x + @crop.width / 2}
    cy={@crop.y + @crop.width * 3 / 8}
    r={@crop.width * 2 / 5}
  />
}

pub view ChoiceDrawing(choice: Choice, known: List<Choice> = []) {
  live crop = crop_of(choice.feature)

  <svg
    class="drawing"
    class.bolt-on={not choice.feature.is_welded}
    viewBox={@crop.view_box()}
    aria-hidden="true"
  >
    <Layers layers={close_up(choice, known)} pen={0.3 + F64(@crop.width) / 170.0}/>
  </svg>
}

// `pen` is the width of a line. A tube is a wide stroke of ink with a narrower one of paint over
// it. All of a layer's ink goes down first, so that tubes which meet look welded.
pub view Layers(layers: List<Layer>, pen: F64) {
  for layer in layers {
    <g class="layer tone-{layer.tone.name}" data-part={layer.name} stroke-width={pen}>
      for i, shape in layer.shapes key i {
        if shape is :tube(width, path) { <path d={path} stroke-width={width + 2.0 * pen}/> }
      }
      for i, shape in layer.shapes key i {
        match shape {
          :tube(width, path) => <path class="tube" d={path} stroke-width={width}/>
          :plate(path) => <path class="plate" d={path}/>
          :hole(path) => <path class="hole" d={path}/>
          :line(path) => <path d={path}/>
        }
      }
    </g>
  }
}
