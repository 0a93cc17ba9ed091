// Putting parts together into a picture of a bike, or a close-up of one choice.
import ../rules/features { Choice, Feature, premise }
import ../rules/fleet { has_feature }
import ./shapes { Shape, shapes_of }

pub type Tone = faint | guessed | solid | lit

pub data Layer { key name: Text, tone: Tone, shapes: List<Shape> }

// The part of the sheet that a close-up shows, which is three quarters as high as it's wide.
pub data Crop { x: Int, y: Int, width: Int }

pub fn Crop.view_box(self) -> Text { "{@x} {@y} {@width} {@width * 3 / 4}" }

pub table crop_of(feature: Feature) -> Crop {
  :frame or :crossbar => Crop { x: 170, y: 58, width: 356 }
  :ties               => Crop { x: 256, y: 102, width: 224 }
  :stays              => Crop { x: 56, y: 78, width: 320 }
  :brace              => Crop { x: 348, y: 100, width: 140 }
  :piercing           => Crop { x: 368, y: 112, width: 112 }
  :lug                => Crop { x: 412, y: 98, width: 108 }
  :dropouts           => Crop { x: 98, y: 238, width: 96 }
  :cables             => Crop { x: 158, y: 234, width: 116 }
  :carrier            => Crop { x: 16, y: 100, width: 292 }
  :legs               => Crop { x: 30, y: 132, width: 236 }
  :saddle             => Crop { x: 166, y: 14, width: 124 }
  :basket             => Crop { x: 404, y: 20, width: 160 }
  :lock               => Crop { x: 156, y: 158, width: 108 }
}

// From back to front, so that each tube covers the ends of what's welded to it.
const stacking: List<Feature> = [
  :legs, :carrier, :stays, :ties, :brace, :piercing, :lug, :basket, :crossbar, :frame,
]

const over_backbone: List<Feature> = [:dropouts, :cables, :saddle, :lock]

// A picture needs something in these places to look like a bike.
const stand_ins: List<Choice> = [:diamond, :level_bar, :high_stays, :one_leg]

// A whole bike. Whatever isn't known is left off, or drawn as a guess.
pub fn whole_bike(known: [Choice], front_wheel: List<Shape> = shapes.wheel(505)) -> List<Layer> {
  [
    Layer { name: "back_wheel", tone: :faint, shapes: shapes.wheel(140) },
    Layer { name: "front_wheel", tone: :faint, shapes: front_wheel },
  ] + assemble(known, choice => if known.has(choice) { :solid } else { :guessed })
}

// One choice, lit up on a frame of the shape that's known so far.
pub fn close_up(subject: Choice, known: [Choice]) -> List<Layer> {
  var parts: List<Choice> = [subject]
  if premise(subject.feature) is some(needed) { parts.push(needed) }
  setting = known.filter(choice => choice.feature is :frame | :stays)

  var layers = assemble(filled_in(parts, setting), choice => {
    is_lit = choice == subject
      or premise(choice.feature) == subject
      or (subject.feature == :piercing and choice == :gusset)
    if is_lit { :lit } else { :solid }
  })

  if subject.feature is :carrier | :legs | :lock {
    layers.insert(0, Layer { name: "back_wheel", tone: :faint, shapes: shapes.wheel(140) })
  }

  layers
}

fn assemble(known: [Choice], tone_of: fn(Choice) -> Tone) -> List<Layer> {
  parts = filled_in(known, stand_ins)
  var backbone = shapes.backbone
  if not parts.any(part => part.feature == :dropouts) { backbone.push(shapes.plain_dropout) }

  var layers: List<Layer> = [Layer { name: "fittings", tone: :faint, shapes: shapes.fittings }]
  layers += layers_for(stacking, parts, tone_of)
  layers.push(Layer { name: "backbone", tone: :solid, shapes: backbone })
  layers + layers_for(over_backbone, parts, tone_of)
}

fn layers_for(features: [Feature], parts: [Choice], tone_of: fn(Choice) -> Tone) -> List<Layer> {
  features.filter_map(feature => {
    part = try parts.first_where(choice => choice.feature == feature)
    Layer { name: part.name, tone: tone_of(part), shapes: shapes_of(part) }
  })
}

// Adds each extra that has a place on the bike, if that place is empty.
fn filled_in(known: [Choice], extras: [Choice]) -> List<Choice> {
  var parts: List<Choice> = known
  for extra in extras {
    is_empty = not parts.any(part => part.feature == extra.feature)
    if is_empty and has_feature(parts, extra.feature) { parts.push(extra) }
  }

  parts
}
