// The features that the key asks about, and the choices for each.
import json { Json }

pub table Feature | is_welded: Bool | title: Str     | question: Str {
  frame           | true            | "Frame"        | "What shape is the frame?"
  crossbar        | true            | "Crossbar"     | "How does the crossbar run?"
  ties            | true            | "Loop ties"    | "What joins the two loop tubes?"
  stays           | true            | "Seat stays"   | "How do the seat stays reach the seat tube?"
  brace           | true            | "Head brace"   | "What braces the head tube?"
  piercing        | true            | "Gusset"       | "Is anything cut out of the gusset?"
  lug             | true            | "Docking lug"  | "What shape is the docking lug?"
  dropouts        | true            | "Dropouts"     | "Which way does the rear axle slot open?"
  cables          | true            | "Cable guides" | "How is the cable led along the chainstay?"
  carrier         | true            | "Carrier"      | "What is welded over the back wheel?"
  legs            | true            | "Rack legs"    | "How many legs hold up the rack?"
  saddle          | false           | "Saddle"       | "Which saddle is on it?"
  basket          | false           | "Basket"       | "Which basket is on it?"
  lock            | false           | "Lock"         | "Which lock is on it?"
}

pub table Choice | feature: Feature | label: Str {
  diamond        | :frame           | "Diamond"
  twin_loop      | :frame           | "Twin loop"
  beam           | :frame           | "Single beam"
  level_bar      | :crossbar        | "Level bar"
  sloping_bar    | :crossbar        | "Sloping bar"
  double_bar     | :crossbar        | "Double bar"
  one_tie        | :ties            | "One tie"
  three_ties     | :ties            | "Three ties"
  solid_web      | :ties            | "Solid web"
  high_stays     | :stays           | "High and straight"
  low_stays      | :stays           | "Dropped"
  bowed_stays    | :stays           | "Bowed"
  no_brace       | :brace           | "No brace"
  gusset         | :brace           | "Gusset plate"
  strut          | :brace           | "Short strut"
  unpierced      | :piercing        | "Left plain"
  round_hole     | :piercing        | "Round hole"
  long_slot      | :piercing        | "Long slot"
  pin_lug        | :lug             | "Ball pin"
  wedge_lug      | :lug             | "Wedge"
  eye_lug        | :lug             | "Eye"
  opens_down     | :dropouts        | "Opens down"
  opens_back     | :dropouts        | "Opens back"
  closed_hole    | :dropouts        | "Closed hole"
  cable_loops    | :cables          | "Three loops"
  cable_ports    | :cables          | "Inside the tube"
  cable_conduit  | :cables          | "Long conduit"
  no_carrier     | :carrier         | "No carrier"
  hoop           | :carrier         | "Guard hoop"
  rack           | :carrier         | "Flat rack"
  one_leg        | :legs            | "One leg a side"
  two_legs       | :legs            | "Two legs a side"
  sprung_saddle  | :saddle          | "Sprung saddle"
  handle_saddle  | :saddle          | "Grab-handle saddle"
  narrow_saddle  | :saddle          | "Narrow saddle"
  wire_basket    | :basket          | "Wire basket"
  crate          | :basket          | "Slatted crate"
  tray           | :basket          | "Open tray"
  ring_lock      | :lock            | "Ring lock"
  coil_lock      | :lock            | "Coiled cable"
  keypad_lock    | :lock            | "Keypad box"
}

pub Feature is Json
pub Choice is Json

// The other claims speak of bolt-ons, and these are the ones that the brief means.
claim every feature: Feature {
  feature.is_welded == (feature is not :saddle | :basket | :lock)
}

// A follow-up question only makes sense after one choice: a frame with no rack has no rack legs.
pub table premise(feature: Feature) -> Choice? {
  :crossbar => Choice.diamond
  :ties     => Choice.twin_loop
  :piercing => Choice.gusset
  :legs     => Choice.rack
  else      => none
}

// A premise is always a weld, or a bolt-on could switch firm evidence on and off. It's never a
// follow-up itself, so looking one step back is enough.
claim every feature: Feature {
  if premise(feature) is some(choice) {
    choice.feature.is_welded and premise(choice.feature) is none
  }
}

pub fn Feature.choices(self) -> List<Choice> {
  claim every choice: Choice { result.has(choice) == (choice.feature == self) }

  Choice.all.filter(choice => choice.feature == self)
}

pub table where_to_look(feature: Feature) -> Str {
  :frame    => "Stand back, and look at the tubes between the saddle and the handlebars."
  :crossbar => "Stand the frame as if it had wheels, and sight along the top."
  :ties     => "Scrape out the gap between the two curved tubes."
  :stays    => "Follow the thin tubes up from the back axle."
  :brace    => "Feel underneath, in the corner behind the front fork."
  :piercing => "Filler and paint can hide a hole, so tap the middle of the plate."
  :lug      => "It sticks out from the head tube, and locks the bike into its dock."
  :dropouts => "Look at the flat plates that hold the back wheel."
  :cables   => "The cable may be gone, but its guides stay, between the pedals and the back axle."
  :carrier  => "Count only what's welded to the frame. Ignore anything held by bolts."
  :legs     => "Count on one side. A stump counts as a leg."
  :saddle   => "Look under the back of it."
  :basket   => "Go by what's there now, even if it looks newer than the bike."
  :lock     => "Look behind the seat tube, above the back wheel."
}

expect Feature.all.all(feature => feature.choices().size >= 2)
