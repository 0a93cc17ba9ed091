// The outline of every part. They all share one sheet, on which the bike faces right, with its back
// axle at (140, 280), its pedals at (290, 292) and its front axle at (505, 280).
import ../rules/features { Choice }

// Each text is an SVG path.
pub type Shape = tube(width: F64, path: Text) | plate(Text) | hole(Text) | line(Text)

fn tube(width: Int, path: Str) -> Shape { :tube(F64(width), path) }

pub fn circle(x: Int, y: Int, radius: Int) -> Text {
  arc = "a{radius} {radius} 0 1 0"
  "M{x - radius} {y} {arc} {2 * radius} 0 {arc} {-2 * radius} 0 Z "
}

pub fn wheel(x: Int) -> List<Shape> {
  spokes = List.filled_by(18, i => {
    angle = F64(i) * 0.349
    (across, down) = (angle.cos(), angle.sin())
    "M{x} 280 m{(6.0 * across).to_fixed(1)} {(6.0 * down).to_fixed(1)} "
      + "l{(90.0 * across).to_fixed(1)} {(90.0 * down).to_fixed(1)}"
  })

  [tube(7, circle(x, 280, 100)), :line(spokes.join(" "))]
}

// The fork, the handlebars, the seat post and the pedals, which the key never asks about.
pub const fittings: List<Shape> = [
  tube(8, "M457 165 L479 236 Q489 270 505 280"),
  tube(7, "M432 84 L421 48 Q418 34 404 36 L378 44"),
  tube(10, "M392 40 L372 46"),
  tube(7, "M239 98 L229 60"),
  tube(3, circle(290, 292, 24)),
  tube(6, "M290 292 L312 336 M300 338 H326"),
]

// The tubes that every frame has.
pub const backbone: List<Shape> = [
  tube(15, "M430 78 L459 171"),
  tube(12, "M238 94 L290 292"),
  tube(9, "M162 281 L290 292"),
  tube(12, circle(290, 292, 8)),
]

pub const plain_dropout =
  Shape.plate("M124 268 L146 256 L166 274 V288 L152 297 H132 Q124 297 124 289 Z")

pub fn shapes_of(choice: Choice) -> List<Shape> {
  match choice {
    :diamond => [tube(12, "M443 120 L290 292")]
    :twin_loop => [
      tube(9, "M443 120 L378 193 C350 225 345 286 290 286"),
      tube(9, "M433 88 L352 175 C324 205 320 246 277 242"),
    ]
    :beam => [tube(24, "M436 118 L372 190 C340 226 348 284 292 286")]

    :level_bar => [tube(10, "M241 103 H437")]
    :sloping_bar => [tube(10, "M256 162 L436 98")]
    :double_bar => [tube(10, "M241 103 H437 M249 134 H429")]

    :one_tie => [tube(6, "M378 193 L354 173")]
    :three_ties => [tube(6, "M412 155 L390 135 M378 193 L354 173 M346 248 L323 220")]
    :solid_web => [
      :plate("M418 148 L378 193 Q360 216 344 252 L321 223 Q336 194 352 175 L396 128 Z"),
    ]

    :high_stays => [tube(7, "M149 265 L241 107")]
    :low_stays => [tube(7, "M151 267 L262 186")]
    :bowed_stays => [tube(7, "M148 264 Q146 146 247 130")]

    :no_brace => []
    :gusset => [:plate("M443 120 L459 170 L383 187 Z")]
    :strut => [tube(6, "M457 166 L391 178")]

    :unpierced => []
    :round_hole => [:hole(circle(434, 159, 8))]
    :long_slot => [:hole("M441 158 a4 4 0 0 1 2 7.7 L418 173 a4 4 0 0 1 -2 -7.7 Z")]

    :pin_lug => [tube(6, "M452 146 L484 136"), tube(8, circle(487, 135, 4))]
    :wedge_lug => [:plate("M447 130 L497 133 L456 158 Z")]
    :eye_lug => [
      :plate("M448 135 L477 125 A12 12 0 0 1 485 148 L455 157 Z"),
      :hole(circle(480, 137, 6)),
    ]

    :opens_down => [
      :plate("M124 268 L146 256 L166 274 V288 L154 300 H145 V280 a5 5 0 0 0 -10 0 V300 H124 Z"),
    ]
    :opens_back => [
      :plate(
        "M112 266 H128 L146 256 L166 274 V288 L152 295 H112 V285 H140 a5 5 0 0 0 0 -10 H112 Z"
      ),
    ]
    :closed_hole => [plain_dropout, :hole(circle(140, 280, 6))]

    :cable_loops => [
      tube(
        2,
        "M183 279 v-5 a4 4 0 0 1 8 0 v6 M211 281 v-5 a4 4 0 0 1 8 0 v6 M239 284 v-5 a4 4 0 0 1 8 0 v6",
      ),
      :line("M168 273 L264 281"),
    ]
    :cable_ports => [
      :plate("M184 280 l12 1 a3.5 3.5 0 0 1 -.6 7 l-12 -1 a3.5 3.5 0 0 1 .6 -7 Z"),
      :plate("M236 284 l12 1 a3.5 3.5 0 0 1 -.6 7 l-12 -1 a3.5 3.5 0 0 1 .6 -7 Z"),
      :line("M168 270 Q182 272 192 284 M240 288 Q252 277 264 277"),
    ]
    :cable_conduit => [
      tube(5, "M184 275 L246 280.5"),
      :line("M168 273.5 L180 274.6 M250 281 L264 282"),
    ]

    :no_carrier => []
    :hoop => [tube(6, "M128 268 L44 218 C78 150 176 138 258 170")]
    :rack => [tube(7, "M58 148 Q58 160 70 160 H255")]

    :one_leg => [tube(5, "M132 265 L100 161")]
    :two_legs => [tube(5, "M130 266 L78 161 M134 264 L126 161")]

    :sprung_saddle => [
      :plate("M196 46 Q196 34 212 36 Q236 44 264 42 Q272 48 262 52 Q236 60 200 54 Z"),
      :line("M204 55 l9 3 l-12 3 l12 3 l-12 3 l12 3 l-7 3 L230 66 L256 54"),
    ]
    :handle_saddle => [
      tube(4, "M208 44 H190 a8 8 0 0 0 0 17 H212"),
      :plate("M204 42 Q206 33 220 35 Q240 42 262 42 Q274 50 262 56 L212 65 Q202 62 204 42 Z"),
    ]
    :narrow_saddle => [
      :plate("M202 42 Q232 48 272 45 Q276 50 268 52 L212 53 Q204 50 202 42 Z"),
      :line("M212 53 L222 61 H240 L260 52"),
    ]

    :wire_basket => [
      tube(3, "M436 92 H462 M456 50 H544 L534 106 H464 Z"),
      :line("M473 50 L478 106 M491 50 L492 106 M509 50 L506 106 M527 50 L520 106"),
      :line("M458 64 H541 M460 78 H539 M462 92 H536"),
    ]
    :crate => [
      tube(5, "M436 92 H462 M467 58 V104 M537 58 V104"),
      :plate("M458 54 h88 v13 h-88 Z M458 74 h88 v13 h-88 Z M458 94 h88 v13 h-88 Z"),
    ]
    :tray => [
      tube(5, "M436 92 H460 M454 58 L462 104 H536 Q546 104 547 90"),
      :line("M455 62 L530 102"),
    ]

    :ring_lock => [
      tube(8, "M206 217 A17 17 0 1 1 230 203"),
      :plate("M211 177 l16 6 l-4 11 l-16 -6 Z"),
      :line("M209 217 L229 206"),
    ]
    :coil_lock => [
      tube(2, circle(200, 196, 16) + circle(208, 198, 16) + circle(216, 200, 16)),
      :plate("M200 211 h22 v10 h-22 Z"),
    ]
    :keypad_lock => [
      :plate("M194 178 h32 q5 0 5 5 v30 q0 5 -5 5 h-32 q-5 0 -5 -5 v-30 q0 -5 5 -5 Z"),
      :line("M196 184 h28 v9 h-28 Z M198 201 h4 m6 0 h4 m6 0 h4 M198 210 h4 m6 0 h4 m6 0 h4"),
    ]
  }
}
