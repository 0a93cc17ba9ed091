// The invented fleet of Eelbrook City Bikes, which the page starts with.
import time { Date }
import ./features { Choice }
import ./fleet { Batch, Bike, Fleet }

pub const eelbrook = Fleet.of(batches, bikes) catch refusal { panic("{refusal.message()}") }

// The two Herons came off the same jig, so no weld tells them apart.
const batches: List<Batch> = [
  batch("HA", "Harrow Roadster", 2014, [
    :diamond, :level_bar, :high_stays, :no_brace, :pin_lug, :opens_back,
    :cable_loops, :rack, :one_leg, :sprung_saddle, :wire_basket, :coil_lock,
  ]),
  batch("HB", "Harrow Roadster II", 2015, [
    :diamond, :level_bar, :high_stays, :gusset, :unpierced, :pin_lug,
    :opens_back, :cable_loops, :rack, :one_leg, :sprung_saddle, :wire_basket, :ring_lock,
  ]),
  batch("HC", "Harrow Roadster III", 2016, [
    :diamond, :level_bar, :high_stays, :gusset, :unpierced, :pin_lug,
    :opens_back, :cable_loops, :rack, :two_legs, :sprung_saddle, :crate, :ring_lock,
  ]),
  batch("HD", "Harrow Porter", 2017, [
    :diamond, :double_bar, :high_stays, :gusset, :unpierced, :pin_lug,
    :opens_back, :cable_loops, :rack, :two_legs, :sprung_saddle, :tray, :ring_lock,
  ]),
  batch("VA", "Van Dael Swan", 2016, [
    :twin_loop, :one_tie, :high_stays, :no_brace, :pin_lug, :opens_back,
    :cable_conduit, :hoop, :sprung_saddle, :wire_basket, :ring_lock,
  ]),
  batch("VB", "Van Dael Swan II", 2017, [
    :twin_loop, :three_ties, :high_stays, :no_brace, :pin_lug, :opens_back,
    :cable_conduit, :hoop, :sprung_saddle, :crate, :ring_lock,
  ]),
  batch("VC", "Van Dael Heron", 2018, [
    :twin_loop, :three_ties, :bowed_stays, :strut, :wedge_lug, :opens_down,
    :cable_conduit, :hoop, :handle_saddle, :crate, :ring_lock,
  ]),
  batch("VD", "Van Dael Heron II", 2019, [
    :twin_loop, :three_ties, :bowed_stays, :strut, :wedge_lug, :opens_down,
    :cable_conduit, :hoop, :handle_saddle, :wire_basket, :coil_lock,
  ]),
  batch("VE", "Van Dael Pelican", 2021, [
    :twin_loop, :solid_web, :bowed_stays, :strut, :wedge_lug, :opens_down,
    :cable_conduit, :rack, :two_legs, :handle_saddle, :crate, :keypad_lock,
  ]),
  batch("KA", "Kestrel Sprint", 2019, [
    :diamond, :sloping_bar, :low_stays, :no_brace, :wedge_lug, :opens_down,
    :cable_loops, :no_carrier, :narrow_saddle, :tray, :coil_lock,
  ]),
  batch("KB", "Kestrel Sprint II", 2020, [
    :diamond, :sloping_bar, :low_stays, :gusset, :round_hole, :wedge_lug,
    :opens_down, :cable_ports, :no_carrier, :narrow_saddle, :tray, :coil_lock,
  ]),
  batch("KC", "Kestrel Courier", 2022, [
    :diamond, :sloping_bar, :low_stays, :gusset, :round_hole, :wedge_lug,
    :closed_hole, :cable_ports, :no_carrier, :narrow_saddle, :wire_basket, :keypad_lock,
  ]),
  batch("KD", "Kestrel Glide", 2024, [
    :twin_loop, :solid_web, :low_stays, :gusset, :long_slot, :eye_lug,
    :closed_hole, :cable_ports, :no_carrier, :narrow_saddle, :tray, :keypad_lock,
  ]),
  batch("TA", "Tollgate Metro", 2020, [
    :beam, :low_stays, :strut, :wedge_lug, :opens_down, :cable_conduit,
    :hoop, :handle_saddle, :tray, :ring_lock,
  ]),
  batch("TB", "Tollgate Metro II", 2022, [
    :beam, :bowed_stays, :gusset, :round_hole, :eye_lug, :opens_down,
    :cable_ports, :hoop, :handle_saddle, :tray, :keypad_lock,
  ]),
  batch("TC", "Tollgate Metro III", 2023, [
    :beam, :bowed_stays, :gusset, :long_slot, :eye_lug, :opens_down,
    :cable_ports, :hoop, :handle_saddle, :wire_basket, :keypad_lock,
  ]),
  batch("TD", "Tollgate Mule", 2025, [
    :beam, :bowed_stays, :gusset, :long_slot, :eye_lug, :closed_hole,
    :cable_ports, :rack, :one_leg, :handle_saddle, :crate, :keypad_lock,
  ]),
  batch("TE", "Tollgate Mule II", 2026, [
    :beam, :low_stays, :gusset, :long_slot, :eye_lug, :closed_hole,
    :cable_ports, :rack, :two_legs, :handle_saddle, :crate, :keypad_lock,
  ]),
]

const bikes: List<Bike> = [
  bike(1019, "HA", "52049", "2026-02-11", "Eel Market"),
  bike(1050, "HA", "52666", "2026-07-11", "Tannery Steps"),
  bike(1304, "HB", "38071", "2026-02-20", "Corn Exchange"),
  bike(1311, "HB", "38246", "2026-10-21", "University", refits: [:handle_saddle]),
  bike(1355, "HB", "38428", "2026-10-31", "Tannery Steps", refits: [:handle_saddle]),
  bike(1618, "HC", "28120", "2026-12-20", "Lock Nine", refits: [:coil_lock]),
  bike(1637, "HC", "28315", "2026-02-23", "Eel Market"),
  bike(1653, "HC", "28573", "2026-10-20", "Whistle Lane", refits: [:narrow_saddle]),
  bike(1669, "HC", "28584", "2026-10-04", "Lock Nine"),
  bike(1675, "VA", "64348", "2026-11-05", "Old Ropery"),
  bike(1679, "VA", "64358", "2026-02-09", "Lido"),
  bike(1710, "VA", "64711", "2026-09-04", "Eel Market"),
  bike(1938, "HD", "70184", "2026-05-09", "Lock Nine", refits: [:crate]),
  bike(1946, "HD", "70254", "2026-08-22", "Tannery Steps", refits: [:handle_saddle]),
  bike(1958, "HD", "70813", "2026-08-07", "Old Ropery", refits: [:wire_basket]),
  bike(2006, "VB", "18023", "2026-08-29", "Old Ropery", refits: [:coil_lock]),
  bike(2009, "VB", "18355", "2026-02-04", "Coal Wharf", refits: [:wire_basket]),
  bike(2019, "VB", "18684", "2026-05-11", "Gasworks Bridge", refits: [:wire_basket]),
  bike(2027, "VB", "18908", "2026-08-22", "Lido"),
  bike(2305, "VC", "28389", "2026-05-03", "Infirmary", refits: [:sprung_saddle]),
  bike(2315, "VC", "28699", "2026-12-08", "Lido", refits: [:wire_basket]),
  bike(2323, "VC", "28905", "2026-05-29", "University", refits: [:tray]),
  bike(2325, "VC", "28980", "2026-10-21", "Old Ropery", refits: [:sprung_saddle]),
  bike(2583, "VD", "82410", "2026-02-05", "Gasworks Bridge", refits: [:narrow_saddle]),
  bike(2620, "VD", "82493", "2026-03-02", "Corn Exchange", refits: [:sprung_saddle]),
  bike(2621, "VD", "82649", "2026-10-22", "University", refits: [:narrow_saddle]),
  bike(2642, "KA", "31540", "2026-07-09", "Tannery Steps", refits: [:ring_lock]),
  bike(2666, "KA", "31973", "2026-06-06", "Eel Market"),
  bike(2706, "KA", "31974", "2026-05-18", "Gasworks Bridge"),
  bike(2968, "KB", "56228", "2026-04-14", "North Station"),
  bike(3004, "KB", "56337", "2026-05-01", "Coal Wharf", refits: [:crate]),
  bike(3008, "KB", "56627", "2026-01-19", "Lido"),
  bike(3009, "KB", "56651", "2026-09-03", "Old Ropery", refits: [:keypad_lock]),
  bike(3013, "TA", "27485", "2026-12-07", "Gasworks Bridge"),
  bike(3028, "TA", "27610", "2026-10-12", "Corn Exchange"),
  bike(3029, "TA", "27626", "2026-01-12", "Coal Wharf"),
  bike(3069, "TA", "27846", "2026-12-03", "North Station", refits: [:coil_lock]),
  bike(3179, "VE", "14258", "2026-11-09", "Old Ropery", refits: [:sprung_saddle]),
  bike(3189, "VE", "14355", "2026-08-31", "Lido"),
  bike(3196, "VE", "14649", "2026-02-17", "Coal Wharf", refits: [:coil_lock]),
  bike(3218, "VE", "14978", "2026-05-20", "Coal Wharf"),
  bike(3550, "KC", "55104", "2026-04-15", "Old Ropery", refits: [:crate]),
  bike(3568, "KC", "55232", "2026-12-05", "Whistle Lane", refits: [:ring_lock]),
  bike(3586, "KC", "55481", "2026-03-07", "Coal Wharf"),
  bike(3613, "TB", "35246", "2026-06-20", "Corn Exchange", refits: [:wire_basket]),
  bike(3637, "TB", "35513", "2026-07-05", "Whistle Lane"),
  bike(3642, "TB", "35600", "2026-10-30", "Tannery Steps"),
  bike(3647, "TB", "35782", "2026-08-08", "Tannery Steps"),
  bike(3929, "TC", "27019", "2026-04-08", "Gasworks Bridge"),
  bike(3975, "TC", "27450", "2026-04-03", "Tannery Steps", refits: [:ring_lock]),
  bike(3977, "TC", "27795", "2026-02-05", "Eel Market", refits: [:coil_lock]),
  bike(3978, "TC", "27893", "2026-10-18", "Corn Exchange", refits: [:narrow_saddle]),
  bike(4162, "KD", "36340", "2026-02-18", "Coal Wharf"),
  bike(4195, "KD", "36651", "2026-07-26", "Coal Wharf"),
  bike(4201, "KD", "36808", "2026-02-17", "Gasworks Bridge"),
  bike(4513, "TD", "23778", "2026-02-06", "University"),
  bike(4567, "TD", "23915", "2026-09-20", "Infirmary"),
  bike(4574, "TD", "23934", "2026-05-26", "Tannery Steps"),
  bike(4841, "TE", "72535", "2026-09-28", "Infirmary"),
  bike(4874, "TE", "72715", "2026-11-15", "Old Ropery", refits: [:narrow_saddle]),
]

fn batch(code: Str, name: Str, year: Int, built: [Choice]) -> Batch {
  Batch { code, name, year, built }
}

fn bike(
  plate: Int,
  code: Str,
  serial: Str,
  day: Str,
  last_dock: Str,
  refits: [Choice] = [],
) -> Bike {
  lost_on = Date.parse(day) else panic("not a date")
  Bike { plate, batch: code, serial, lost_on, last_dock, refits }
}
