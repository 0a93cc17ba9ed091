import json
import ./eelbrook { eelbrook }

test "every choice is used by some batch" {
  expect Choice.all.all(choice => eelbrook.batches.any(batch => batch.built.has(choice)))
}

test "the register refuses a repeat, and a bike with no batch" {
  var fleet = copy eelbrook
  bike = eelbrook.bikes[0]
  expect fleet.add_batch(eelbrook.batches[3]) fails Refusal.code_taken
  expect fleet.report(Bike { ..bike, serial: "00001" }) fails Refusal.plate_taken
  expect fleet.report(Bike { ..bike, plate: 7 }) fails Refusal.number_taken
  expect fleet.report(Bike { ..bike, plate: 7, batch: "ZZ" }) fails Refusal.no_such_batch
  expect fleet.delete_batch(eelbrook.batches[0]) fails Refusal.batch_in_use
}

test "a refit replaces a bolt-on, and never a weld" {
  parts = eelbrook.parts_of(Bike { ..eelbrook.bikes[0], refits: [:tray, :beam] })
  expect parts.has(:tray) and not parts.has(:wire_basket)
  expect parts.has(:diamond) and not parts.has(:beam)
}

test "a batch needs exactly the features that apply to it" {
  built = eelbrook.batches[0].built
  expect is_complete(built)
  expect not is_complete(built.filter(choice => choice != :level_bar))
  expect not is_complete(built + [each(Choice.one_tie, Choice.crate)])
}

test "a saved fleet reads back, unless it breaks the register's rules" {
  saved = json.encode(eelbrook)
  expect json.try_decode<Fleet>(saved) == eelbrook
  expect json.try_decode<Fleet>(saved.replace(`"code":"HB"`, `"code":"HA"`)) is none
  expect json.try_decode<Fleet>(saved.replace(`"batch":"HB"`, `"batch":"ZZ"`)) is none
  expect json.try_decode<Fleet>(saved.replace(`"level_bar",`, "")) is none
}
