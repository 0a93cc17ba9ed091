// Wrecks to practice on. Each is a missing bike, as it might come out of the canal.
import json { Json }
import random { Rng }
import ./answers { Answer, Answers }
import ./evidence { Evidence }
import ./features { Choice, Feature }
import ./fleet { Bike, Fleet, has_feature }
import ./reasons { Clue, readings }
import ./scraps { Mark, Scrap, number_size }

pub data PracticeWreck {
  bike: Bike,
  // What can be seen, which leaves out whatever is under mud or has been stolen.
  visible: List<Choice>,
  muddy: List<Feature>,
  stamp: Scrap,
  paint_hue: Int,
}

pub PracticeWreck is Json

// These are small enough for a clod of mud to hide.
const hideable: List<Feature> = [:brace, :lug, :dropouts, :cables]

// Returns none if no bike is missing.
pub fn dredge(fleet: Fleet, seed: Int) -> PracticeWreck? {
  var rng = random.new(seed)
  bike = try rng.choice(fleet.missing())
  muddy = rng.sample(hideable, 2)
  bare = fleet.parts_of(bike).filter(part => not muddy.has(part.feature))
  visible = bare
    .filter(part => has_feature(bare, part.feature))
    .filter_map(part => after_thieves(part, edit rng))
  stamp = corroded(fleet, bike, visible, edit rng)
  PracticeWreck { bike, visible, muddy, stamp, paint_hue: rng.between(180, 360) }
}

fn after_thieves(part: Choice, edit rng: Rng) -> Choice? {
  if part.feature.is_welded { return part }
  match rng.below(10) {
    0..=1 => none
    2..=5 => rng.choice(part.feature.choices())
    else => part
  }
}

// Leaves two digits legible, and then as many more characters as it takes to settle the matter.
fn corroded(fleet: Fleet, bike: Bike, visible: [Choice], edit rng: Rng) -> Scrap {
  answers = Answers.of(visible.map(part => Answer.seen(part)))
  var digits: List<Int> = [2, 3, 4, 5, 6]
  rng.shuffle(edit digits)

  var stamp = Scrap { marks: List.filled(number_size, Mark.unreadable), alignment: :anywhere }
  for i, position in digits + [1, 0] {
    stamp.marks[position] = :one_of(bike.number()[position..position + 1])
    evidence = Evidence { answers: copy answers, scraps: [copy stamp] }
    if i >= 1 and evidence.fitting(fleet).size == 1 { break }
  }

  stamp
}

// The firm evidence that the clerk couldn't have got from this wreck.
pub fn PracticeWreck.misread(self, evidence: Evidence) -> List<Clue> {
  readings(evidence).filter(clue => match clue {
    :tagged_on(_) => false
    :weld(choice) => not @visible.has(choice)
    :scrap(scrap) => scrap.find_in(@bike.number()) is none
  })
}
