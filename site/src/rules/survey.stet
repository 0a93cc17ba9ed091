// What today's records say of every wreck in the yard. The register is searched once for each,
// where Book.rivals would search it again for every one of its rivals.
import ./book { Book }
import ./evidence { Evidence }
import ./fleet { Fleet }

// All that a survey needs of a wreck's case.
pub data Subject { evidence: Evidence, is_open: Bool }

// The missing bikes that fit a wreck, and the other open wrecks that name its bike.
pub data Matches { plates: List<Int>, rivals: List<Int> }

// Each wreck is under its tag's number, here and in the survey.
pub fn subjects_of(current: Book) -> Map<Int, Subject> {
  claim every number: Int { result.has(number) == current.wrecks.has(number) }
  claim every number, entry in current.wrecks {
    identical(result[number].evidence, entry.evidence())
      and result[number].is_open == (entry.state == :open)
  }

  Map.of(current.wrecks.keys(), number => {
    entry = current.wrecks[number]
    (number, Subject { evidence: entry.evidence(), is_open: entry.state is :open })
  })
}

pub fn survey_yard(records: Fleet, subjects: Map<Int, Subject>) -> Map<Int, Matches> {
  // No wreck is left out, and each has the same bikes as its own finding.
  claim every number, subject in subjects {
    result.get(number) is some(found)
      and found.plates == subject.evidence.fitting(records).map(bike => Int(bike.plate))
  }

  claim every number, found in result {
    every other: Int {
      is_another_open = other != number and subjects.get(other) is some(rival) and rival.is_open
      found.rivals.has(other)
        == (is_another_open and found.plates.size == 1 and result[other].plates == found.plates)
    }
  }

  numbers = subjects.keys().sorted()
  fits = Map.of(numbers, number => {
    (number, subjects[number].evidence.fitting(records).map(bike => Int(bike.plate)))
  })

  naming = numbers.filter(number => subjects[number].is_open and fits[number].size == 1)
  Map.of(numbers, number => {
    plates = fits[number]
    rivals = naming.filter(other => other != number and fits.get(other) == plates)
    (number, Matches { plates, rivals })
  })
}
