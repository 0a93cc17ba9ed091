// The places where the wrecks were found, and renaming one.
part of book

pub fn Book.places(self) -> List<Text> {
  claim every place: Text {
    result.has(place) == any _, entry in @wrecks { is_from(entry, place) }
  }

  spellings(@wrecks.map((_, entry) => entry.place_today().text()))
}

// Returns how many wrecks were found at that place.
pub fn Book.rename_place(edit self, place: Str, new_name: PlaceName) -> Int {
  claim succeeds == any _, entry in old @wrecks { is_from(entry, place) }
  claim if fails { identical(self, old self) }
  claim if succeeds {
    result == (old @wrecks).keys().count(number => is_from((old @wrecks)[number], place))
  }

  claim every number, entry in old @wrecks {
    @wrecks.get(number) is some(now)
      and now.place_today()
        == if is_from(entry, place) { unicode.trim(new_name) } else { entry.place_today() }
  }

  // Nothing else changes. The bench has the same wreck, and an untagged one is left alone.
  claim every number, entry in old @wrecks {
    @wrecks.get(number) is some(now)
      and now.state == entry.state
      and has_same_work(entry.case_today(), now.case_today())
  }

  claim every number, _ in @wrecks { (old @wrecks).has(number) }
  claim @fleet == old @fleet and @last_tag == old @last_tag
  claim (@bench.evidence, @bench.draft, @bench.examiner)
    == old (@bench.evidence, @bench.draft, @bench.examiner)
  claim if @bench.evidence.tag is none { identical(@bench, old @bench) }

  numbers = @wrecks.keys().filter(number => place_named(@wrecks[number].place_today()) == place)
  if numbers.is_empty() { fail Refusal.no_such_place }
  for at, number in numbers {
    invariant @wrecks.keys() == (old @wrecks).keys()
    invariant every other, entry in old @wrecks {
      @wrecks.get(other) is some(now)
        and identical(
          now,
          if numbers[..at].has(other) { entry.renamed(unicode.trim(new_name)) } else { entry },
        )
    }

    @wrecks[number] = @wrecks[number].renamed(unicode.trim(new_name))
  }

  // The bench's case gets a higher number, so that work which has the old name can't replace it.
  if @bench.tag_number() is some(number) and numbers.has(number) {
    spec before = (old @wrecks)[number]
    prove before.state == :open and before.case_today() == @bench and is_from(before, place)
    prove identical(@wrecks[number], before.renamed(unicode.trim(new_name)))
    @bench = @wrecks[number].case_today().following(@bench)
    @wrecks[number] = Entry.open(@bench)
    prove has_same_work(before.case_today(), @bench) and @bench.found_at == unicode.trim(new_name)
  }

  numbers.size
}
