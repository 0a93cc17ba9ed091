// What a backup's file holds. One from before there was a yard has only the fleet's fields.
import format { Flat }
import json { Json }
import ./book { Book }
import ./entries { Entry }
import ./fleet { Fleet }

pub data Backup { fleet: Flat<Fleet>, wrecks: List<Entry> = [], last_tag: Int = 0 }
pub Backup is Json { is_saved = true }

pub fn Backup.of(current: Book) -> Backup {
  wrecks = current.wrecks.map((number, entry) => {
    if current.bench.tag_number() != number { return copy entry }

    // The wreck on the bench goes as if it were shelved. A mistyped scrap stays in its field.
    var case = entry.case_today()
    _ = case.settle_draft()
    Entry.open(case)
  })

  Backup { fleet: Flat(current.fleet), wrecks, last_tag: current.last_tag }
}

pub fn Backup.to_book(self) -> Book { Book.of(@fleet.value, @wrecks, @last_tag) }
