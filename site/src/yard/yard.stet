// The list of tagged wrecks, and the findings that are kept.
import fields
import icons { Icon }
import locale
import router
import time { Date }
import extra/data_table { DataTable }
import widgets/dialog
import widgets/toasts
import ../bench/casework
import ../bench/closing
import ../bench/finding { ClosedFinding }
import ../depot
import ../rules/book { Book }
import ../rules/entries { Entry }
import ../rules/findings { KeptFinding, Mention, Plates }
import ../rules/survey { Matches, subjects_of, survey_yard }
import ../words { describe_plates, describe_rivals, headline, tag_name }
import ./rename_form { RenameForm }

// The search only reads these fields, so every cell but the buttons is drawn from them.
data Row {
  number: Int,
  tag: Text,
  tagged_on: Date,
  found_at: Text,
  state: Text,
  finding: Text,
  warning: Text?,
}

Row is fields.Fields

pub view Yard() {
  live opened = router.query("finding")?.to_int()

  if @opened is some(number)
      and depot.book.wrecks.get(number) is some(entry)
      and entry.kept_finding() is some(kept)
      and entry.case_as_closed() is some(case) {
    <div class="stack kept">
      <a class="screen-only" href="?screen=yard">
        <Icon name={icons.arrow_left}/>" Back to the Yard"
      </a>
      <div class="sheet"><ClosedFinding case={case} kept={kept}/></div>
    </div>
  } else {
    <Wrecks/>
  }
}

view Wrecks() {
  var is_renaming = false
  live current = casework.current_book()
  live places = @current.places()

  // With this as a step of its own, typing at the bench in another tab doesn't redo the survey.
  live subjects = subjects_of(@current)
  live surveyed = survey_yard(depot.fleet, @subjects)

  live columns = [
    data_table.column("tag", "Tag"),
    data_table.column("tagged_on", "Tagged on"),
    data_table.column("found_at", "Found at"),
    data_table.column("state", "State", filter: true),
    data_table.column("finding", "Finding", sortable: false, also_shows: ["warning"]),
    data_table.column("buttons", "Actions", has_data: false),
  ]
  live table = data_table.table(
    @current.wrecks.map((number, entry) => row_for(@current, entry, @surveyed[number])),
    row => row.tag,
    @columns,
    default_sort: "-tag",
  )

  <div class="stack">
    <header class="screen-head">
      <hgroup>
        <h2>"Yard"</h2>
        <p>"Every tagged wreck. An open one is judged against today's records."</p>
      </hgroup>
      <button class="outlined" disabled={@places.is_empty()} on.click={@is_renaming = true}>
        <Icon name={icons.pencil}/>"Rename a place"
      </button>
    </header>
    <div class="sheet" tabindex="-1">
      <DataTable table={@table} label="Tagged wrecks" empty="No wreck has been shelved or closed.">
        view cell(row, field) {
          entry = @current.wrecks.get(row.number) else return
          match field {
            "tagged_on" => "{locale.date(row.tagged_on)}"
            "found_at" => <div class="place">{row.found_at}</div>
            "state" => <span class="badge" class.success={entry.state is :closed(_)}>
              {row.state}
            </span>
            "finding" => <div class="summary">
              <p>{row.finding}</p>
              if row.warning is some(warning) { <p class="warning">{warning}</p> }
            </div>
            "buttons" => <Buttons current={@current} entry={entry}/>
            else => "{@table.cell_text(row, field)}"
          }
        }
      </DataTable>
    </div>
    if @is_renaming {
      <RenameForm in_use={@places} on.close={@is_renaming = false}/>
    }
  </div>
}

fn row_for(current: Book, entry: Entry, found: Matches) -> Row {
  tag = entry.tag()
  Row {
    number: tag.number,
    tag: tag_name(tag.number),
    tagged_on: tag.day,
    found_at: entry.place_today(),
    state: match entry.state {
      :open => if current.is_shelved(tag.number) { "Shelved" } else { "On the bench" }
      :closed(_) => "Closed"
      :history(_) => "History"
    },
    finding: match entry.state {
      :open => headline(found.plates)
      :closed(kept) | :history(kept) => describe_recovery(kept)
    },
    warning: match entry.state {
      :open if not found.rivals.is_empty() => describe_rivals(found.rivals)
      :closed(_) if not found.plates.is_empty() => describe_doubts(found.plates)
      else => none
    },
  }
}

fn describe_doubts(plates: [Int]) -> Text {
  doubts = Plates.of(plates, plate => Mention { plate })
  "Check again: {describe_plates(doubts)} would fit too."
}

fn describe_recovery(kept: KeptFinding) -> Text {
  "Bike {kept.named.bike.plate}, recovered on {locale.date(kept.day)}"
}

view Buttons(current: Book, entry: Entry) {
  live number = entry.tag().number

  <div class="row buttons">
    if entry.kept_finding() is not none {
      <a
        class="button small outlined"
        aria-label="Read the finding: {tag_name(@number)}"
        href="?screen=yard&finding={@number}"
      >
        "Read the finding"
      </a>
    }
    if entry.closed_on() is some(plate) {
      <button
        class="small ghost"
        aria-label="Reopen {tag_name(@number)}"
        on.click={reopen(entry, plate)}
      >
        "Reopen"
      </button>
    }
    if current.is_shelved(@number) {
      <button
        class="small outlined"
        aria-label="Put on the bench: {tag_name(@number)}"
        on.click={closing.put_on_bench(@number)}
      >
        "Put on the bench"
      </button>
      <button
        class="small ghost"
        aria-label="Discard {tag_name(@number)}"
        on.click={discard(entry)}
      >
        "Discard"
      </button>
    }
  </div>
}

action discard(entry: Entry) {
  skip if running

  name = tag_name(entry.tag().number)
  is_sure = await dialog.confirm(
    "Discard {name}?",
    detail: "Its case will go, and its tag won't be used again.",
    accept: "Discard it",
    is_destructive: true,
  )
  if not is_sure { return }
  depot.discard(entry) catch refusal { return toasts.show(refusal.message(), kind: :error) }
  toasts.show("{name} is discarded.", kind: :success)
}

action reopen(entry: Entry, plate: Int) {
  skip if running

  name = tag_name(entry.tag().number)
  is_sure = await dialog.confirm(
    "Reopen {name}?",
    detail: "Its kept finding will go, the wreck will be shelved, and bike {plate} will be missing again.",
    accept: "Reopen it",
    is_destructive: true,
  )
  if not is_sure { return }
  depot.reopen(entry) catch refusal { return toasts.show(refusal.message(), kind: :error) }
  toasts.show("{name} is shelved, and bike {plate} is missing again.", kind: :success)
}
