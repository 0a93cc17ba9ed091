import icons { Icon }
import router
import site
import widgets/dialog
import widgets/toasts
import widgets/tooltips
import ./bench/bench { Bench }
import ./bench/casework
import ./bench/frame_number
import ./bench/keys
import ./bench/question { Question }
import ./depot
import ./records/batches { Batches }
import ./records/register { Register }
import ./rules/book { Book }
import ./rules/cases { Case }
import ./rules/fleet { Fleet }
import ./saves
import ./yard/yard { Yard }

// The screen is in the query and not the path, so the page works from any folder of any file host.
const config = site.Config { base: "./" }

// These cover every handler on every screen. What each method keeps is claimed in rules/cases.stet.

// Only a question's buttons and keys give an answer.
claim never uses Case.give except [Question, keys.press]

// A scrap only goes by its own Remove button, or when the bench is cleared.
claim never uses Case.remove_scrap except [frame_number.ScrapRow]

// The bench is only cleared if the clerk agrees or has nothing to lose, or its case is in the yard.
claim before casework.start_over(_) { dialog.confirm returned true or Case.has_work returned false }
claim never uses Case.start_over except [casework.start_over, Book.file, depot.restore]

// It also takes a yes to act on a finding, discard or reopen a case, delete a record or restore a
// backup.
claim before depot.close(_, _, _) { dialog.confirm returned true }
claim before Book.discard(_, _) { dialog.confirm returned true }
claim before Fleet.undo_recovery(_, _) { dialog.confirm returned true }
claim before depot.delete_bike(_) { dialog.confirm returned true }
claim before Fleet.delete_batch(_, _) { dialog.confirm returned true }
claim before depot.restore(_, _) { dialog.confirm returned true }

// There's no other way to act on a finding.
claim never uses Fleet.recover except [depot.close]

// There's no other way to delete a bike, apart from a correction, which puts it back.
claim never uses Fleet.delete_bike except [depot.delete_bike, Fleet.correct_bike]

table Screen | title: Str {
  identify   | "Identify"
  yard       | "Yard"
  register   | "Missing bikes"
  batches    | "Batches"
}

live screen = Screen.from_name(router.query("screen") else "") else :identify

view Page() {
  <div on.keydown={if saves.is_ready and @screen == :identify { keys.press(event) }}>
    <header class="masthead screen-only">
      <Icon name={icons.bike}/>
      <hgroup>
        <h1>"Which bike was this?"</h1>
        <p>"The recovery key of Eelbrook City Bikes"</p>
      </hgroup>
      <nav>
        for other in Screen.all {
          <a href="?screen={other.name}" aria-current={if other == @screen { "page" }}>
            {other.title}
          </a>
        }
      </nav>
    </header>
    <main>
      if saves.is_ready {
        if depot.is_unreadable {
          <p class="alert danger">
            "The saved records couldn't be read, so this is the sample fleet, with an empty yard. Nothing can be changed until you restore a backup, under Missing bikes. To start again from the sample, back it up and restore that."
          </p>
        }
        match @screen {
          :identify => <Bench/>
          :yard => <Yard/>
          :register => <Register/>
          :batches => <Batches/>
        }
      } else {
        <p class="muted">"Opening the records…"</p>
      }
    </main>
    <dialog.ConfirmDialog/>
    <toasts.ToastList/>
    <tooltips.Tooltips/>
  </div>
}
