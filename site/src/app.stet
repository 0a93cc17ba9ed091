import icons { Icon }
import router
import site
import widgets/dialog
import widgets/toasts
import widgets/tooltips
import ./bench/bench { Bench }
import ./bench/keys
import ./depot
import ./records/batches { Batches }
import ./records/register { Register }

// The screen is in the query and not the path, so the page works from any folder of any file host.
const config = site.Config { base: "./" }

table Screen | title: Str {
  identify   | "Identify"
  register   | "Missing bikes"
  batches    | "Batches"
}

live screen = Screen.from_name(router.query("screen") else "") else :identify

view Page() {
  <div on.keydown={if @screen == :identify { keys.press(event) }}>
    <header class="masthead screen-only">
      <Icon name={icons.bike}/>
      <hgroup>
        <h1>"Which bike was this?"</h1>
        <p>"The recovery key of Eelbrook City Bikes"</p>
      </hgroup>
      <nav>
        for other in Screen.all {
          <a href="?screen={other.name}" aria-current={if other == @screen { "page" }}>
            {other.title}
          </a>
        }
      </nav>
    </header>
    <main>
      if depot.is_unreadable {
        <p class="alert danger">
          "The saved records couldn't be read, so this is the sample fleet. You can restore a backup under Missing bikes."
        </p>
      }
      match @screen {
        :identify => <Bench/>
        :register => <Register/>
        :batches => <Batches/>
      }
    </main>
    <dialog.ConfirmDialog/>
    <toasts.ToastList/>
    <tooltips.Tooltips/>
  </div>
}
