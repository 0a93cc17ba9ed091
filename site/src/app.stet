import icons { Icon }
import widgets/dialog
import widgets/toasts
import widgets/tooltips
import ./bench/bench { Bench }

view Page() {
  <div>
    <header class="masthead screen-only">
      <Icon name={icons.bike}/>
      <hgroup>
        <h1>"Which bike was this?"</h1>
        <p>"The recovery key of Eelbrook City Bikes"</p>
      </hgroup>
    </header>
    <main><Bench/></main>
    <dialog.ConfirmDialog/>
    <toasts.ToastList/>
    <tooltips.Tooltips/>
  </div>
}
