// What My Delayed Trip Owes: an interview that turns a disrupted journey into claims.
import icons { Icon }
import widgets/dialog
import widgets/toasts
import widgets/tooltips
import ./steps
import ./views/charter_sheet { CharterSheet }
import ./views/interview { Interview }
import ./views/welcome { Welcome }

view Page() {
  var is_reading_charter = false

  <header class="masthead" id="top">
    <a class="wordmark" href="/"><Icon name={icons.plane_landing}/>"What My Delayed Trip Owes"</a>
    <button class="ghost" on.click={@is_reading_charter = true}>
      <Icon name={icons.scroll_text}/>"The charter"
    </button>
  </header>
  if steps.current is some(step) { <Interview step={step}/> } else { <Welcome/> }
  <footer class="small-print">
    "The charter here is a made-up sample, so this isn't legal advice. Your answers stay in this browser."
  </footer>
  if @is_reading_charter { <CharterSheet on.close={@is_reading_charter = false}/> }
  <dialog.ConfirmDialog/>
  <toasts.ToastList/>
  <tooltips.Tooltips/>
}
