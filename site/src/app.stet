// What My Delayed Trip Owes: an interview that turns a disrupted journey into claims.
import icons { Icon }
import widgets/dialog
import widgets/toasts
import widgets/tooltips
import ./steps
import ./views/charter_sheet { CharterSheet }
import ./views/interview { Interview }

view Page() {
  var is_reading_charter = false

  <header class="masthead" id="top">
    <span class="wordmark"><Icon name={icons.plane_landing}/>"What My Delayed Trip Owes"</span>
    <button class="ghost" on.click={@is_reading_charter = true}>
      <Icon name={icons.scroll_text}/>"The charter"
    </button>
  </header>
  <Interview step={steps.current else :booked}/>
  if @is_reading_charter { <CharterSheet on.close={@is_reading_charter = false}/> }
  <dialog.ConfirmDialog/>
  <toasts.ToastList/>
  <tooltips.Tooltips/>
}
