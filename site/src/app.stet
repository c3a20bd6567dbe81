// What My Delayed Trip Owes: an interview that turns a disrupted journey into claims.
import icons { Icon }
import widgets/dialog
import widgets/toasts
import widgets/tooltips
import ./steps
import ./views/interview { Interview }

view Page() {
  <header class="masthead" id="top">
    <span class="wordmark"><Icon name={icons.plane_landing}/>"What My Delayed Trip Owes"</span>
  </header>
  <Interview step={steps.current else :booked}/>
  <dialog.ConfirmDialog/>
  <toasts.ToastList/>
  <tooltips.Tooltips/>
}
