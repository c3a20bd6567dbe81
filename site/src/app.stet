// What My Delayed Trip Owes: an interview that turns a disrupted journey into claims.
import icons { Icon }
import widgets/dialog
import widgets/tooltips
import ./views/booked { BookedStep }

view Page() {
  <header class="masthead">
    <span class="wordmark"><Icon name={icons.plane_landing}/>"What My Delayed Trip Owes"</span>
  </header>
  <main class="interview"><div class="questions"><BookedStep/></div></main>
  <dialog.ConfirmDialog/>
  <tooltips.Tooltips/>
}
