// Shows a claim's letter, to copy, download or print.
import browser
import icons { Icon }
import widgets/dialog
import widgets/toasts

action copy_letter(letter: Text) {
  skip if running

  if await Clipboard.write(letter) {
    toasts.show("The letter is copied.", kind: :success)
  } else {
    toasts.show("This browser wouldn't copy it. Try Download.", kind: :error)
  }
}

pub view LetterDialog(carrier: Text, letter: Text, on.close) {
  <dialog.Dialog class="letter-dialog" aria-label="Letter to {carrier}" on.close={on.close()}>
    <div class="row letter-tools">
      <button class="primary" on.click={copy_letter(letter)}>
        <Icon name={icons.clipboard}/>"Copy"
      </button>
      <button on.click={Files.download(File([letter], "Claim to {carrier}.txt"))}>
        "Download"
      </button>
      <button on.click={Window.print()}>"Print"</button>
      <button class="ghost icon end" aria-label="Close" on.click={on.close()}>
        <Icon name={icons.x}/>
      </button>
    </div>
    <div class="letter">{letter}</div>
  </dialog.Dialog>
}
