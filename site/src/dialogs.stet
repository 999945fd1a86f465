// Dialogs that ask the secretary something. Each is open for as long as it's drawn, so it stays up
// when the data changes, and the server can say why an old answer is refused. `dialog.confirm`
// would vanish.
import widgets/dialog

// A yes-or-no question. `accept` is the label for yes, and the children say what will follow.
pub view AskToConfirm(
  question: Text,
  accept: Text,
  is_destructive: Bool = false,
  children: view(),
  on.accept,
  on.cancel,
) {
  <dialog.AlertDialog
    aria-labelledby="asked-title"
    aria-describedby="asked-detail"
    on.close={on.cancel()}
  >
    <Title question={question}/>
    <p id="asked-detail">children()</p>
    <div class="confirm-buttons">
      <button on.click={on.cancel()}>"Cancel"</button>
      <button class={if is_destructive { "danger" } else { "primary" }} on.click={on.accept()}>
        {accept}
      </button>
    </div>
  </dialog.AlertDialog>
}

// A question whose children are its answers.
pub view AskToChoose(question: Text, children: view(), on.cancel) {
  <dialog.Dialog aria-labelledby="asked-title" on.close={on.cancel()}>
    <Title question={question}/>
    children()
  </dialog.Dialog>
}

// With the focus here, a small screen opens at the question and not at the buttons.
view Title(question: Text) {
  <h2 id="asked-title" tabindex="-1" autofocus>{question}</h2>
}
