// What the page's dialogs, and the forms in them, have in common.
import widgets/dialog

// A dialog with a heading and a Close button. Any `note` follows the heading, in small type.
pub view TitledDialog(heading: Str, note: Str? = none, on.close, children: view(), ...dialog) {
  <dialog.Dialog class="titled" on.close={on.close()} ...>
    <header class="row">
      <h2>
        if note is some(words) { "{heading} " <small>{words}</small> } else { {heading} }
      </h2>
      <button class="ghost end" on.click={on.close()}>"Close"</button>
    </header>
    children()
  </dialog.Dialog>
}

// The foot of a form, with its button and any reason why that was refused. Its children are shown
// beside the reason.
pub view FormFooter(label: Str, refusal: Text?, children: view(), ...button) {
  <footer>
    if refusal is some(reason) {
      <div class="refusal"><p role="alert">{reason}</p>children()</div>
    }
    <button class="primary" ...>{label}</button>
  </footer>
}
