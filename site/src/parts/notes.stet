// The dialog that Gossip, Seasons and How to play are each shown in.
import widgets/dialog

pub view Notes(title: Str, on.close, children: view()) {
  <dialog.Dialog class="notes" aria-label={title} on.close={on.close()}>
    <h2 tabindex="-1" autofocus>{title}</h2>
    children()
    <div class="buttons">
      <button class="primary" on.click={on.close()}>"Back to the reef"</button>
    </div>
  </dialog.Dialog>
}
