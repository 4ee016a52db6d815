import widgets/dialog
import ./fish { FishPicture }
import ./salmon { Salmon }

pub view Help(on.close) {
  // These keys do what they would on Got it.
  fn close_by_key(event: KeyEvent) {
    if event.key != " " and event.key != "Enter" { return }
    event.prevent_default()
    if not event.repeat { on.close() }
  }

  <dialog.Dialog class="help" aria-labelledby="help-title" on.close={on.close()}>
    // A dialog scrolls to what has the focus, which would otherwise be the button at its end.
    <h2 id="help-title" tabindex="-1" autofocus on.keydown={close_by_key(event)}>"How to play"</h2>
    <ul class="kinds">
      for kind in Salmon.all { <li><FishPicture kind={kind}/>{kind.label}</li> }
    </ul>
    <ol>
      <li>
        <b>"Hold, then let go. "</b>
        "Use the big button or Space. The longer you hold, the higher the fish goes, and a throw of 4 comes down 4 beats later."
      </li>
      <li>
        <b>"Land it on its ticket. "</b>
        "One customer steps up on each beat. They buy the fish if it's the kind on their ticket, and otherwise they leave."
      </li>
      <li>
        <b>"One at a time. "</b>
        "If two fish come down on the same beat, the wrapper drops both, and the cat gets them."
      </li>
      <li>
        <b>"Look ahead. "</b>
        "Some markets have heights missing, but every one can be sold out. The chart shows all the tickets and all the ice."
      </li>
      <li>
        <b>"Practice. "</b>
        "Take back (Z) undoes a throw. Hint (H) names a ticket, or the throw that lost the market, and Go back there returns to it. Any of them makes the round practice, which sets no record."
      </li>
      <li>
        <b>"Backwards "</b>
        "reverses the ice and the tickets, and keeps its own best streak. It's off if there'd be no way to sell out."
      </li>
    </ol>
    <p>
      "In Rush hour the beat doesn't wait, and each fish leaves on it, ready or not. "
      "Escape gives up a hold, and pauses a rush until your next throw."
    </p>
    <button class="primary" on.click={on.close()}>"Got it"</button>
  </dialog.Dialog>
}
