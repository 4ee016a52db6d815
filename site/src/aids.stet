// The buttons and keys for practice.
import icons { Icon }
import widgets/shortcuts { Command }
import ./game
import ./play { Aid }

pub view Aids() {
  <div class="aids">
    <AidButton aid={:take_back} label="Take back" shortcut="Z">
      <Icon name={icons.undo_2}/>
    </AidButton>
    <AidButton aid={:hint} label="Hint" shortcut="H"><Icon name={icons.lightbulb}/></AidButton>
    <TakeBackNews/>
  </div>
}

view AidButton(aid: Aid, label: Str, shortcut: Str, children: view()) {
  live is_on = game.can_ask_for(aid)

  <button aria-keyshortcuts={shortcut} disabled={not @is_on} on.click={game.ask_for(aid)}>
    <span aria-hidden="true">children()<kbd>{shortcut}</kbd></span>
    {label}
  </button>
}

// Anyone else sees the round go back.
view TakeBackNews() {
  <p id="taken-back" class="sr-only" role="status">
    if game.aid == :take_back and game.round.in_hand() is some(kind) {
      <span key={game.request_count}>
        "Taken back to before throw {game.round.throws.size + 1}, with the {kind.label} in hand."
      </span>
    }
  </p>
}

const commands = [
  Command { id: Aid.take_back, label: "Take back", keys: "z" },
  Command { id: Aid.take_back, label: "Take back", keys: "shift+z" },
  Command { id: Aid.hint, label: "Hint", keys: "h" },
  Command { id: Aid.hint, label: "Hint", keys: "shift+h" },
]

var listener = shortcuts.Listener()

// A key that's held down counts once.
pub fn key_down(event: KeyEvent) {
  if not event.repeat and @listener.press(event, commands) is some(aid) { game.ask_for(aid) }
}
