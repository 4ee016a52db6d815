// The rail holds the tickets that the fish in hand could land on. Under it is the meter that a hold
// fills, so that the height to throw is the one below the ticket.
import icons { Icon }
import ./fish { FishPicture }
import ./game
import ./market { top_height }
import ./round { Outcome }
import ./words

pub view Rail() {
  // Once the ice is empty there are no more throws, so the beat moves the tickets along.
  live throw_beat = max(game.round.throws.size, game.round.beat)

  <div class="rail">
    <ol class="tickets" aria-label="Tickets, soonest first">
      for beat in @throw_beat + 1..=@throw_beat + top_height {
        <Ticket beat={beat} height={beat - @throw_beat}/>
      }
    </ol>
    <div class="meter" aria-hidden="true">
      for height in 1..=top_height { <Notch height={height}/> }
    </div>
  </div>
}

fn is_available(height: Int) -> Bool { game.round.market.heights.any(it => it == height) }

view Ticket(beat: Int, height: Int) {
  live kind = game.round.market.ticket_on(beat)
  live outcome = game.round.outcome(beat)
  live is_hinted = game.hint is some(:throw(hinted)) and hinted == height

  <li
    class="ticket"
    class.aimed={game.aim is some(aim) and aim == height}
    class.hinted={@is_hinted}
    class.out-of-reach={not is_available(height)}
    style.translate="{(height - 1) * 100}%"
  >
    <div class="slip" class.blank={@kind is none}>
      if @kind is some(kind) {
        <small>{words.ticket_number(game.round.market, beat)}</small>
        <FishPicture kind={kind}/>
        <b>{kind.label}</b>
      } else {
        <span class="sr-only">"Nobody"</span>
      }
    </div>
    <Stamp outcome={@outcome}/>
    if @is_hinted {
      <span class="stamp hint"><Icon name={icons.lightbulb}/><span>"Here"</span></span>
    }
  </li>
}

// What's already in the air for a beat.
view Stamp(outcome: Outcome) {
  match outcome {
    :sale(_) => <span class="stamp good"><Icon name={icons.check}/><span>"Coming"</span></span>
    :wrong_fish(_) => <span class="stamp"><Icon name={icons.x}/><span>"Wrong"</span></span>
    :unwanted(_) => <span class="stamp"><Icon name={icons.x}/><span>"Stray"</span></span>
    :drop => <span class="stamp"><Icon name={icons.zap}/><span>"Clash"</span></span>
    :empty_handed | :quiet => {}
  }
}

view Notch(height: Int) {
  live aim: Int = game.aim else 0
  live fill = if height == @aim {
    game.play.aim_progress()
  } else if height < @aim {
    1.0
  } else {
    0.0
  }

  if is_available(height) {
    <div class="notch" class.aimed={height == @aim}>
      <div class="fill" style.width="{(@fill * 100.0).round()}%"></div>
      <span>{height}</span>
    </div>
  } else {
    <div class="notch missing"></div>
  }
}
