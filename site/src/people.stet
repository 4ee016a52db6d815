// The fishmonger, the wrapper and the customers.
import ./fish { Fish }
import ./flight { catch_x, hand_y, throw_x }
import ./game
import ./salmon { Salmon }

type Mood = calm | glad | upset

// A head that's centered on the origin and looks to the left.
view Face(mood: Mood, children: view()) {
  <circle class="face" r="19"/>
  children()
  <path class="eyes" d="M-11-1h0M1-1h0"/>
  match mood {
    :calm => <path class="mouth" d="M-9 8q4 2.5 8 0"/>
    :glad => <path class="mouth open" d="M-11 6h12q-1 8-6 8t-6-8z"/>
    :upset => <path class="mouth" d="M-9 11q4-5 8 0M-15-6l6-3M5-6l-6-3"/>
  }
}

fn crew_mood() -> Mood {
  match game.round.outcome(game.round.beat) {
    :sale(_) => :glad
    :quiet => :calm
    else => :upset
  }
}

// A body behind the counter, with its neck at the origin.
view Overalls() {
  <path class="shirt" d="M-33 90V30Q-33 0 0 0T33 30V90Z"/>
  <path class="apron" d="M-22 90V26h3V3h6v23h26V3h6v23h3V90Z"/>
}

// He crouches further for a higher throw.
pub view Fishmonger() {
  live crouch = 3 * Int(game.aim else 1) - 3

  <g class="fishmonger" style.translate="0 {@crouch}px">
    <g transform="translate(410 238)"><Overalls/></g>
    <g transform="translate(412 222) scale(-1 1)">
      <Face mood={crew_mood()}>
        <path class="beard" d="M-19 2q2 26 17 26t21-28q-6 6-12 3t-14 0-12-1z"/>
        <path class="hat" d="M-19-9q1-20 19-20t19 20l10 11q-14-8-29-9t-27 2z"/>
      </Face>
    </g>
    // A new key for each throw plays the swing again.
    <g class="swing" key={game.round.throws.size}>
      <path class="arm" d="M422 258Q428 290 {throw_x - 8.0} {hand_y + 10.0}"/>
      <circle class="glove" cx={throw_x - 2.0} cy={hand_y + 10.0} r="9"/>
    </g>
    if game.round.in_hand() is some(kind) {
      <g class="picked-up" key={game.round.throws.size}>
        <g transform="translate({throw_x} {hand_y}) rotate(-16) scale(0.78)"><Fish kind={kind}/></g>
      </g>
    }
  </g>
}

pub view Wrapper() {
  <g class="wrapper">
    <g transform="translate(768 240)"><Overalls/></g>
    <g transform="translate(766 224)">
      <circle class="hair" cx="17" cy="-15" r="11"/>
      <Face mood={crew_mood()}>
        <path class="hair" d="M-19-5q2-18 20-17t19 25q-12-3-16-14-8 6-23 6z"/>
      </Face>
    </g>
    <g class="catch" key={game.round.beat}>
      <path class="arm" d="M756 260Q752 292 {catch_x + 10.0} {hand_y + 16.0}"/>
      <circle class="glove" cx={catch_x + 4.0} cy={hand_y + 17.0} r="9"/>
      <path class="paper" d="M{catch_x - 36.0} {hand_y - 2.0}q34 20 66-12l4 20q-34 22-64 8z"/>
    </g>
  </g>
}

const customers_shown = 7
const counter_x = 862.0
const queue_spacing = 64.0

pub view Queue() {
  for beat in reverse game.round.beat..game.round.beat + customers_shown {
    kind = game.round.market.ticket_on(beat) else continue
    <Customer beat={beat} wants={kind}/>
  }
}

// Each walks up to the counter in time for their beat, and fades away during the next.
view Customer(beat: Int, wants: Salmon) {
  live beats_away = F64(beat) - game.play.time()
  live x = counter_x + queue_spacing * max(@beats_away, @beats_away / 3.0)
  live is_served = game.round.outcome(beat) is :sale(_)
  live mood = if beat > game.round.beat { Mood.calm } else if @is_served { :glad } else { :upset }

  <g
    class="customer coat-{beat % 5} complexion-{beat % 3}"
    transform="translate({@x.to_fixed(1)} {274 + beat * 7 % 12})"
    opacity={(1.0 + 2.0 * @beats_away).clamp(0.0, 1.0)}
  >
    <path class="legs" d="M-9 80v26h-6M9 80v26h-6"/>
    <path class="coat" d="M-24 88V40q0-24 24-24t24 24v48z"/>
    <Face mood={@mood}><Headwear style={beat % 4}/></Face>
    if @mood == :glad {
      <Parcel kind={wants}/>
    } else {
      <g class="slip" transform="translate(-4 50) rotate(-8)">
        <rect x="-23" y="-14" width="46" height="28" rx="2"/>
        <g transform="translate(1 1) scale(0.38)"><Fish kind={wants}/></g>
      </g>
    }
  </g>
}

view Headwear(style: Int) {
  match style {
    0 => <path class="knit" d="M-20-7q0-19 16-20a5 5 0 1 1 8 0q16 1 16 20z"/>
    1 => <path class="hair" d="M-19-5q1-17 19-17t21 20v22q-14 2-13-14t-4-16q-8 6-23 5z"/>
    2 => <path class="knit" d="M-29-7l10-4q3-13 19-13t20 17z"/>
    else => <path
      class="hair"
      d="M-18-7a8 8 0 0 1 6-13a9 9 0 0 1 16-3a9 9 0 0 1 14 10a8 8 0 0 1 0 16q-8-4-9-12z"
    />
  }
}

view Parcel(kind: Salmon) {
  <g class="parcel">
    <g transform="translate(-6 48) rotate(28) scale(-0.72 0.72)">
      <Fish kind={kind}/>
      <path class="paper" d="M-30-14L22-27V22L-30 19Z"/>
      <path class="twine" d="M-4-20V20M-30 2H22"/>
    </g>
  </g>
}
