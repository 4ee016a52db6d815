// The picture of the market, from back to front.
import ./backdrop { Counter, Harbor, IceBed }
import ./fish { Fish }
import ./flight
import ./floor { Floor }
import ./game
import ./people { Fishmonger, Queue, Wrapper }
import ./salmon { Salmon }
import ./words

pub view Scene() {
  <svg
    class="scene"
    viewBox="0 0 1200 400"
    preserveAspectRatio="xMidYMid slice"
    role="img"
    aria-label="The market, with {game.round.airborne().size} salmon in the air"
  >
    <Harbor sky={game.stall.sky}/>
    <HeightMarks/>
    <IceBed/>
    <FishOnIce/>
    <Fishmonger/>
    <Wrapper/>
    <Counter/>
    <Queue/>
    <Floor/>
    if game.aim is some(height) { <Aim height={height}/> }
    for fish in game.round.airborne() {
      kind = game.round.market.ice.get(fish) else continue
      height = game.round.throws.get(fish) else continue
      <FlyingFish kind={kind} thrown_on={fish} height={height}/>
    }
    <Shout/>
  </svg>
}

view HeightMarks() {
  for height in game.round.market.heights {
    <g
      class="mark"
      class.aimed={game.aim == height}
      transform="translate(0 {flight.peak_y(height)})"
    >
      <path d="M508 0h164"/>
      <text x="494" y="5">{height}</text>
    </g>
  }
}

const fish_shown_on_ice = 7

view FishOnIce() {
  live ice = game.round.market.ice
  live next = game.round.throws.size + 1

  for fish in @next..min(@next + fish_shown_on_ice, @ice.size) {
    kind = @ice.get(fish) else continue
    <g class="on-ice" style.translate="{326 - 52 * (fish - @next)}px 288px">
      <g transform="rotate(-38) scale(0.72)"><Fish kind={kind}/></g>
    </g>
  }
}

// The arc that the fish in hand would take, with a dot for each beat of its flight.
view Aim(height: Int) {
  <g class="aim">
    <path d={flight.path(height)}/>
    for beat in 1..=height {
      <circle r="5" transform={flight.pose(height, F64(beat)).position()}/>
    }
  </g>
}

view FlyingFish(kind: Salmon, thrown_on: Int, height: Int) {
  live pose = flight.pose(height, game.play.time() - F64(thrown_on))

  <path class="trail {kind.name}" d={flight.path(height)}/>
  <g class="flying" transform={@pose.position()}>
    <g transform="rotate({@pose.degrees.to_fixed(1)}) scale(0.78)">
      <g class="wriggle"><Fish kind={kind}/></g>
    </g>
    <g class="countdown" transform="translate(0 24)">
      <circle r="10"/>
      <text y="4.5">{thrown_on + height - game.round.beat}</text>
    </g>
  </g>
}

// What the wrapper calls out about the latest beat.
view Shout() {
  if words.shout(game.round) is some(call) {
    <g transform="translate(806 168)">
      <g
        class="shout"
        class.good={game.round.outcome(game.round.beat) is :sale(_)}
        key={game.round.beat}
      >
        <path d="M-46-17h92a17 17 0 0 1 0 34h-56l-14 12v-12h-22a17 17 0 0 1 0-34z"/>
        <text y="6">{call}</text>
      </g>
    </g>
  }
}
