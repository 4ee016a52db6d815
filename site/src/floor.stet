// Every fish that isn't sold ends up on the floor, where the cat is waiting.
import ./fish { Fish }
import ./flight { catch_x, hand_y }
import ./game

const floor_y = 384.0

pub view Floor() {
  live wasted = game.round.wasted()

  for fish in @wasted {
    kind = game.round.market.ice.get(fish) else continue
    x = 600.0 + F64(fish * 67 % 190)
    y = floor_y - F64(fish * 5 % 12)
    <g transform="translate({x} {y})">
      <g class="fallen" style.--from="{catch_x - x}px {hand_y - y}px">
        <g transform="rotate({fish * 13 % 20 - 10}) scale(-0.7 0.7)"><Fish kind={kind}/></g>
      </g>
    </g>
  }
  <Cat meals={@wasted.size}/>
}

// It sleeps until a fish falls, and then gets wider with each one.
view Cat(meals: Int) {
  <g class="cat" transform="translate(522 394)">
    <path class="tail" d="M-14-6q-34 4-28-26"/>
    <ellipse class="fur" cy="-19" rx={17 + min(meals, 14)} ry="20"/>
    <ellipse class="bib" cx="6" cy="-17" rx="8" ry="12"/>
    <path class="fur" d="M-8-48l-1-17 12 8h7l11-8v17a14 12 0 1 1-29 0z"/>
    if meals == 0 {
      <path class="asleep" d="M-1-46q3 3 6 0M11-46q3 3 6 0"/>
    } else {
      <path class="awake" d="M2-46h0M14-46h0"/>
    }
    <path class="nose" d="M6-42h5l-2.5 3z"/>
  </g>
}
