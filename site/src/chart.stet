// The chart of crossing arcs, which is how jugglers write a pattern down. Beats run from left to
// right, and each throw is an arc from the beat that it left on to the beat that it lands on.
import ./market { Market }
import ./round { Round }

// The drawing is stretched to fill its box, so these units only set its proportions.
const beat_width = 10
const floor_y = 100
const tallest_arc = 96

// There's a column for every beat on which a fish could land.
fn columns(market: Market) -> Int { market.ice.size + market.highest() }

fn arc_path(market: Market, beat: Int, height: Int) -> Text {
  from = beat * beat_width + beat_width / 2
  span = height * beat_width
  rise = tallest_arc * height / market.highest()
  "M{from} {floor_y}q{span / 2} {-2 * rise} {span} 0"
}

type Fate = aloft | in_streak | sold | wasted

fn fate_of(round: Round, landing: Int) -> Fate {
  if landing > round.beat { return :aloft }
  if round.best_streak().has(landing - round.market.opening) { return :in_streak }
  if round.outcome(landing) is :sale(_) { :sold } else { :wasted }
}

// The arcs alone. `children` are drawn over them.
pub view Arcs(round: Round, children: view() = view() {}) {
  live market = round.market
  live streak = round.best_streak()

  <svg
    class="arcs"
    viewBox="0 0 {columns(@market) * beat_width} {floor_y}"
    preserveAspectRatio="none"
    role="img"
    aria-label={describe(round)}
  >
    <rect
      class="streak"
      x={(@market.opening + @streak.first) * beat_width}
      width={@streak.length * beat_width}
      height={floor_y}
    />
    for fish, height in round.throws key fish {
      kind = @market.ice.get(fish) else continue
      <path
        class="arc {kind.name} {fate_of(round, fish + height).name}"
        d={arc_path(@market, fish, height)}
      />
    }
    children()
  </svg>
}

fn describe(round: Round) -> Text {
  if round.throws.is_empty() { return "No throws yet" }
  heights = round.throws.map(height => "{height}").join(" ")
  "Throws of {heights}, with a streak of {round.best_streak().length}"
}

// These three go inside a chart of the round that's being played.
pub view AimedArc(round: Round, height: Int) {
  <path class="arc planned" d={arc_path(round.market, round.throws.size, height)}/>
}

pub view LosingArc(round: Round, fish: Int) {
  height = round.throws.get(fish) else return

  <path class="losing" d={arc_path(round.market, fish, height)}/>
}

pub view Playhead(time: F64) {
  <path class="playhead" d="M{((time + 0.5) * F64(beat_width)).to_fixed(2)} 0V{floor_y}"/>
}

pub const roomy_column_px = 26

// The arcs, with each beat's ticket and fish below them. A roomy chart doesn't shrink to fit.
pub view Chart(round: Round, is_roomy: Bool = false, children: view() = view() {}) {
  <div
    class="chart"
    class.fitted={not is_roomy}
    style.--columns={columns(round.market)}
    style.--least-column="{if is_roomy { roomy_column_px } else { 0 }}px"
  >
    <Arcs round={round}>children()</Arcs>
    <span class="label">"Tickets"</span>
    <Tickets round={round}/>
    <span class="label">"Ice"</span>
    <Ice round={round}/>
  </div>
}

view Tickets(round: Round) {
  live sales = round.sales()

  <ol class="ticket-row" aria-label="Tickets">
    for ticket, kind in round.market.tickets key ticket {
      <li
        class={kind.name}
        class.served={@sales.get(ticket) == true}
        class.missed={@sales.get(ticket) == false}
        style.grid-column-start={round.market.opening + ticket + 1}
      >
        <abbr title={kind.label}>{kind.initial}</abbr>
      </li>
    }
  </ol>
}

view Ice(round: Round) {
  <ol class="ice-row" aria-label="Fish, with the height of each throw">
    for fish, kind in round.market.ice key fish {
      <li class={kind.name} class.thrown={fish < round.throws.size}>
        <abbr title={kind.label}>{kind.initial}</abbr>
        if round.throws.get(fish) is some(height) { <small>{height}</small> }
      </li>
    }
  </ol>
}
