// A round as it's played in time, with a button that's pressed and let go.
//
// At either pace, a fish leaves the hand only on a beat. The paces differ in what happens when a
// beat finds no throw ready: a patient one waits, and a rush throws the fish as it is.
import ./market { Height, Market }
import ./pace { Millis, Pace, brisk_beat_ms }
import ./round { Round }

pub type Grip =
  | idle
  | holding(held_ms: Millis)
  | ready(height: Height)  // The button has been let go, and the fish will leave on the beat.

pub type Play {
  pub readonly round: Round,
  pub readonly pace: Pace,
  pub readonly grip: Grip = :idle,
  // Whether the next beat will go ahead without waiting for the player.
  pub readonly is_rolling: Bool = false,
  since_beat_ms: Millis = 0,
}
  claim if @grip is :ready(height) { @round.market.heights.has(height) }
  claim @pace == :rush or not @is_rolling

pub fn Play.new(market: Market, pace: Pace) -> Play { Play { round: Round(market), pace } }

// The height that the fish in hand would be thrown to, once the button has been pressed.
pub fn Play.aim(self) -> Height? {
  claim if result is some(height) { @round.market.heights.has(height) }

  match @grip {
    :idle => none
    :holding(held_ms) => @pace.height_after(held_ms, @round.market.heights)
    :ready(height) => height
  }
}

pub fn Play.is_holding(self) -> Bool { @grip is :holding(_) }

// How much of its time at the current height a hold has used up, from 0 to 1.
pub fn Play.aim_progress(self) -> F64 {
  :holding(held_ms) = @grip else return 1.0
  if held_ms >= @pace.hold_for(@round.market.heights.size) { return 1.0 }
  F64(held_ms % @pace.step_ms) / F64(@pace.step_ms)
}

// Whether the passing of time would change anything.
pub fn Play.is_moving(self) -> Bool {
  @is_holding() or not (@round.awaits_throw() or @round.is_over())
}

// The time in beats, with the fraction of the current one that has gone by.
pub fn Play.time(self) -> F64 { F64(@round.beat) + F64(@since_beat_ms) / F64(@beat_ms()) }

fn Play.beat_ms(self) -> Int {
  if @round.next_fish() is none { brisk_beat_ms } else { @pace.beat_ms(@round.market.heights) }
}

// Pressing again before a fish has left starts its aim over.
pub fn Play.press(edit self) {
  if @round.next_fish() is not none and not @is_holding() { @grip = :holding(0) }
}

pub fn Play.release(edit self) {
  // If the beat is waiting, the fish is thrown at once, to just the height that was aimed at.
  claim if old @is_holding() and old @round.awaits_throw() {
    old @aim() is some(height) and @round.throws == old @round.throws + [height]
  } else {
    identical(@round, old @round) and @aim() == old @aim()
  }

  :holding(held_ms) = @grip else return
  @grip = :ready(@pace.height_after(held_ms, @round.market.heights))
  @is_rolling = @pace == :rush
  if @round.awaits_throw() { @throw() }
}

// Gives up a hold, and throws nothing.
pub fn Play.cancel(edit self) {
  if @is_holding() { @grip = :idle }
}

// Gives up a hold, and has the next beat wait for the player.
pub fn Play.pause(edit self) {
  @cancel()
  @is_rolling = false
}

// A longer gap between frames counts as this long, so that a stall can't skip a height or a beat.
pub const longest_frame_ms = 100

pub fn Play.advance(edit self, elapsed_ms: Millis) {
  // Outside a rush, time alone never throws a fish that the player hasn't let go of.
  claim old @is_rolling or old @grip is :ready(_) or @round.throws == old @round.throws

  step_ms = min(elapsed_ms, longest_frame_ms)
  if @grip is :holding(held_ms) { @grip = :holding(held_ms + step_ms) }
  if @round.awaits_throw() or @round.is_over() { return }

  @since_beat_ms += step_ms
  if @since_beat_ms >= @beat_ms() { @strike_beat() }
}

fn Play.strike_beat(edit self) {
  require not @round.awaits_throw()

  // Carrying over the spare time keeps a rolling beat even.
  spare_ms = @since_beat_ms % @beat_ms()
  @round.strike_beat()
  if @round.awaits_throw() and (@is_rolling or @grip is :ready(_)) { @throw() }
  @since_beat_ms = if @round.awaits_throw() or @round.is_over() { 0 } else { spare_ms }
}

fn Play.throw(edit self) {
  require @round.awaits_throw()

  @round.throw(@aim() else @round.market.heights[0])
  @grip = :idle
}
