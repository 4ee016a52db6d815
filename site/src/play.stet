// A round as it's played in time, with a button that's pressed and let go.
//
// At either pace, a fish leaves the hand only on a beat. The paces differ in what happens when a
// beat finds no throw ready: a patient one waits, and a rush throws the fish as it is.
import ./market { Height, Market }
import ./pace { Millis, Pace, brisk_beat_ms }
import ./round { Round }

pub type Grip =
  | idle
  | holding(held_ms: Millis)
  | ready(height: Height)  // The button has been let go, and the fish will leave on the beat.

// A rush waits for its first throw, and for the first after a pause.
pub type RushState = waiting | rolling

// Asking for either of these makes a round practice.
pub type Aid = hint | take_back

pub type Play {
  pub readonly round: Round,
  pub readonly pace: Pace,
  pub readonly grip: Grip = :idle,
  // Whether the next beat will go ahead without waiting for the player.
  pub readonly is_rolling: Bool = false,
  pub readonly since_beat_ms: Millis = 0,
  // The latest aid that was asked for, unless a fish has been thrown since.
  pub readonly aid: Aid? = none,
  // The round as it stood when it became practice, if it has.
  pub readonly before_practice: Round? = none,
}
  claim if @grip is :ready(height) { @round.market.heights.has(height) }
  claim @pace == :rush or not @is_rolling
  // A beat is never overdue.
  claim @since_beat_ms < beat_length(@round, @pace)
  // A beat doesn't wait in a rush that's rolling, or for a fish that has been let go.
  claim if @round.awaits_throw() {
    @since_beat_ms == 0 and not @is_rolling and @grip is not :ready(_)
  }
  claim @grip == :idle or has_fish(@round)
  // There's no aid outside practice, or once the ice is empty.
  claim @aid is none or (@before_practice is not none and has_fish(@round))

spec fn has_fish(round: Round) -> Bool { round.throws.size < round.market.ice.size }

// Once the ice is empty there's no throw to leave time for, so the last fish come down briskly.
spec fn beat_length(round: Round, pace: Pace) -> Int {
  if has_fish(round) { pace.beat_ms(round.market.heights) } else { brisk_beat_ms }
}

pub fn Play.new(market: Market, pace: Pace) -> Play {
  claim identical(result, Play { round: Round(market), pace })

  Play { round: Round(market), pace }
}

// The height that the fish in hand would be thrown to, once the button has been pressed.
pub fn Play.aim(self) -> Height? {
  claim if result is some(height) { @round.market.heights.has(height) }
  claim if @grip == :idle { result is none } else { result == @height_if_thrown(0) }

  match @grip {
    :idle => none
    :holding(held_ms) => @pace.height_after(held_ms, @round.market.heights)
    :ready(height) => height
  }
}

// Where the fish in hand would go, if it left this much later.
spec fn Play.height_if_thrown(self, later_ms: Int) -> Int {
  heights = @round.market.heights
  match @grip {
    :idle => heights[0]
    :holding(held_ms) => heights[min((held_ms + later_ms) / @pace.step_ms, heights.size - 1)]
    :ready(height) => height
  }
}

pub fn Play.is_holding(self) -> Bool { @grip is :holding(_) }

// It's none at the other pace, and once the ice is empty, since there's then no throw to hurry.
pub fn Play.rush_state(self) -> RushState? {
  if @pace != :rush or @round.is_ice_empty() { return none }
  if @is_rolling { :rolling } else { :waiting }
}

// How much of its time at the current height a hold has used up, from 0 to 1.
pub fn Play.aim_progress(self) -> F64 {
  :holding(held_ms) = @grip else return 1.0
  if held_ms >= @pace.hold_for(@round.market.heights.size) { return 1.0 }
  F64(held_ms % @pace.step_ms) / F64(@pace.step_ms)
}

// Whether the passing of time would change anything.
pub fn Play.is_moving(self) -> Bool {
  @is_holding() or not (@round.awaits_throw() or @round.is_over())
}

// The time in beats, with the fraction of the current one that has gone by.
pub fn Play.time(self) -> F64 { F64(@round.beat) + F64(@since_beat_ms) / F64(@beat_ms()) }

fn Play.beat_ms(self) -> Int {
  if @round.is_ice_empty() { brisk_beat_ms } else { @pace.beat_ms(@round.market.heights) }
}

// Pressing again before a fish has left starts its aim over.
pub fn Play.press(edit self) {
  claim identical(self, Play { ..old self, grip: @grip })
  claim if has_fish(@round) and old @grip is not :holding(_) {
    @grip == :holding(0)
  } else {
    @grip == old @grip
  }

  if not @round.is_ice_empty() and not @is_holding() { @grip = :holding(0) }
}

pub fn Play.release(edit self) {
  // If the beat is waiting, the fish is thrown at once, to just the height that was aimed at.
  claim if old @is_holding() and old @round.awaits_throw() {
    old @aim() is some(height) and @round.throws == old @round.throws + [height]
  } else {
    identical(@round, old @round) and @aim() == old @aim()
  }

  claim @keeps_aid_until_thrown(old self)
  claim @keeps_terms(old self)
    and @round.beat == old @round.beat
    and @since_beat_ms == old @since_beat_ms

  // Otherwise it's left ready for the beat. Either way, that sets a rush rolling.
  claim if old @grip is :holding(_) {
    @is_rolling == (@pace == :rush)
      and if old @round.awaits_throw() { @grip == :idle } else { @grip is :ready(_) }
  } else {
    identical(self, old self)
  }

  :holding(held_ms) = @grip else return
  height = @pace.height_after(held_ms, @round.market.heights)
  if @round.awaits_throw() {
    @round.throw(height)
    @grip = :idle
    @aid = none
  } else {
    @grip = :ready(height)
  }

  @is_rolling = @pace == :rush
}

spec fn Play.keeps_terms(self, before: Play) -> Bool {
  identical(@round.market, before.round.market)
    and @pace == before.pace
    and identical(@before_practice, before.before_practice)
}

spec fn Play.keeps_aid_until_thrown(self, before: Play) -> Bool {
  if @round.throws.size == before.round.throws.size { @aid == before.aid } else { @aid is none }
}

// Gives up a hold, and throws nothing.
pub fn Play.cancel(edit self) {
  claim identical(self, Play { ..old self, grip: without_hold(old @grip) })

  if @is_holding() { @grip = :idle }
}

// Gives up a hold, and has the next beat wait for the player.
pub fn Play.pause(edit self) {
  claim identical(self, Play { ..old self, grip: without_hold(old @grip), is_rolling: false })

  @cancel()
  @is_rolling = false
}

// A fish that has been let go isn't taken back.
spec fn without_hold(grip: Grip) -> Grip {
  if grip is :holding(_) { :idle } else { grip }
}

pub fn Play.is_practice(self) -> Bool { @before_practice is not none }

// What may be offered as a record, which leaves out all that has happened in practice.
pub fn Play.for_the_record(self) -> Round {
  claim identical(result, @before_practice else @round)

  @before_practice else @round
}

pub fn Play.can_ask_for(self, aid: Aid) -> Bool {
  match aid {
    :hint => not @round.is_ice_empty()
    :take_back => not @round.throws.is_empty()
  }
}

pub fn Play.ask_for(edit self, aid: Aid) {
  spec thrown = old @round.throws.size
  spec is_off = if aid == :hint { not has_fish(old @round) } else { thrown == 0 }
  claim if is_off { identical(self, old self) } else { @has_had(aid, old self) }

  // A fish that has been let go but hasn't left is all that a take back undoes.
  claim if aid == :take_back and not is_off and old @grip is not :ready(_) {
    @is_back_at(thrown - 1, old self)
  } else {
    identical(@round, old @round) and @since_beat_ms == old @since_beat_ms
  }

  if not @can_ask_for(aid) { return }
  if aid == :take_back and @grip is not :ready(_) {
    @go_back_to(@round.throws.size - 1)
  } else {
    @stop_for(aid)
  }
}

// Takes back this fish's throw and all later ones.
pub fn Play.go_back_to(edit self, fish: Int) {
  require 0 <= fish < @round.throws.size
  claim @has_had(:take_back, old self) and @is_back_at(fish, old self)

  // Nothing is left of those throws. Whatever play was waiting for this fish, after the same
  // earlier ones, this differs from it only in being practice, with the button up.
  claim every earlier: Play {
    if earlier.is_back_at(fish, old self) and earlier.pace == @pace {
      identical(self, Play { ..earlier, grip: :idle, aid: @aid, before_practice: @before_practice })
    }
  }

  var round = @round
  round.go_back_to(fish)
  self = Play { round, pace: @pace, aid: :take_back, before_practice: @for_the_record() }
}

fn Play.stop_for(edit self, aid: Aid) {
  require not @round.is_ice_empty()

  @before_practice = @for_the_record()
  @aid = aid
  @grip = :idle
  @is_rolling = false
}

// The fish is in hand and a rush is paused. It's practice, and what counts for the record stays
// put.
spec fn Play.has_had(self, aid: Aid, before: Play) -> Bool {
  @aid == aid
    and @grip == :idle
    and not @is_rolling
    and @pace == before.pace
    and identical(@before_practice, some(before.before_practice else before.round))
}

// Whether the beat is waiting for this fish, with the throws before it as they were in `later`.
spec fn Play.is_back_at(self, fish: Int, later: Play) -> Bool {
  identical(@round.market, later.round.market)
    and 0 <= fish <= later.round.throws.size
    and @round.throws == later.round.throws[..fish]
    and @round.beat == fish
}

// A longer gap between frames counts as this long, so that a stall can't skip a height or a beat.
pub const longest_frame_ms = 100

pub fn Play.advance(edit self, elapsed_ms: Millis) {
  // Outside a rush, time alone never throws a fish that the player hasn't let go of.
  claim old @is_rolling or old @grip is :ready(_) or @round.throws == old @round.throws
  claim @keeps_terms(old self) and @is_rolling == old @is_rolling
  claim @keeps_aid_until_thrown(old self)

  // A beat strikes just when its time is up, and what's left over counts towards the next.
  spec passed_ms = min(elapsed_ms, longest_frame_ms)
  spec length_ms = beat_length(old @round, old @pace)
  spec is_due = (old self).is_beating() and old @since_beat_ms + passed_ms >= length_ms
  claim @round.beat == old @round.beat + Int(is_due)
  claim if @is_beating() {
    @since_beat_ms == old @since_beat_ms + passed_ms - if is_due { length_ms } else { 0 }
  }

  // The beat throws a fish that's been let go, or any fish in a rush. Until then, a hold grows.
  claim if is_due and has_fish(old @round) and (old @is_rolling or old @grip is :ready(_)) {
    @round.throws == old @round.throws + [(old self).height_if_thrown(passed_ms)] and @grip == :idle
  } else {
    @round.throws == old @round.throws and match old @grip {
      :holding(before_ms) => @grip is :holding(held_ms) and held_ms == before_ms + passed_ms
      else => @grip == old @grip
    }
  }

  // However late a frame is, a hold doesn't pass over a height without showing it.
  claim if old @aim() is some(before) and @aim() is some(after) {
    every height in @round.market.heights { not (before < height < after) }
  }

  // The page stops its clock while nothing is moving, which mustn't hold anything up.
  claim old @is_moving() or identical(self, old self)

  step_ms = min(elapsed_ms, longest_frame_ms)
  if @grip is :holding(held_ms) { @grip = :holding(held_ms + step_ms) }
  if @round.awaits_throw() or @round.is_over() { return }

  spare_ms = @since_beat_ms + step_ms - @beat_ms()
  if spare_ms < 0 { @since_beat_ms += step_ms } else { @strike_beat(spare_ms) }
}

// Whether the time until the next beat is running down.
spec fn Play.is_beating(self) -> Bool { not (@round.awaits_throw() or @round.is_over()) }

fn Play.strike_beat(edit self, spare_ms: Millis) {
  require not @round.awaits_throw() and spare_ms < longest_frame_ms

  height = @aim() else @round.market.heights[0]
  @round.strike_beat()
  if @round.awaits_throw() and (@is_rolling or @grip is :ready(_)) {
    @round.throw(height)
    @grip = :idle
    @aid = none
  }

  // Carrying over the spare time keeps a rolling beat even.
  @since_beat_ms = if @round.awaits_throw() or @round.is_over() { 0 } else { spare_ms }
}
