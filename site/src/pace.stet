// How long things take: a beat, and the hold that gives each height.
import json { Json }
import ./market { Height, Heights }

// A hold moves up to the next available height after each `step_ms`.
pub table Pace | label: Str       | step_ms: Int {
  patient      | "Take your time" | 400
  rush         | "Rush hour"      | 250
}

Pace is Json

pub type Millis = Int where it >= 0

// The length of a beat that the player doesn't have to fit a throw into.
pub const brisk_beat_ms = 700

// In a rush, each beat has this long to spare after the longest hold.
const thinking_ms = 1200

pub fn Pace.beat_ms(self, heights: Heights) -> Int {
  claim result >= brisk_beat_ms
  claim self == :rush or result == brisk_beat_ms

  // The beat is never too short for the highest throw.
  claim if self == :rush { result >= @hold_for(heights.size - 1) + 1000 }

  match self {
    :patient => brisk_beat_ms
    :rush => @hold_for(heights.size - 1) + thinking_ms
  }
}

// The shortest hold that reaches one of a market's heights, counted from 0.
pub fn Pace.hold_for(self, step: Int) -> Int { step * @step_ms }

pub fn Pace.height_after(self, held_ms: Millis, heights: Heights) -> Height {
  claim heights.has(result)

  heights[min(held_ms / @step_ms, heights.size - 1)]
}

pub proof fn a_longer_hold_is_never_lower(
  pace: Pace,
  heights: Heights,
  short: Millis,
  long: Millis,
) {
  require short <= long
  claim pace.height_after(short, heights) <= pace.height_after(long, heights)
}

// Each height can be thrown, by a hold anywhere within a quarter of a second.
pub proof fn every_height_has_a_hold(pace: Pace, heights: Heights, step: Int, held_ms: Millis) {
  require 0 <= step < heights.size
  require pace.hold_for(step) <= held_ms < pace.hold_for(step) + 250
  claim pace.height_after(held_ms, heights) == heights[step]
}
