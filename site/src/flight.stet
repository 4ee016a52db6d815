// Where a fish is in the scene, as it flies from the fishmonger to the wrapper.
import math { tau }

pub const throw_x = 462.0
pub const catch_x = 718.0
pub const hand_y = 278.0

// Real heights grow with the square of the flight time, but even steps are easier to read.
const rise_per_beat = 35.0

pub data Pose { x: F64, y: F64, degrees: F64 }

pub fn Pose.position(self) -> Text { "translate({@x.to_fixed(1)} {@y.to_fixed(1)})" }

pub fn peak_y(height: Int) -> F64 { hand_y - rise_per_beat * F64(height) }

pub fn pose(height: Int, beats_aloft: F64) -> Pose {
  progress = beats_aloft / F64(height)
  rise = hand_y - peak_y(height)
  slope = -4.0 * rise * (1.0 - 2.0 * progress) / (catch_x - throw_x)
  Pose {
    x: throw_x + (catch_x - throw_x) * progress,
    y: hand_y - 4.0 * rise * progress * (1.0 - progress),
    degrees: slope.atan() * 360.0 / tau,
  }
}

// The whole flight as an SVG path. A quadratic curve peaks halfway to its control point.
pub fn path(height: Int) -> Text {
  control_y = 2.0 * peak_y(height) - hand_y
  "M{throw_x} {hand_y}Q{(throw_x + catch_x) / 2.0} {control_y} {catch_x} {hand_y}"
}
