// The kinds of salmon that the stall sells. No two share an initial, so that a chart can tell them
// apart without relying on color.
pub table Salmon | label: Str | initial: Str {
  king           | "King"     | "K"
  sockeye        | "Sockeye"  | "S"
  coho           | "Coho"     | "C"
  pink           | "Pink"     | "P"
  masu           | "Masu"     | "M"
}
