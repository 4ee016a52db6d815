import time { Date }
import ./market { Recipe }
import ./samples { every_way, market_named, played }
import ./stalls

const first_light = market_named("First Light")
const cannery_row = market_named("Cannery Row")
const ferry_dock = market_named("Ferry Dock")

// The throws that the round ends with, if every hint is followed from here.
fn follow_hints(market: Market, from: [Height]) -> List<Height> {
  var throws: List<Height> = from
  while hint_for(played(market, throws)) is some(:throw(height)) { throws.push(height) }
  throws
}

test "a throw that's a sale can still lose the market" {
  expect played(ferry_dock, [7, 4, 2]).outcome(4) == :sale(2)
  expect losing_throw(played(ferry_dock, [7, 4])) is none
  expect hint_for(played(ferry_dock, [7, 4, 2])) == :lost_by(2)
  expect hint_for(played(ferry_dock, [7, 4, 2, 7, 7])) == :lost_by(2)
  expect follow_hints(ferry_dock, [7, 4])[2..]
    == [4, 1, 7, 7, 4, 1, 1, 6, 4, 2, 7, 4, 2, 6, 6, 1, 2, 4]
}

test "any way to sell out counts, and the hint is for the soonest ticket that leaves one" {
  expect hint_for(played(cannery_row, [6])) == :throw(3)
  expect hint_for(played(cannery_row, [6, 4])) == :throw(2)
  expect hint_for(played(cannery_row, [6, 3, 3, 6])) == :throw(3)
  expect hint_for(played(cannery_row, [6, 3, 3, 6, 4])) == :throw(2)
  expect hint_for(played(cannery_row, [6, 3, 3, 6, 6])) == :lost_by(4)
}

test "the first throw or the last can lose the market, and there's no hint with the ice empty" {
  expect losing_throw(played(first_light, [1])) == 0
  lost = played(first_light, [4, 1, 1, 3, 1, 1])
  expect losing_throw(lost) == 5 and hint_for(lost) is none
  won = played(first_light, [4, 1, 1, 3, 1, 2])
  expect losing_throw(won) is none and hint_for(won) is none
}

test "following the hints sells out every market" (date: Date) {
  for stall in stalls.all(date) {
    expect played(stall.market, follow_hints(stall.market, [])).is_sold_out()
  }
}

test "at every point of a small market, the hint agrees with playing out every ending" {
  recipe = Recipe {
    heights: [1, 2, 4],
    opening: 2,
    orders: 6,
    kinds: each(1..=3),
    seed: each(0..8),
  }

  market = Market(recipe)
  wins = every_way(market, 6).filter(way => played(market, way).is_sold_out())
  for thrown in 0..6 {
    for throws in every_way(market, thrown) {
      lost_by = List
        .filled_by(thrown, fish => fish)
        .first_where(fish => not wins.any(way => way[..=fish] == throws[..=fish]))
      soonest = wins.filter(way => way[..thrown] == throws).map(way => way[thrown]).min()
      expect match hint_for(played(market, throws)) {
        some(:lost_by(fish)) => lost_by == fish
        some(:throw(height)) => soonest == height
        none => false
      }
    }
  }
}
