// The markets that can be played. Each seed was picked for an order list that's good to juggle.
import time { Date }
import ./market { Heights, Market, Recipe }

pub type Sky = dawn | day | dusk | night
pub type Direction = forwards | backwards

// Records are saved under the id, so a stall whose recipe changes needs a new one.
pub data Stall {
  key id: Text,
  name: Text,
  blurb: Text,
  sky: Sky,
  market: Market,
  direction: Direction = :forwards,
}

// It's none if the market couldn't be sold out that way.
pub fn Stall.backwards(self) -> Stall? {
  require @direction == :forwards

  market = try @market.backwards()
  Stall { ..self, name: "{@name}, backwards", market, direction: :backwards }
}

pub const first_light = Stall {
  id: "first-light",
  name: "First Light",
  blurb: "Six early customers. Each fish has just one ticket to go to.",
  sky: :dawn,
  market: Market(Recipe { heights: [1, 2, 3, 4], opening: 2, orders: 6, kinds: 5, seed: 141 }),
}

const harbor_steps = Stall {
  id: "harbor-steps",
  name: "Harbor Steps",
  blurb: "When two tickets want the same fish, one of them can't wait.",
  sky: :day,
  market: Market(Recipe { heights: [1, 2, 3, 4, 5], opening: 3, orders: 10, kinds: 4, seed: 244 }),
}

const odd_lots = Stall {
  id: "odd-lots",
  name: "Odd Lots",
  blurb: "Only odd heights, so every other ticket is out of reach.",
  sky: :dusk,
  market: Market(Recipe { heights: [1, 3, 5], opening: 3, orders: 12, kinds: 4, seed: 382 }),
}

const every_height: Heights = [1, 2, 3, 4, 5, 6, 7]

const high_rafters = Stall {
  id: "high-rafters",
  name: "High Rafters",
  blurb: "All seven heights, and four fish in the air at once.",
  sky: :night,
  market: Market(Recipe { heights: every_height, opening: 4, orders: 16, kinds: 5, seed: 282 }),
}

const cannery_row = Stall {
  id: "cannery-row",
  name: "Cannery Row",
  blurb: "The nearest ticket isn't always the right one. Look ahead.",
  sky: :dusk,
  market: Market(Recipe { heights: [2, 3, 4, 6], opening: 4, orders: 16, kinds: 3, seed: 276 }),
}

const ferry_dock = Stall {
  id: "ferry-dock",
  name: "Ferry Dock",
  blurb: "No threes or fives, and only one way to serve all twenty.",
  sky: :day,
  market: Market(Recipe { heights: [1, 2, 4, 6, 7], opening: 4, orders: 20, kinds: 4, seed: 365 }),
}

const salmon_run = Stall {
  id: "salmon-run",
  name: "The Salmon Run",
  blurb: "The whole town is in line, and the ice is in a terrible state.",
  sky: :night,
  market: Market(Recipe { heights: [1, 3, 4, 5, 7], opening: 4, orders: 24, kinds: 5, seed: 152 }),
}

// In order of difficulty, and then the one for this date.
pub fn all(today: Date) -> List<Stall> {
  fixed = [first_light, harbor_steps, odd_lots, high_rafters, cannery_row, ferry_dock, salmon_run]
  fixed + [catch_of_the_day(today)]
}

const daily_heights: List<Heights> = [
  [2, 3, 4, 5, 6],
  [1, 3, 4, 5, 7],
  [1, 2, 4, 5, 6],
  every_height,
]

fn catch_of_the_day(date: Date) -> Stall {
  day = Int(date.day_number())
  heights = daily_heights[day.floor_mod(daily_heights.size)]
  Stall {
    id: "day-{date}",
    name: "Catch of the Day",
    blurb: "A new market each day, the same for everyone.",
    sky: :dawn,
    market: Market(Recipe { heights, opening: 4, orders: 18, kinds: 4, seed: day }),
  }
}
