// A streak is a run of sales to one customer after another.

// It covers the tickets from `first` up to, but not including, `first + length`.
pub data Streak { first: Int = 0, length: Int = 0 }

pub fn Streak.has(self, ticket: Int) -> Bool { @first <= ticket < @first + @length }

// `sales` says whether each ticket was a sale. Of two streaks that tie, this gives the earlier.
pub fn longest(sales: [Bool]) -> Streak {
  claim is_unbroken(sales, result.first, result.first + result.length)
  claim every from in 0..=sales.size {
    every to in from..=sales.size {
      not is_unbroken(sales, from, to) or to - from <= result.length
    }
  }

  claim every from in 0..result.first { not is_unbroken(sales, from, from + result.length) }

  var best = Streak {}, first = 0
  for ticket, is_sale in sales {
    invariant is_unbroken(sales, first, ticket) and (first == 0 or not sales[first - 1])

    if not is_sale { first = ticket + 1 }
    length = ticket + 1 - first
    if length > best.length { best = Streak { first, length } }
  }

  best
}

// The number of sales since the last miss.
pub fn current(sales: [Bool]) -> Int {
  claim is_unbroken(sales, sales.size - result, sales.size)
  claim result == sales.size or not sales[sales.size - result - 1]

  last_miss = sales.find_last_where(is_sale => not is_sale) else return sales.size
  sales.size - last_miss - 1
}

spec fn is_unbroken(sales: [Bool], from: Int, to: Int) -> Bool {
  0 <= from <= to <= sales.size and every ticket in from..to { sales[ticket] }
}
