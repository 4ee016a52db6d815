import ./samples { played, small_market }

test "only a longer streak replaces a record" {
  market = small_market()
  two_in_a_row = played(market, [2, 1, 1, 3, 1])
  var records = Records {}
  records.offer("small", two_in_a_row)
  records.offer("small", played(market, [4, 1, 1]))
  records.offer("small", played(market, [4, 1]))
  expect records.best("small", market) == two_in_a_row
  records.offer("small", played(market, [4, 1, 1, 3]))
  expect records.length("small", market) == 3 and records.length("other", market) == 0
}

fn is_accepted(throws: List<Height>, beat: Int) -> Bool {
  var records = Records {}
  records.by_key["small"] = Record { throws, beat }
  records.best("small", small_market()) is not none
}

test "a record that couldn't have been played is ignored" {
  expect is_accepted([4, 1], 2)
  expect not is_accepted([7, 1], 2)
  expect not is_accepted([4, 1], 3) and not is_accepted([4, 1], 0) and not is_accepted([], -1)
  expect not is_accepted([4, 1, 1, 3, 1, 1], 6)
}

test "no saved record is longer than its market" (records: Records) {
  for key, _ in records.by_key { expect records.length(key, small_market()) <= 5 }
}
