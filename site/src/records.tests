import ./samples { played, saved_text, small_market, stall_named }

test "only a longer streak replaces a record" {
  market = small_market()
  two_in_a_row = played(market, [2, 1, 1, 3, 1])
  var records = Records {}
  records.offer("small", two_in_a_row)
  records.offer("small", played(market, [4, 1, 1]))
  records.offer("small", played(market, [4, 1]))
  expect records.best("small", market) == two_in_a_row
  records.offer("small", played(market, [4, 1, 1, 3]))
  expect records.length("small", market) == 3 and records.length("other", market) == 0
}

fn is_accepted(throws: List<Height>, beat: Int) -> Bool {
  var records = Records {}
  records.by_key["small"] = Record { throws, beat }
  records.best("small", small_market()) is not none
}

test "a record that couldn't have been played is ignored" {
  expect is_accepted([4, 1], 2)
  expect not is_accepted([7, 1], 2)
  expect not is_accepted([4, 1], 3) and not is_accepted([4, 1], 0) and not is_accepted([], -1)
  expect not is_accepted([4, 1, 1, 3, 1, 1], 6)
}

test "no saved record is longer than its market" (records: Records) {
  for key, _ in records.by_key { expect records.length(key, small_market()) <= 5 }
}

test "what's saved reads back the same" (records: Records) {
  expect from_text(json.encode(records)) == records
}

// What would be saved again, after reading these members.
fn kept(members: Str) -> Text? { json.encode(try from_text(saved_text([members]))) }

test "a damaged record is left out, and those on either side of it are kept" {
  damaged = each(
    `{"throws":[9],"beat":1}`,
    `{"throws":[0],"beat":1}`,
    `{"throws":[1.5],"beat":1}`,
    `{"throws":"4 1","beat":2}`,
    `{"throws":[4,1]}`,
    `{"throws":[4,1],"beat":2,"beat":3}`,
    `{"throws":[4,1],"beat":99999999999999999999}`,
    `"lost"`,
    "null",
    "[".repeat(500) + "]".repeat(500),
  )
  expect kept(`"a":{"throws":[4,1],"beat":2},"b":` + damaged + `,"c":{"throws":[],"beat":0}`)
    == `{"by_key":{"a":{"throws":[4,1],"beat":2},"c":{"throws":[],"beat":0}}}`
}

test "a key that's there twice doesn't spoil the others" {
  twice = `"b":{"throws":[1],"beat":1},"b":{"throws":[2],"beat":1}`
  expect kept(`"a":{"throws":[4,1],"beat":2},` + twice)
    == `{"by_key":{"a":{"throws":[4,1],"beat":2},"b":{"throws":[2],"beat":1}}}`
}

test "text that isn't a set of records is unreadable, and not taken for an empty one" {
  expect from_text(each("", "not a record", "[]", `{"by_key":7}`, `{"by_key":{"a":{"thr`)) is none
  expect from_text(`{"by_kez":{"a":{"throws":[4,1],"beat":2}}}`) is none
  expect from_text(`{"by_key":null}`) is none
}

test "an empty set is readable, however it's written" {
  expect from_text(each(`{}`, `{"by_key":{}}`, `{ "by_key": {}, "version": 2 }`)) == Records {}
}

// Records that are already on people's devices are found by these.
expect key(stall_named("First Light"), :patient) == "first-light/patient"
expect key(stall_named("Catch of the Day"), :rush) == "day-2027-03-01/rush"

expect stall_named("Harbor Steps").backwards().map(turned => key(turned, :rush))
  == "harbor-steps/rush/backwards"
