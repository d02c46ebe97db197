test "response times are averaged, and lag follows the latest reply" {
  var estimate = Estimate.new()
  expect estimate.forecast() == :unknown and estimate.timeout() == 250

  estimate.note_reply(0, 100, 90_000)
  expect estimate.forecast() == :expected(Evidence { age: 90_000, delay: 100 })
  expect estimate.timeout() == 210

  estimate.note_reply(1000, 1300, 2000)
  expect estimate.forecast() == :expected(Evidence { age: 2000, delay: 200 })
}

test "a reply that was overtaken doesn't bring back an old lag" {
  var estimate = Estimate.new()
  estimate.note_reply(500, 600, 2000)
  estimate.note_reply(400, 700, 90_000)
  expect estimate.forecast() == :expected(Evidence { age: 2000, delay: 200 })
}

test "two misses in a row make a replica silent, until its next reply" {
  var estimate = Estimate.new()
  estimate.note_probe()
  estimate.note_probe()
  expect estimate.forecast() == :unknown

  estimate.note_miss()
  expect estimate.forecast() == :silent

  estimate.note_reply(0, 40, none)
  estimate.note_probe()
  expect estimate.forecast() == :expected(Evidence { age: none, delay: 40 })
    and estimate.misses == 0
}
