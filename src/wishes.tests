const fresh_then_any: List<Wish> = [
  Wish { under: 60_000, within: 500 },
  Wish { under: none, within: 10_000 },
]

fn label_of(age: Millis?, delay: Millis) -> Rank? { label(fresh_then_any, Evidence { age, delay }) }

// "Under" leaves out the limit itself, and "within" includes it.
test label_of {
  59_999, 500 => 0
  60_000, 500 => 1
  59_999, 501 => 1
  none, 0     => 1
  0, 10_000   => 1
  0, 10_001   => none
}

test "the reader's order decides, even if a later wish is stricter" {
  expect label(fresh_then_any.reversed(), Evidence { age: 0, delay: 0 }) == 0
}

expect label([], Evidence { age: 0, delay: 0 }) is none

test credible_time {
  5250, 5000, 250 => 5250
  5251, 5000, 250 => none
  none, 5000, 250 => none
}

test oldest_possible_age {
  1000, 5000, 0   => 4000
  1000, 5000, 250 => 4250
  none, 5000, 250 => none
}

expect "{fresh_then_any[0]}" == "notes under 1m old within 500ms"
expect "{fresh_then_any[1]}" == "any notes within 10s"
