import ./parser

fn network_with(lines: Str) -> Network {
  plan = parser.parse("writer a\nwriter b\nwriter c\nlink a b 100ms\nlink a c 10ms\n{lines}")
  Network.new(plan, random.new(1))
}

test "a fault affects only its own link, in both directions, until it ends" {
  var network = network_with("set jitter 0%")
  network.disturb(:cut(Link(0, 1)), 1000)
  network.disturb(:slow(Link(0, 1), 50), 2000)
  expect network.send(0, 1, 999).is_empty() and network.send(1, 0, 999).is_empty()
  expect network.send(0, 2, 999) == [1009]
  expect network.send(0, 1, 1000) == [1150]
  expect network.send(1, 0, 2000) == [2100]
  expect network.sent == 5 and network.lost == 2
}

test "messages inside a site aren't lost" {
  var network = network_with("")
  network.disturb(:lose(100), 1000)
  expect network.send(0, 0, 5) == [6] and network.send(0, 1, 5).is_empty()
}

test "losses, duplicates and jitter come at about their set rates" {
  var network = network_with("set loss 30%\nset duplicates 50%")
  var arrivals = List<Millis>()
  for _ in 0..2000 { arrivals.append(network.send(0, 1, 0)) }
  expect 520 < network.lost < 680 and 1950 < arrivals.size < 2250
  expect arrivals.min() == 100 and arrivals.max() == 120
}

test "huge slowdowns add up without overflowing" {
  var network = network_with("set jitter 100%")
  ages = millis.parse("30000y") else panic("it's a valid time")
  for _ in 0..10_000 { network.disturb(:slow(Link(0, 1), ages), 1000) }
  expect network.send(0, 1, 0) is [arrival] and arrival > ages
}

test "slowdowns add up" {
  var network = network_with("set jitter 0%")
  network.disturb(:slow(Link(0, 1), 50), 1000)
  network.disturb(:slow(Link(0, 1), 7), 2000)
  expect network.send(0, 1, 0) == [157] and network.send(0, 1, 1000) == [1107]
}

test "a scripted loss takes about its share of the messages" {
  var network = network_with("")
  network.disturb(:lose(30), 1000)
  for _ in 0..2000 { _ = network.send(0, 1, 0) }
  expect 520 < network.lost < 680
}
