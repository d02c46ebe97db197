import ./parser

fn network_with(lines: Str) -> Network {
  plan = parser.parse("writer a\nwriter b\nwriter c\nlink a b 100ms\nlink a c 10ms\n{lines}")
  Network.new(plan, random.new(1))
}

test "a fault affects only its own link, in both directions, until it ends" {
  var network = network_with("set jitter 0%")
  network.disturb(:cut(Link(0, 1)), 1000)
  network.disturb(:slow(Link(0, 1), 50), 2000)
  expect network.send(0, 1, 999).is_empty() and network.send(1, 0, 999).is_empty()
  expect network.send(0, 2, 999) == [1009]
  expect network.send(0, 1, 1000) == [1150]
  expect network.send(1, 0, 2000) == [2100]
  expect network.sent == 5 and network.lost == 2
}

test "messages inside a site aren't lost" {
  var network = network_with("")
  network.disturb(:lose(100), 1000)
  expect network.send(0, 0, 5) == [6] and network.send(0, 1, 5).is_empty()
}

test "losses, duplicates and jitter come at about their set rates" {
  var network = network_with("set loss 30%\nset duplicates 50%")
  var arrivals = List<Millis>()
  for _ in 0..2000 { arrivals.append(network.send(0, 1, 0)) }
  expect 520 < network.lost < 680 and 1950 < arrivals.size < 2250
  expect arrivals.min() == 100 and arrivals.max() == 120
}

test "huge slowdowns add up without overflowing" {
  var network = network_with("set jitter 100%")
  ages = millis.parse("30000y") else panic("it's a valid time")
  for _ in 0..10_000 { network.disturb(:slow(Link(0, 1), ages), 1000) }
  expect network.send(0, 1, 0) is [arrival] and arrival > ages
}

test "slowdowns add up" {
  var network = network_with("set jitter 0%")
  network.disturb(:slow(Link(0, 1), 50), 1000)
  network.disturb(:slow(Link(0, 1), 7), 2000)
  expect network.send(0, 1, 0) == [157] and network.send(0, 1, 1000) == [1107]
}

test "a scripted loss takes about its share of the messages" {
  var network = network_with("")
  network.disturb(:lose(30), 1000)
  for _ in 0..2000 { _ = network.send(0, 1, 0) }
  expect 520 < network.lost < 680
}

// A test has a limit on its work, which going through the faults for every message would break.
test "a message takes no longer to send as cuts and slowdowns pile up, on its link or another" {
  link = each(Link(0, 1), Link(0, 2))
  fault = each(Fault.slow(link, 1), Fault.cut(link))
  length = each(100_000, 1_000_000)
  var network = network_with("set jitter 0%")
  for now in 0..200_000 {
    network.disturb(fault, now + length)
    arrivals = network.send(0, 1, now)
    if link != Link(0, 1) {
      expect arrivals == [now + 100]
    } else if fault is :cut(_) {
      expect arrivals.is_empty()
    } else {
      expect arrivals == [now + 100 + min(now + 1, length)]
    }
  }
}

type Peer = Int where 1 <= it <= 2
type Length = Int where 1 <= it <= 20
type Step = cut(Peer, Length) | slow(Peer, Length, Length) | lose_all(Length) | wait(Length)

test "each message meets just the faults that last as it's sent, in whatever order they end" (
  steps: List<Step>,
) {
  var network = network_with("set jitter 0%"), now = 0, faults = List<(Fault, Millis)>()
  for step in steps {
    told = faults.size
    match step {
      :cut(peer, length) => faults.push((:cut(Link(0, peer)), now + length))
      :slow(peer, extra, length) => faults.push((:slow(Link(0, peer), extra), now + length))
      :lose_all(length) => faults.push((:lose(100), now + length))
      :wait(length) => now += length
    }

    for (fault, until) in faults[told..] { network.disturb(fault, until) }
    lasting = faults.filter(((_, until)) => now < until).map(((fault, _)) => fault)
    for (link, delay) in [(Link(0, 1), 100), (Link(0, 2), 10)] {
      arrivals = network.send(link.high, link.low, now)
      if lasting.has(:cut(link)) or lasting.has(:lose(100)) {
        expect arrivals.is_empty()
      } else {
        added = lasting.sum(fault => if fault is :slow(slowed, extra) and slowed == link {
          extra
        } else {
          0
        })

        expect arrivals == [now + delay + added]
      }
    }
  }
}
