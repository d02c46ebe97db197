import ./replica { Answer }

// Returns a reader that has found replica 0 to be near and replica 1 to be far, and both fresh.
fn informed_reader() -> Reader {
  var reader = Reader.new(
    [Wish { under: 60_000, within: 500 }, Wish { under: none, within: 900 }],
    0,
    [none, 0],
  )
  reader.receive_status(0, 0, 0, 4)
  reader.receive_status(1, 0, 0, 200)
  reader
}

fn Reader.answer(
  edit self,
  request: Request,
  source: Source,
  as_of: Millis,
  now: Millis,
) -> List<Action> {
  @receive(request, Reply { source, answer: Answer { note: none, as_of } }, now)
}

fn request_in(actions: [Action], source: Source) -> Request {
  for action in actions {
    if action is :ask(choice, request) and choice.source == source { return request }
  }

  panic("replica {source} wasn't asked")
}

test "a disappointed reader falls back, and remembers for its next read" {
  var reader = informed_reader()
  first = request_in(reader.start("quartz", 100_000).1, 0)
  actions = reader.answer(first, 0, 10_000, 100_004)
  expect actions[0] == :note_disappointment(0, Evidence { age: 90_004, delay: 4 }, 1)
  expect reader.answer(request_in(actions, 1), 1, 99_000, 100_204) is [:finish(:met(delivery))]
    and delivery.rank == 0
    and delivery.evidence == Evidence { age: 1204, delay: 204 }

  expect request_in(reader.start("opal", 101_000).1, 1).id == 2
}

test "overlapping reads keep their own replies, and each ends once" {
  var reader = informed_reader()
  first = request_in(reader.start("quartz", 1000).1, 0)
  second = request_in(reader.start("opal", 1002).1, 0)
  expect reader.answer(second, 0, 900, 1005) is [:finish(:met(delivery))]
    and delivery.evidence.delay == 3
  expect reader.answer(second, 0, 900, 1006).is_empty() and reader.wake(second.id, 1020).is_empty()
  expect reader.answer(first, 0, 900, 1007) is [:finish(:met(delivery))]
    and delivery.evidence.delay == 7
}

test "a timer moves a read on, but not before its time" {
  var reader = informed_reader()
  (id, actions) = reader.start("quartz", 1000)
  expect actions.last() == :wake_at(1018) and reader.wake(id, 1017).is_empty()
  expect reader.wake(id, 1018) is [:note_overdue(0), :ask(choice, _), :wake_at(_)]
    and choice.source == 1
}

test "a stale reply on the deadline leaves room for a fresh one, and then the timer ends the read" {
  var reader = informed_reader()
  (id, actions) = reader.start("quartz", 100_000)
  fallback = request_in(reader.wake(id, 100_018), 1)
  expect reader.answer(request_in(actions, 0), 0, 0, 100_500).last() == :wake_at(100_500)

  if each(false, true) {
    expect reader.answer(fallback, 1, 100_000, 100_500).last() is some(:finish(:met(delivery)))
      and delivery.rank == 0
    expect reader.wake(id, 100_500).is_empty()
  } else {
    expect reader.wake(id, 100_500).last() is some(:finish(:met(delivery))) and delivery.rank == 1
  }
}

test "a replica that replied to an earlier request of the read isn't asked again with an answer in hand" {
  var reader = Reader.new(
    [Wish { under: 1000, within: 9000 }, Wish { under: 60_000, within: 9000 }],
    0,
    [none, 0],
  )
  reader.receive_status(0, 0, 0, 4)
  (id, actions) = reader.start("quartz", 100_000)
  fallback = request_in(reader.answer(request_in(actions, 0), 0, 0, 100_004), 1)
  _ = request_in(reader.wake(id, 100_254), 1)
  _ = request_in(reader.wake(id, 101_004), 0)

  // That request is lost, and a probe finds that the replica has caught up.
  reader.receive_status(0, 101_020, 101_020, 101_024)
  expect reader.answer(fallback, 1, 90_000, 101_030).last() == :wake_at(101_030)
  expect reader.wake(id, 101_030) is [:finish(:met(delivery))] and delivery.rank == 1
}

test "unanswered probes steer reads away from a replica" {
  var reader = informed_reader()
  reader.note_probes()
  reader.receive_status(1, 1000, 1000, 1200)
  reader.note_probes()
  expect request_in(reader.start("quartz", 2000).1, 1).sample == "quartz"
}

test "one missed reply puts a replica behind a slower one, until its late reply comes" {
  var reader = informed_reader()
  (id, actions) = reader.start("quartz", 1000)
  fallback = request_in(reader.wake(id, 1018), 1)
  expect reader.answer(fallback, 1, 1000, 1218) is [:finish(:met(_))]
  expect request_in(reader.start("opal", 1220).1, 1).id == 2

  expect reader.answer(request_in(actions, 0), 0, 1000, 1230).is_empty()
  expect request_in(reader.start("opal", 1240).1, 0).id == 3
}

test "a forecast allows for the skew, and a reply that meets no wish is a disappointment" {
  var reader = Reader.new([Wish { under: 1000, within: 500 }], 1000, [0])
  reader.receive_status(0, 0, 0, 4)
  actions = reader.start("quartz", 10).1
  expect actions[0] is :ask(choice, _)
    and choice.forecast == :expected(Evidence { age: 1004, delay: 4 })
    and choice.hope is none
  expect reader.answer(request_in(actions, 0), 0, 10, 14)[0]
    == :note_disappointment(0, Evidence { age: 1004, delay: 4 }, none)
}

test "a reply of impossible age and no note meets no wish, and doesn't shut out a true one" {
  var reader = informed_reader()
  first = request_in(reader.start("quartz", 100_000).1, 0)
  actions = reader.answer(first, 0, 100_005, 100_004)
  expect actions[0] == :note_disappointment(0, Evidence { age: none, delay: 4 }, none)
  expect reader.answer(request_in(actions, 1), 1, 99_000, 100_204) is [:finish(:met(delivery))]
    and delivery.source == 1
    and delivery.evidence.age == 1204
}

fn quartz(version: Int) -> Edit {
  Edit { sample: "quartz", text: "", writer: 0, made_at: 0, version }
}

// Gives the reader a perfectly fresh reply, with this version of the note.
fn Reader.show(
  edit self,
  request: Request,
  source: Source,
  version: Int,
  now: Millis,
) -> List<Action> {
  @receive(request, Reply { source, answer: Answer { note: quartz(version), as_of: now } }, now)
}

test "a mark is the winner of what was saved and handed over, and a late reply doesn't count" {
  handed = each(4, 6)
  var reader = informed_reader()
  reader.note_saved(quartz(5))
  request = request_in(reader.start("quartz", 1000).1, 0)
  expect reader.show(request, 0, handed, 1004) is [:finish(:met(_))]
  expect reader.show(request, 0, 9, 1005).is_empty()
  expect reader.mark("quartz") == quartz(max(5, handed)) and reader.mark("opal") is none
}

// Returns a steady reader whose mark is version 5, by writer 0. Her replicas answer in 4ms, 100ms,
// 150ms and `last_delay`, and the last one is `last_writer`.
fn steady_reader(last_writer: Writer, last_delay: Millis) -> Reader {
  ranked = [Wish { under: none, within: 500, is_steady: true }, Wish { under: none, within: 900 }]
  var reader = Reader.new(ranked, 0, [1, none, none, last_writer])
  for source, delay in [4, 100, 150, last_delay] { reader.receive_status(source, 0, 0, delay) }
  reader.note_saved(quartz(5))
  reader
}

fn sources_asked(actions: [Action]) -> List<Source> {
  actions.filter_map(action => if action is :ask(choice, _) { choice.source } else { none })
}

fn Reader.asks_after_behind(edit self) -> List<Source> {
  first = request_in(@start("quartz", 1000).1, 0)
  sources_asked(@show(first, 0, 4, 1004))
}

test "after a reply that's behind, the mark's site is next, if it's in reach and as promising" {
  (writer, delay, next) = each((0, 496, 3), (0, 497, 1), (2, 200, 1))
  var reader = steady_reader(writer, delay)
  expect reader.asks_after_behind() == [next]

  // Another read starts with the quickest again.
  expect sources_asked(reader.start("quartz", 1005).1) == [0]
}

test "a missed reply still counts against the mark's site" {
  var reader = steady_reader(0, 200)
  reader.known[3].note_miss()
  expect reader.asks_after_behind() == [1]
}

test "silence doesn't send a read to the mark's site, and a later reply that's behind does" {
  var reader = steady_reader(0, 200)
  (id, _) = reader.start("quartz", 1000)
  second = request_in(reader.wake(id, 1018), 1)
  expect sources_asked(reader.show(second, 1, 4, 1118)) == [3]
}
