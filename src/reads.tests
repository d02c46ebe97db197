const ranked: List<Wish> = [
  Wish { under: 1000, within: 500 },
  Wish { under: 60_000, within: 300 },
  Wish { under: none, within: 200 },
]

const mounted = Edit { sample: "quartz", text: "mounted", writer: 0, made_at: 0, version: 0 }

// Returns a read that began at 100 seconds, and has had a reply with each of these times.
fn read_with(times: [Millis?], skew: Millis = 0, note: Edit? = none) -> Read {
  var asked = Read.new(ranked, skew, 100_000)
  for source, as_of in times {
    asked.receive(Reply { source, answer: Answer { note, as_of } })
  }

  asked
}

test "the freshest reply is handed over, in whichever order they came" {
  expect read_with([none, 99_500, 50_000, none]).outcome(100_100) == :met(Delivery {
    rank: 0,
    evidence: Evidence { age: 600, delay: 100 },
    source: 1,
    note: none,
  })
}

test "an answer goes on aging while it's held" {
  held = read_with([99_100])
  expect held.label(100_099) == 0 and held.label(100_100) == 1
}

test "doubt about the clocks counts against an answer" {
  expect read_with([99_500], skew: 499).label(100_000) == 0
  expect read_with([99_500], skew: 500).label(100_000) == 1
}

test "a read fails if no reply came, or if none meets a wish" {
  expect read_with([]).outcome(100_500) == :failed(500, none)
  expect read_with([50_000]).outcome(100_500) == :failed(500, Evidence { age: 50_500, delay: 500 })
}

test "a read ends before the answer in hand would lapse" {
  expect read_with([]).cutoff(100_010) == 100_500
  expect read_with([99_900]).cutoff(100_010) == 100_010               // Nothing could be better.
  expect read_with([none], note: mounted).cutoff(100_010) == 100_200  // It would be too late.
  expect read_with([40_100]).cutoff(100_010) == 100_099               // It would be too old.
}

test "no note meets a wish only if its age is known" {
  expect read_with([none]).label(100_010) is none and read_with([none]).cutoff(100_010) == 100_500
  expect read_with([0]).label(100_010) == 2
}

// Returns which of two replies is kept. Each is given as its note and its time.
fn kept(first: (Edit?, Millis?), second: (Edit?, Millis?)) -> Source? {
  var asked = read_with([first.1], note: first.0)
  asked.receive(Reply { source: 1, answer: Answer { note: second.0, as_of: second.1 } })
  asked.freshest?.source
}

test kept {
  (none, none), (mounted, none)    => 1
  (mounted, none), (none, none)    => 0
  (mounted, none), (mounted, none) => 0
  (mounted, none), (none, 0)       => 1
  (none, 0), (mounted, none)       => 0
  (none, 0), (mounted, 0)          => 0
}

test "a fresher reply that's behind is only handed over under a wish that isn't steady" {
  steady_then_any = [
    Wish { under: none, within: 100, is_steady: true },
    Wish { under: none, within: 200 },
  ]
  mark = Edit { ..mounted, writer: 1 }  // It only wins on the tie.
  var replies: List<Reply> = [
    Reply { source: 0, answer: Answer { note: mounted, as_of: 900 } },
    Reply { source: 1, answer: Answer { note: mark, as_of: 800 } },
    Reply { source: 2, answer: Answer { note: Edit { ..mark, version: 1 }, as_of: 700 } },
  ]
  var asked = Read.new(steady_then_any, 0, 1000, mark)
  for at in [each(0..3), each(0..2), 0] { asked.receive(replies.remove(at)) }

  expect asked.outcome(1100) is :met(early)
    and (early.rank, early.source, early.evidence.is_behind) == (0, 1, false)
  expect asked.outcome(1101) is :met(late)
    and (late.rank, late.source, late.evidence.is_behind) == (1, 0, true)
  expect asked.outcome(1201) == :failed(201, Evidence { age: 301, delay: 201, is_behind: true })
}

test "a read ends before its steady answer would lapse, though a fresher reply is behind" {
  var asked = Read.new(ranked.map(wish => Wish { ..wish, is_steady: true }), 0, 100_000, mounted)
  asked.receive(Reply { source: 0, answer: Answer { note: mounted, as_of: 40_100 } })
  asked.receive(Reply { source: 1, answer: Answer { note: none, as_of: 100_000 } })
  expect asked.label(100_010) == 1 and asked.cutoff(100_010) == 100_099
}
