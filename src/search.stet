// Whom one read asks, and when it falls back to another replica. This is guesswork, so it can make
// a read slower or staler than it might have been, but `Read` alone decides what's promised.
part fallback

import ./estimates { Estimate, Forecast }
import ./millis { Millis }
import ./reads { Outcome, Read, Source }
import ./wishes { Evidence, Rank, satisfies }

// The least time between two requests to one replica, and the most that a long shot holds up
// others.
const short_pause = 100

// A replica that has replied can only do better once it has had news, so it's left alone for
// longer.
const pause_after_reply = 1000

pub type Search {
  contacts: Map<Source, Contact> = Map(),
  mark_source: Source?,           // where the read's mark was saved, if the reader can ask there
  has_been_behind: Bool = false,  // whether any reply has
}

// What a read knows of a replica that it has asked, once or more.
type Contact {
  request_count: Size = 1,
  has_replied: Bool = false,  // to any of those requests
  latest: Attempt,
}

// One request to a replica.
type Attempt {
  hope: Rank?,
  is_open: Bool = true,
  due_at: Millis,    // After that, it's a miss, though a late reply is still used.
  retry_at: Millis,  // The replica isn't asked again before then.

  // From these, src/fallback.stet works out how long it holds up the other replicas.
  usual_wait_until: Millis,
  hurried_to: Millis = Int.max_value(),  // never, until the read is hurried
  is_first_round: Bool,                  // whether it was sent as the read began
  expected_at: Millis?,                  // when its reply should come, with no margin
}

// A replica to ask, and the highest wish that it's expected to meet.
pub data Choice { source: Source, forecast: Forecast, hope: Rank? }

pub type Next = wait(until: Millis) | done(Outcome)
pub data Progress { choices: List<Choice> = [], next: Next }

pub fn Search.new(mark_source: Source? = none) -> Search { Search { mark_source } }

// Returns how many different replicas have been asked.
pub fn Search.asked_count(self) -> Size { @contacts.size }

// Stops waiting for a replica, and returns the wish that it was expected to meet.
pub fn Search.note_reply(edit self, source: Source, now: Millis) -> Rank? {
  edit contact = @contacts.get(source) else return none
  contact.latest.is_open = false
  contact.has_replied = true
  contact.latest.retry_at = max(contact.latest.retry_at, now + pause_after_reply)
  contact.latest.hope
}

// Call this for a reply that's behind. The site that saved the mark can't be, so from now on it
// counts as the quickest.
pub fn Search.note_behind(edit self) { @has_been_behind = true }

// Stops waiting for the replicas that are overdue, and returns them.
pub fn Search.close_overdue(edit self, now: Millis) -> List<Source> {
  var overdue = List<Source>()
  for source, edit contact in @contacts {
    if contact.latest.is_open and now >= contact.latest.due_at {
      contact.latest.is_open = false
      overdue.push(source)
    }
  }

  overdue
}

// Whether a replica that has been measured should meet a wish above `held`, if it's asked at
// `time`.
spec fn should_beat(held: Rank, asked: Read, forecast: Forecast, time: Int) -> Bool {
  forecast is :expected(evidence) and any rank, wish in asked.wishes {
    rank < held
      and satisfies(evidence, wish)
      and time + evidence.delay <= asked.started_at + wish.within
  }
}

// Whether a replica that has sent this read no reply should meet a wish above `held`, if it's asked
// as soon as any pause is over.
spec fn Search.has_prospect(self, held: Rank, asked: Read, known: [Estimate], now: Int) -> Bool {
  any source in 0..known.size {
    match @contacts.get(source) {
      some(contact) => not contact.has_replied
        and should_beat(held, asked, known[source].forecast(), max(now, contact.latest.retry_at))
      none => should_beat(held, asked, known[source].forecast(), now)
    }
  }
}

// Call this when the read starts, after each reply, and when the wait that it last returned is
// over.
pub fn Search.advance(edit self, asked: Read, known: [Estimate], now: Millis) -> Progress {
  claim if result.next is :done(outcome) {
    outcome == asked.outcome(now) and result.choices.is_empty()
  }

  claim if result.next is :wait(until) { now < until <= asked.cutoff(now) }
  claim if result.next is :done(outcome) { asked.is_told_truly(outcome, now) }
  claim if result.next is :wait(until) { asked.may_wait(now, until) }
  claim if result.next is :done(:failed(_, _)) {
    every wish in asked.wishes { now >= asked.started_at + wish.within }
  }

  // The harm: a read runs out waiting for one replica, and another could have answered. So with
  // nothing in hand, it waits into the second half of its time only if every replica has been
  // asked, and none is due to be asked again.
  claim if result.next is :wait(until)
      and asked.label(now) is none
      and (every wish in asked.wishes { until > asked.started_at + wish.within / 2 }) {
    every source in 0..known.size {
      @contacts.get(source) is some(contact) and until <= contact.latest.retry_at
    }
  }

  // Nor does it wait away its last stand-in, however short the wish that it could meet.
  claim if result.next is :wait(until)
      and asked.label(now) is none
      and @has_stand_in(asked, known, now) {
    @has_stand_in(asked, known, until)
  }

  // Nor does it settle for an answer that would keep, while a higher wish has time and a prospect.
  claim if result.next is :done(_)
      and asked.label(now) is some(held)
      and asked.has_time_to_beat(held, now) {
    not @has_prospect(held, asked, known, now)
  }

  cutoff = asked.cutoff(now)
  if now >= cutoff { return Progress { next: :done(asked.outcome(now)) } }

  held = asked.label(now)
  var choices = List<Choice>()
  loop {
    @hurry(asked, known, held, now)
    if @is_waiting(asked, held, now) { break }
    choice = @choose(asked, known, held, now) else break
    @note_request(choice, asked, known, now)
    choices.push(choice)
  }

  if held is some(rank) and not @is_hopeful(asked, known, rank, now) {
    return Progress { next: :done(asked.outcome(now)) }
  }

  halfway = asked.halfway()
  latest = if now < halfway < cutoff { halfway } else { cutoff }
  Progress { choices, next: :wait(@next_timer(now, latest)) }
}

// Whether this request is still open, and its reply should improve on the answer in hand.
fn Attempt.is_awaited(self, held: Rank?) -> Bool { @is_open and is_worth_it(@hope, held) }

// Returns when this replica may be asked again. With an answer in hand, one that has replied never
// is.
fn Contact.next_turn(self, held: Rank?, now: Millis) -> Millis? {
  if @has_replied and held is not none { none } else { max(now, @latest.retry_at) }
}

// Whether a request holds up all others for now. An estimate can be wrong by more than the whole
// wait, so none does after halfway.
fn Search.is_waiting(self, asked: Read, held: Rank?, now: Millis) -> Bool {
  claim if result {
    now < asked.halfway() and any _, contact in @contacts {
      now < contact.latest.fall_back_at()
        and contact.latest.is_open
        and is_worth_it(contact.latest.hope, held)
    }
  }

  @contacts.any(
    (_, contact) => contact.latest.is_awaited(held) and now < contact.latest.fall_back_at()
  ) and now < asked.halfway()
}

// Whether a replica that has been asked should yet do better than `held`, in the reply that's
// awaited or on its next turn.
fn Search.is_hopeful(self, asked: Read, known: [Estimate], held: Rank, now: Millis) -> Bool {
  claim if not result {
    every source, contact in @contacts {
      not (contact.latest.is_open and is_worth_it(contact.latest.hope, held))
        and (contact.has_replied
          or not should_beat(
            held,
            asked,
            known[source].forecast(),
            max(now, contact.latest.retry_at),
          ))
    }
  }

  @contacts.any((source, contact) => {
    if contact.latest.is_awaited(held) { return true }
    turn = contact.next_turn(held, now) else return false
    is_worth_it(hope_for(asked, known[source].forecast(), turn), held)
  })
}

// Returns the first time after `now` at which a request needs attention, or else `latest`.
fn Search.next_timer(self, now: Millis, latest: Millis) -> Millis {
  claim if now < latest { now < result <= latest }
  claim every _, contact in @contacts {
    if now < contact.latest.retry_at { result <= contact.latest.retry_at }
  }

  claim every _, contact in @contacts {
    if now < contact.latest.fall_back_at() { result <= contact.latest.fall_back_at() }
  }

  var until = latest
  for _, contact in @contacts {
    attempt = contact.latest
    if now < attempt.fall_back_at() < until { until = attempt.fall_back_at() }
    if now < attempt.due_at < until { until = attempt.due_at }
    if now < attempt.retry_at < until { until = attempt.retry_at }
  }

  until
}

// With nothing in hand, even a replica that looks hopeless is worth trying, as estimates can be
// wrong.
fn is_worth_it(hope: Rank?, held: Rank?) -> Bool {
  held_rank = held else return true
  hope is some(rank) and rank < held_rank
}

// Returns the highest wish that a replica would probably meet if it were asked at `time`. One that
// has never answered gets the benefit of the doubt.
fn hope_for(asked: Read, forecast: Forecast, time: Millis) -> Rank? {
  claim every held: Rank {
    if should_beat(held, asked, forecast, time) { result is some(rank) and rank < held }
  }

  expected = match forecast {
    :expected(evidence) => evidence
    :unknown => Evidence { age: 0, delay: 0 }
    :silent => return none
  }

  wishes.label(asked.wishes, Evidence {
    ..expected,
    delay: time - asked.started_at + expected.delay,
  })
}

// Returns the best of the replicas whose turn has come and that are worth asking.
fn Search.choose(self, asked: Read, known: [Estimate], held: Rank?, now: Millis) -> Choice? {
  claim if result is none and held is none {
    every source in 0..known.size {
      @contacts.get(source) is some(contact) and now < contact.latest.retry_at
    }
  }

  claim if result is none and held is some(rank) {
    every source in 0..known.size {
      @contacts.has(source) or not should_beat(rank, asked, known[source].forecast(), now)
    }
  }

  var choices = List<Choice>()
  for source, estimate in known {
    invariant if choices.is_empty() and held is some(rank) {
      every earlier in 0..source {
        @contacts.has(earlier) or not should_beat(rank, asked, known[earlier].forecast(), now)
      }
    }

    if @contacts.get(source) is some(contact) and contact.next_turn(held, now) != now { continue }
    forecast = estimate.forecast()
    hope = hope_for(asked, forecast, now)
    if is_worth_it(hope, held) { choices.push(Choice { source, forecast, hope }) }
  }

  choices.min_by(choice => @place_in_line(choice, asked, known))
}

// Those that were asked least come first, and then those that should meet a higher wish, those that
// have missed fewer replies, and the quicker ones.
fn Search.place_in_line(
  self,
  choice: Choice,
  asked: Read,
  known: [Estimate],
) -> (Int, Int, Int, Int) {
  (
    @request_count(choice.source),
    choice.hope else asked.wishes.size,
    known[choice.source].misses,
    @slowness(choice),
  )
}

// This only orders the replicas. Their timing goes by the estimates.
fn Search.slowness(self, choice: Choice) -> Int {
  if @has_been_behind and @mark_source == choice.source { return Int.min_value() }
  if choice.forecast is :expected(evidence) { evidence.delay } else { Int.max_value() }
}

fn Search.request_count(self, source: Source) -> Size {
  @contacts.get(source)?.request_count else 0
}

fn Search.note_request(edit self, choice: Choice, asked: Read, known: [Estimate], now: Millis) {
  due_at = now + known[choice.source].timeout()

  // The pause grows with the wait so far, so that a long read doesn't flood a lagging replica.
  pause = max(short_pause, (now - asked.started_at) / 2)
  latest = Attempt {
    hope: choice.hope,
    due_at,
    retry_at: max(due_at, now + pause),
    usual_wait_until: @usual_wait_until(choice, due_at, asked, known, now),
    is_first_round: now <= asked.started_at,
    expected_at: if choice.forecast is :expected(evidence) { now + evidence.delay } else { none },
  }

  if edit @contacts.get(choice.source) is some(contact) {
    contact.request_count += 1
    contact.latest = latest
  } else {
    @contacts[choice.source] = Contact { latest }
  }
}
