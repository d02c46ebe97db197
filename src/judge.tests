// Judges each read of a run against the spec's words. It goes by the replies that reached the read
// and the edits that were really made, and not by what the client said of them.
import ./audit { Finding }
import ./feeds { Edit }
import ./journal { Entry, ReadStep }
import ./millis { Millis }
import ./reads { Delivery }
import ./scenario { ReaderId, Scenario, SiteId }
import ./simulation { Arrival, Watched }
import ./wishes { Evidence, Wish }

// With clocks that differ by more than the skew, a label still has to follow from its evidence, but
// the notes may be older than it says.
pub fn check_reads(plan: Scenario, watched: Watched, is_within_skew: Bool = true) {
  for index in 0..watched.entries.size {
    case = gather_case(plan, watched, index) else continue
    case.check_ends_once()
    case.check_no_reply_is_wasted()
    case.check_no_answer_is_downgraded()
    match case.ending {
      :met(site, delivery, finding) => {
        case.check_label(delivery)
        case.check_freshest_is_handed_over(site, delivery)
        case.check_note_is_real(delivery, watched.entries)
        case.check_steadiness(delivery)
        if is_within_skew {
          case.check_no_old_edit_is_missing(delivery, finding, watched.entries)
        }
      }
      :failed(waited, closest) => {
        case.check_fails_only_after_trying_all(waited)
        case.check_failure_tells_of_freshest(closest)
      }
      else => panic("a read's last step is its ending")
    }
  }
}

// All that bears on one read. Its times are the true ones.
type Case {
  sample: Text,
  ranked: List<Wish>,
  sites: List<SiteId>,  // by Source
  allowance: Millis,    // the reader's clock offset and the skew, which she adds to every age
  began_at: Millis,
  ended_at: Millis,
  steps: List<(Millis, ReadStep)>,
  ending: ReadStep,
  seen: List<Edit>,  // the notes that a reply can be behind
  arrivals: List<Arrival>,
}

// Returns the read that begins with the entry at `index`, if one does.
fn gather_case(plan: Scenario, watched: Watched, index: Size) -> Case? {
  began = watched.entries[index]
  :reading(id, read_id, :began(sample)) = began.what else return none
  person = plan.readers[id]
  steps = watched.entries.filter_map(entry => match entry.what {
    :reading(who, which, step) if who == id and which == read_id => (entry.at, step)
    else => none
  })

  (ended_at, ending) = steps[steps.size - 1]
  wants_steady = person.wishes.any(wish => wish.is_steady)

  // Only a read that met its first wish may end before its last millisecond does.
  is_best = ending is :met(_, delivery, _) and delivery.rank == 0
  arrivals = (watched.arrivals.get((id, read_id)) else []).filter(
    arrival => arrival.was_read_open or (arrival.at == ended_at and not is_best)
  )

  Case {
    sample,
    ranked: person.wishes,
    sites: [person.site] + plan.neighbors(person.site),
    allowance: person.clock_offset + plan.settings.skew,
    began_at: began.at,
    ended_at,
    steps,
    ending,
    seen: if wants_steady { notes_seen(watched.entries[..index], id, sample) } else { [] },
    arrivals,
  }
}

fn Case.check_ends_once(self) {
  expect @steps.count(((_, step)) => step is :met(_, _, _) | :failed(_, _)) == 1
}

// The label is as high as any reply could have had when it came, or at any time since.
fn Case.check_no_reply_is_wasted(self) {
  for arrival in @arrivals {
    note = arrival.reply.answer.note
    if note is none and @age(arrival, arrival.at) is none { continue }
    for time in [arrival.at, @ended_at] {
      if @highest_met(note, @age(arrival, time), time) is some(rank) {
        expect @ending is :met(_, delivery, _) and delivery.rank <= rank
      }
    }
  }
}

// A reply that met a lower wish than was hoped for is the least that the read ends with.
fn Case.check_no_answer_is_downgraded(self) {
  for (_, step) in @steps {
    if step is :disappointed(_, _, some(held)) {
      expect @ending is :met(_, delivery, _) and delivery.rank <= held
    }
  }
}

fn Case.check_label(self, delivery: Delivery) {
  expect delivery.evidence.delay == @ended_at - @began_at
  expect delivery.evidence.is_behind == @is_behind(delivery.note)
  expect delivery.rank == @highest_met(delivery.note, delivery.evidence.age, @ended_at)
}

// What's handed over is the freshest of the replies that meet its wish.
fn Case.check_freshest_is_handed_over(self, site: SiteId, delivery: Delivery) {
  is_steady = @ranked[delivery.rank].is_steady
  by_freshness = @arrivals_by_freshness()
  best = by_freshness.first_where(each => not (is_steady and @is_behind(each.reply.answer.note)))
  expect best is some(arrival)
    and @sites[arrival.reply.source] == site
    and arrival.reply.answer.note == delivery.note
    and @age(arrival, @ended_at) == delivery.evidence.age
}

// Somebody wrote the note, for this sample, and "no note" comes with an age.
fn Case.check_note_is_real(self, delivery: Delivery, entries: [Entry]) {
  expect delivery.note is not none or delivery.evidence.age is not none
  if delivery.note is some(note) {
    expect note.sample == @sample
      and entries.any(entry => entry.what is :edited(_, made, _) and made == note)
  }
}

fn Case.check_steadiness(self, delivery: Delivery) {
  if not @ranked[delivery.rank].is_steady { return }
  expect @seen.all(before => delivery.note is some(note) and (note == before or note.beats(before)))
}

// The wish's limit and the age that's told are both promises, and the audit has to agree.
fn Case.check_no_old_edit_is_missing(self, delivery: Delivery, finding: Finding, entries: [Entry]) {
  expect finding.is_kept
  if @ranked[delivery.rank].under is some(limit) {
    @expect_edits_through(@ended_at - limit, delivery.note, entries)
  }

  if delivery.evidence.age is some(age) {
    @expect_edits_through(@ended_at - age - 1, delivery.note, entries)
  }
}

fn Case.expect_edits_through(self, time: Millis, shown: Edit?, entries: [Entry]) {
  due = winner_at(entries, @sample, time) else return
  expect shown is some(note) and (note.version, note.writer) >= (due.version, due.writer)
}

// It waited out its longest wish, and gave every replica at least half of that time to answer.
fn Case.check_fails_only_after_trying_all(self, waited: Millis) {
  longest = @ranked.map(wish => wish.within).max() else 0
  expect waited == @ended_at - @began_at and waited == longest
  for site in @sites {
    expect @steps.any(
      ((at, step)) => step is :asked(asked, _) and asked == site and at - @began_at <= longest / 2
    )
  }
}

fn Case.check_failure_tells_of_freshest(self, closest: Evidence?) {
  if closest is some(evidence) {
    expect @arrivals_by_freshness().first() is some(arrival)
      and @age(arrival, @ended_at) == evidence.age
      and evidence.is_behind == @is_behind(arrival.reply.answer.note)
  } else {
    expect @arrivals.is_empty()
  }
}

// Returns the age that the reader has to assume for a reply at `now`. It's unknown if it was below
// zero when the reply came.
fn Case.age(self, arrival: Arrival, now: Millis) -> Millis? {
  on_arrival = arrival.at + @allowance - try arrival.reply.answer.as_of
  if on_arrival < 0 { none } else { on_arrival + now - arrival.at }
}

// The sort is stable, so the first wins a tie.
fn Case.arrivals_by_freshness(self) -> List<Arrival> {
  @arrivals.sorted_by(arrival => match @age(arrival, @ended_at) {
    some(age) => (0, age)
    none => (if arrival.reply.answer.note is none { 2 } else { 1 }, 0)
  })
}

fn Case.is_behind(self, note: Edit?) -> Bool {
  shown = note else return not @seen.is_empty()
  @seen.any(earlier => (earlier.version, earlier.writer) > (shown.version, shown.writer))
}

// Returns the label for `note`, if it were handed over at `now` with this age.
fn Case.highest_met(self, note: Edit?, age: Millis?, now: Millis) -> Size? {
  @ranked.find_where(
    wish => now - @began_at <= wish.within
      and not (wish.is_steady and @is_behind(note))
      and (wish.under is none or (age is some(known) and known < (wish.under else 0)))
  )
}

// Returns the winner among the edits to `sample` that were made at or before `time`.
pub fn winner_at(entries: [Entry], sample: Str, time: Millis) -> Edit? {
  entries
    .filter_map(entry => if entry.at <= time and entry.what is :edited(_, change, _) {
      change
    } else {
      none
    })
    .filter(change => change.sample == sample)
    .max_by(change => (change.version, change.writer))
}

// Returns the notes of `sample` that reader `id` saved or was handed in `entries`.
pub fn notes_seen(entries: [Entry], id: ReaderId, sample: Str) -> List<Edit> {
  entries
    .filter_map(entry => match entry.what {
      :reading(who, _, :met(_, delivery, _)) if who == id => delivery.note
      :edited(_, change, author) if author == id => change
      else => none
    })
    .filter(note => note.sample == sample)
}
