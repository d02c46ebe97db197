// The rules that a reader's client follows. It's given its clock's reading, and returns what to do.
// Its reads may overlap, and share what it has learned about the replicas.
import ./estimates { Estimate }
import ./feeds { Edit, Writer }
import ./millis { Millis }
import ./reads { Delivery, Outcome, Read, Reply, Source, reaches_mark }
import ./search { Choice, Next, Search }
import ./wishes { Evidence, Rank, Wish }

pub type ReadId = Size  // A reader numbers its reads from 1.

// A replica sends this back with its answer.
pub data Request { id: ReadId, sample: Text, asked_at: Millis }

pub type Action =
  | ask(Choice, Request)
  | wake_at(Millis)
  | finish(Outcome)
  // These two only explain what the reader is doing.
  | note_overdue(Source)
  | note_disappointment(Source, Evidence, Rank?)

pub type Reader {
  wishes: List<Wish>,
  skew: Millis,
  writers: List<Writer?>,  // by Source
  known: List<Estimate>,   // by Source
  pending: Map<ReadId, Pending> = Map(),
  last_id: ReadId = 0,
  marks: Map<Text, Edit> = Map(),  // by sample
}
  claim every id, pending in @pending {
    id <= @last_id and pending.asked.wishes == @wishes and pending.asked.skew == @skew
  }

  claim every method {
    @wishes == old @wishes and @skew == old @skew and @last_id >= old @last_id
  }

  // No mark is ever lost or lowered.
  claim every method {
    every sample, mark in old @marks { reaches_mark(@marks.get(sample), mark) }
  }

type Pending { sample: Text, asked: Read, search: Search, wake_at: Millis }

// Whether this read still has a stand-in when its timer is due, if it has one and needs one now.
spec fn Pending.keeps_a_stand_in(self, known: [Estimate], now: Int) -> Bool {
  (any wish in @asked.wishes { @asked.can_meet(wish, now) })
    or not @search.has_stand_in(@asked, known, now)
    or @search.has_stand_in(@asked, known, @wake_at)
}

// Whether `actions` are a fair next step for the read `id`, which stands at `asked`. Its last
// action either ends it truthfully, or sets a timer that it can safely wait for.
spec fn Reader.has_advanced(self, id: ReadId, asked: Read, actions: [Action], now: Int) -> Bool {
  last = actions.last() else return false
  if any i in 0..actions.size - 1 { actions[i] is :finish(_) | :wake_at(_) } { return false }

  match last {
    :finish(outcome) => not @pending.has(id)
      and asked.is_told_truly(outcome, now)
      and (outcome is :met(_)
        or every wish in asked.wishes { now >= asked.started_at + wish.within })
    :wake_at(until) => @pending.get(id) is some(pending)
      and pending.asked == asked
      and pending.wake_at == until
      and asked.may_wait(now, until)
      and pending.keeps_a_stand_in(@known, now)
    else => false
  }
}

// Whether `actions` leave the read `id`, which stands at `asked`, to a timer that's due at once.
// That's not allowed once it can meet its first wish.
spec fn Reader.has_deferred(self, id: ReadId, asked: Read, actions: [Action], now: Int) -> Bool {
  not asked.is_highest_met(0, now)
    and actions.last() == :wake_at(now)
    and only_explain(actions[..actions.size - 1])
    and @pending.get(id) is some(pending)
    and pending.asked == asked
    and pending.wake_at == now
}

// Whether `actions` neither ask, wait nor finish.
spec fn only_explain(actions: [Action]) -> Bool {
  every i in 0..actions.size {
    actions[i] is :note_disappointment(_, _, _) | :note_overdue(_)
  }
}

spec fn Reader.has_same_reads_as(self, before: Reader, except: ReadId) -> Bool {
  every id: ReadId {
    id == except or identical(@pending.get(id), before.pending.get(id))
  }
}

spec fn note_handed_over(actions: [Action]) -> Edit? {
  if actions.last() is some(:finish(:met(delivery))) { delivery.note } else { none }
}

// Whether the marks are as they were `before`, except that `note` has replaced one that it beats,
// or become its sample's first.
spec fn Reader.has_marked(self, before: Reader, note: Edit?) -> Bool {
  every sample: Text {
    if note is some(seen)
        and seen.sample == sample
        and not reaches_mark(before.marks.get(sample), note) {
      @marks.get(sample) == note
    } else {
      @marks.get(sample) == before.marks.get(sample)
    }
  }
}

// `writers` says which writer each replica that it can ask is, or none for a mirror.
pub fn Reader.new(wishes: [Wish], skew: Millis, writers: [Writer?]) -> Reader {
  claim result.wishes == wishes and result.skew == skew and result.pending.is_empty()
  claim result.marks.is_empty()

  Reader {
    wishes: copy wishes,
    skew,
    writers: copy writers,
    known: List.filled(writers.size, Estimate.new()),
  }
}

// Returns the winner among the notes of `sample` that this reader has saved or been handed.
pub fn Reader.mark(self, sample: Str) -> read Edit? { @marks.get(sample) }

// Call this once a writer has saved an edit of this reader's.
pub fn Reader.note_saved(edit self, change: Edit) {
  claim identical(@pending, old @pending) and @has_marked(old self, change)

  feeds.keep_if_winner(edit @marks, change)
}

pub fn Reader.start(edit self, sample: Str, now: Millis) -> (ReadId, List<Action>) {
  claim result.0 == old @last_id + 1 and @last_id == result.0
  claim @has_advanced(
    result.0,
    Read.new(@wishes, @skew, now, (old self).mark(sample)),
    result.1,
    now,
  )
  claim @has_same_reads_as(old self, except: result.0)
  claim @has_marked(old self, note_handed_over(result.1))

  @last_id += 1
  id = @last_id
  asked = Read.new(@wishes, @skew, now, @mark(sample))
  mark_source = if asked.mark is some(mark) { @writers.find(mark.writer) } else { none }
  @pending[id] = Pending { sample, asked, search: Search.new(mark_source), wake_at: now }
  (id, @advance(id, now))
}

// A reply that comes after its read has ended still improves the estimates.
pub fn Reader.receive(edit self, request: Request, sent: Reply, now: Millis) -> List<Action> {
  spec credible = sent.credible_part(now, old @skew)

  // Every reply to an open read is weighed, however long it took, and an ended read stays ended.
  claim match (old @pending).get(request.id) {
    some(pending) => @has_advanced(request.id, pending.asked.with_reply(credible), result, now)
      or @has_deferred(request.id, pending.asked.with_reply(credible), result, now)
    none => result.is_empty() and not @pending.has(request.id)
  }

  claim @has_same_reads_as(old self, except: request.id)
  claim @has_marked(old self, note_handed_over(result))

  // The harm: a reply ends a read below its first wish, though another that's just as early would
  // have done better.
  claim if result.last() is some(:finish(outcome)) {
    outcome is :met(delivery) and delivery.rank == 0
  }

  reply = sent.credible_part(now, @skew)
  @receive_status(reply.source, request.asked_at, reply.answer.as_of, now)
  edit pending = @pending.get(request.id) else return []
  pending.asked.receive(reply)
  hope = pending.search.note_reply(reply.source, now)

  var actions = List<Action>()
  evidence = pending.asked.evidence(reply.answer, now)
  if evidence.is_behind { pending.search.note_behind() }
  rank = pending.asked.label_for(reply.answer, now)
  if (rank else @wishes.size) > (hope else @wishes.size - 1) {
    actions.push(:note_disappointment(reply.source, evidence, rank))
  }

  match pending.step_after_reply(request.id, edit @known, edit actions, now) {
    :wait(until) => actions.push(pending.set_timer(until))
    :done(outcome) => actions.push(@finish(request.id, outcome))
  }

  actions
}

// Call this after all the replies of its millisecond. Timers are never canceled, so this ignores
// one that a reply has overtaken.
pub fn Reader.wake(edit self, id: ReadId, now: Millis) -> List<Action> {
  claim if (old @pending).get(id) is some(pending) and now >= pending.wake_at {
    @has_advanced(id, pending.asked, result, now)
  } else {
    result.is_empty() and identical(self, old self)
  }

  claim @has_same_reads_as(old self, except: id)
  claim @has_marked(old self, note_handed_over(result))

  if @pending.get(id) is some(pending) and now >= pending.wake_at { @advance(id, now) } else { [] }
}

// Call this on asking every replica for its status, which keeps estimates current between reads.
pub fn Reader.note_probes(edit self) {
  claim identical(@pending, old @pending) and identical(@marks, old @marks)

  for edit estimate in @known { estimate.note_probe() }
}

pub fn Reader.receive_status(
  edit self,
  source: Source,
  asked_at: Millis,
  as_of: Millis?,
  now: Millis,
) {
  claim identical(@pending, old @pending) and identical(@marks, old @marks)

  age = wishes.oldest_possible_age(wishes.credible_time(as_of, now, @skew), now, @skew)
  @known[source].note_reply(asked_at, now, age)
}

// Returns the open reads that have yet to ask some replica.
pub fn Reader.searching_reads(self) -> List<ReadId> {
  @pending.filter_map((id, pending) => if pending.search.asked_count() < @known.size {
    id
  } else {
    none
  })
}

// Call this for each of `searching_reads` after a probe's status. If, by the new estimates, the
// read's timer would come too late for any stand-in, it gets one that's due at once.
pub fn Reader.review_timer(edit self, id: ReadId, now: Millis) -> List<Action> {
  claim (old @pending).get(id) is some(before)
    and @pending.get(id) is some(pending)
    and if result.is_empty() {
      identical(pending, before) and pending.keeps_a_stand_in(@known, now)
    } else {
      identical(pending, Pending { ..before, wake_at: now }) and result == [:wake_at(now)]
    }

  claim @has_same_reads_as(old self, except: id) and identical(@marks, old @marks)

  edit pending = @pending.get(id) else panic("only a pending read is reviewed")
  is_too_late = pending.search.would_wait_too_long(pending.asked, @known, now, pending.wake_at)
  if is_too_late { [pending.set_timer(now)] } else { [] }
}

// Moves a read on as it starts, or when its timer is due.
fn Reader.advance(edit self, id: ReadId, now: Millis) -> List<Action> {
  claim (old @pending).get(id) is some(pending) and @has_advanced(id, pending.asked, result, now)
  claim @has_same_reads_as(old self, except: id) and @last_id == old @last_id
  claim @has_marked(old self, note_handed_over(result))

  edit pending = @pending.get(id) else panic("only a pending read is advanced")
  var actions = List<Action>()
  match pending.step(id, edit @known, edit actions, now) {
    :wait(until) => actions.push(pending.set_timer(until))
    :done(outcome) => actions.push(@finish(id, outcome))
  }

  actions
}

// Gives up on the replies that are overdue, and sends the requests that are due. It's left to the
// caller to wait or to finish, as the result says. It's inline because long reads run it millions
// of times.
inline fn Pending.step(
  edit self,
  id: ReadId,
  edit known: List<Estimate>,
  edit actions: List<Action>,
  now: Millis,
) -> Next {
  claim if result is :done(_) and only_explain(old actions) { only_explain(actions) }

  for source in @search.close_overdue(now) {
    known[source].note_miss()
    actions.push(:note_overdue(source))
  }

  progress = @search.advance(@asked, known, now)
  for choice in progress.choices {
    invariant every i in (old actions).size..actions.size {
      actions[i] is not :finish(_) | :wake_at(_)
    }

    actions.push(:ask(choice, Request { id, sample: @sample, asked_at: now }))
  }

  progress.next
}

// Like `step`, but a better reply may yet come in this same millisecond. So whatever that reply
// could make needless or wrong is left to a timer for `now`, which comes after them all.
fn Pending.step_after_reply(
  edit self,
  id: ReadId,
  edit known: List<Estimate>,
  edit actions: List<Action>,
  now: Millis,
) -> Next {
  claim if result == :wait(now) and only_explain(old actions) {
    only_explain(actions) and not @asked.is_highest_met(0, now)
  }

  after_other_replies: Next = :wait(now)

  // On a higher wish's deadline, only such a reply can still meet it, so the whole step waits.
  if @asked.is_on_deadline(now) { return after_other_replies }

  // At any other time, requests go out at once, and only an ending below the first wish waits.
  next = @step(id, edit known, edit actions, now)
  if next is :done(outcome) and not is_first_wish(outcome) { after_other_replies } else { next }
}

// Ends a read, and raises the mark to the note that's handed over.
fn Reader.finish(edit self, id: ReadId, take outcome: Outcome) -> Action {
  _ = @pending.swap_remove(id)
  if outcome is :met(delivery) and delivery.note is some(note) {
    feeds.keep_if_winner(edit @marks, note)
  }

  :finish(outcome)
}

fn Pending.set_timer(edit self, time: Millis) -> Action {
  @wake_at = time
  :wake_at(time)
}

fn is_first_wish(outcome: Outcome) -> Bool { outcome is :met(delivery) and delivery.rank == 0 }

// Whether the mark is at least as good as `seen`. That's so from when a note is saved or handed
// over, as no mark is lowered.
pub spec fn Reader.remembers(self, seen: Edit) -> Bool {
  reaches_mark(@marks.get(seen.sample), seen)
}

// The harm that a steady wish guards against: going back behind a note that I've saved or read.
// `reader` is the client as the read began. Nothing here assumes anything of a clock or a replica.
pub proof fn a_steady_note_never_goes_back(
  reader: Reader,
  seen: Edit,
  asked: Read,
  delivery: Delivery,
  now: Millis,
) {
  require reader.remembers(seen)
  require asked.mark
    == Read.new(asked.wishes, asked.skew, asked.started_at, reader.mark(seen.sample)).mark
  require asked.is_told_truly(:met(delivery), now)

  claim if asked.wishes[delivery.rank].is_steady {
    delivery.note is some(note) and not seen.beats(note)
  }
}

// `Replica.write` beats the mark that it's given, and so everything that the mark stands for.
pub proof fn a_write_beats_all_that_was_seen(reader: Reader, seen: Edit, written: Edit) {
  require reader.remembers(seen)
  require if reader.mark(seen.sample) is some(mark) { written.beats(mark) }

  claim written.beats(seen)
}
