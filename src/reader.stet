// The rules that a reader's client follows. It's given its clock's reading, and returns what to do.
// Its reads may overlap, and share what it has learned about the replicas.
import ./estimates { Estimate }
import ./millis { Millis }
import ./reads { Outcome, Read, Reply, Source }
import ./search { Choice, Search }
import ./wishes { Evidence, Rank, Wish }

pub type ReadId = Size  // A reader numbers its reads from 1.

// A replica sends this back with its answer.
pub data Request { id: ReadId, sample: Text, asked_at: Millis }

pub type Action =
  | ask(Choice, Request)
  | wake_at(Millis)
  | finish(Outcome)
  // These two only explain what the reader is doing.
  | note_overdue(Source)
  | note_disappointment(Source, Evidence, Rank?)

pub type Reader {
  wishes: List<Wish>,
  skew: Millis,
  known: List<Estimate>,  // by Source
  pending: Map<ReadId, Pending> = Map(),
  last_id: ReadId = 0,
}

type Pending { sample: Text, asked: Read, search: Search, wake_at: Millis }

pub fn Reader.new(wishes: [Wish], skew: Millis, source_count: Size) -> Reader {
  Reader { wishes: copy wishes, skew, known: List.filled(source_count, Estimate.new()) }
}

pub fn Reader.start(edit self, sample: Str, now: Millis) -> (ReadId, List<Action>) {
  @last_id += 1
  id = @last_id
  asked = Read.new(@wishes, @skew, now)
  @pending[id] = Pending { sample, asked, search: Search.new(), wake_at: now }
  (id, @advance(id, now))
}

// A reply that comes after its read has ended still improves the estimates.
pub fn Reader.receive(edit self, request: Request, reply: Reply, now: Millis) -> List<Action> {
  @receive_status(reply.source, request.asked_at, reply.answer.as_of, now)
  edit pending = @pending.get(request.id) else return []
  pending.asked.receive(reply)
  hope = pending.search.note_reply(reply.source, now)

  var actions = List<Action>()
  evidence = pending.asked.evidence(reply.answer, now)
  rank = wishes.label(@wishes, evidence)
  if (rank else @wishes.size) > (hope else @wishes.size - 1) {
    actions.push(:note_disappointment(reply.source, evidence, rank))
  }

  actions + @advance(request.id, now)
}

// Timers are never canceled, so this ignores one that a reply has overtaken.
pub fn Reader.wake(edit self, id: ReadId, now: Millis) -> List<Action> {
  if @pending.get(id) is some(pending) and now >= pending.wake_at { @advance(id, now) } else { [] }
}

// Call this on asking every replica for its status, which keeps estimates current between reads.
pub fn Reader.note_probes(edit self) {
  for edit estimate in @known { estimate.note_probe() }
}

pub fn Reader.receive_status(
  edit self,
  source: Source,
  asked_at: Millis,
  as_of: Millis?,
  now: Millis,
) {
  @known[source].note_reply(asked_at, now, wishes.oldest_possible_age(as_of, now, @skew))
}

fn Reader.advance(edit self, id: ReadId, now: Millis) -> List<Action> {
  edit pending = @pending.get(id) else panic("only a pending read is advanced")
  var actions = List<Action>()
  for source in pending.search.close_overdue(now) {
    @known[source].note_miss()
    actions.push(:note_overdue(source))
  }

  progress = pending.search.advance(pending.asked, @known, now)
  if progress.choice is some(choice) {
    actions.push(:ask(choice, Request { id, sample: pending.sample, asked_at: now }))
  }

  match progress.next {
    :wait(until) => {
      pending.wake_at = until
      actions.push(:wake_at(until))
    }
    :done(outcome) => {
      _ = @pending.swap_remove(id)
      actions.push(:finish(outcome))
    }
  }

  actions
}
