// The promises of one read: what it may hand over, with which label, and how long it may go on.
// Nothing here depends on an estimate, or on which replicas were asked.
import ./feeds { Edit }
import ./millis { Millis }
import ./replica { Answer }
import ./wishes { Evidence, Rank, Wish, satisfies }

// A position in a reader's own list of the replicas that it can reach.
pub type Source = Size

pub data Reply { source: Source, answer: Answer }

// Returns as much of this reply as a reader can believe, when it arrives at `now`.
pub fn Reply.credible_part(self, now: Millis, skew: Millis) -> Reply {
  claim result.source == @source and result.answer.note == @answer.note
  claim result.answer.as_of == wishes.credible_time(@answer.as_of, now, skew)

  as_of = wishes.credible_time(@answer.as_of, now, skew)
  Reply { ..self, answer: Answer { ..@answer, as_of } }
}

pub type Read {
  pub readonly wishes: List<Wish>,
  pub readonly skew: Millis,
  pub readonly started_at: Millis,

  // The reader's mark when the read began. It's none if she has no steady wish.
  pub readonly mark: Edit?,

  // Delay is measured when the read ends, so it's the same for all replies and the freshest is
  // best. For a steady wish, that's the freshest of those that aren't behind. With no mark the
  // two are the same, so only `freshest` is kept.
  pub readonly freshest: Reply? = none,
  pub readonly freshest_steady: Reply? = none,
}
  claim if @freshest_steady is some(reply) { reaches_mark(reply.answer.note, @mark) }

// Whether `note` is at least as good as `mark`. Anything is, if there's no mark.
pub spec fn reaches_mark(note: Edit?, mark: Edit?) -> Bool {
  match (note, mark) {
    (_, none) => true
    (none, some(_)) => false
    (some(shown), some(seen)) => (shown.version, shown.writer) >= (seen.version, seen.writer)
  }
}

// A failure has the evidence that fell short, if any reply came, but never the notes.
pub type Outcome = met(Delivery) | failed(delay: Millis, closest: Evidence?)

pub data Delivery { rank: Rank, evidence: Evidence, source: Source, note: Edit? }

pub fn Read.new(wishes: [Wish], skew: Millis, now: Millis, mark: Edit? = none) -> Read {
  claim result.wishes == wishes and result.skew == skew and result.started_at == now
  claim result.freshest is none and result.freshest_steady is none
  claim result.mark == if (any wish in wishes { wish.is_steady }) { mark } else { none }

  wants_steady = wishes.any(wish => wish.is_steady)
  Read { wishes: copy wishes, skew, started_at: now, mark: if wants_steady { mark } else { none } }
}

fn Read.is_behind(self, answer: Answer) -> Bool {
  claim result == not reaches_mark(answer.note, @mark)

  mark = @mark else return false
  note = answer.note else return true
  mark.beats(note)
}

pub fn Read.evidence(self, answer: Answer, now: Millis) -> Evidence {
  claim @is_evidence_for(answer, result, now)

  Evidence {
    age: wishes.oldest_possible_age(answer.as_of, now, @skew),
    delay: now - @started_at,
    is_behind: @is_behind(answer),
  }
}

// Whether `answer` would meet `wish` if it were handed over at `now`.
pub spec fn Read.would_meet(self, answer: Answer, wish: Wish, now: Int) -> Bool {
  is_fresh_enough = match (wish.under, answer.as_of) {
    (none, some(_)) => true
    (none, none) => answer.note is not none
    (some(_), none) => false
    (some(limit), some(as_of)) => now - as_of + @skew < limit
  }

  is_fresh_enough
    and now - @started_at <= wish.within
    and (not wish.is_steady or reaches_mark(answer.note, @mark))
}

// The reply that's kept in case the read ends with `wish`.
pub spec fn Read.kept_for(self, wish: Wish) -> Reply? {
  if wish.is_steady and @mark is not none { @freshest_steady } else { @freshest }
}

pub spec fn Read.can_meet(self, wish: Wish, now: Int) -> Bool {
  @kept_for(wish) is some(reply) and @would_meet(reply.answer, wish, now)
}

// Of two replies that are equally fresh, the first is kept, unless their age is unknown and only
// the second has a note.
pub spec fn fresher_of(first: Reply?, reply: Reply) -> Reply? {
  is_freshest = match (first, reply.answer.as_of) {
    (none, _) => true
    (some(kept), none) =>
      kept.answer.as_of is none and kept.answer.note is none and reply.answer.note is not none
    (some(kept), some(as_of)) => not (kept.answer.as_of is some(time) and time >= as_of)
  }

  if is_freshest { reply } else { first }
}

// This read once `reply` has reached it.
pub spec fn Read.with_reply(self, reply: Reply) -> Read {
  is_steady = @mark is not none and reaches_mark(reply.answer.note, @mark)
  Read {
    ..self,
    freshest: fresher_of(@freshest, reply),
    freshest_steady: if is_steady { fresher_of(@freshest_steady, reply) } else { @freshest_steady },
  }
}

pub fn Read.receive(edit self, reply: Reply) {
  claim self == (old self).with_reply(reply)
  claim @wishes == old @wishes and @skew == old @skew and @started_at == old @started_at
  claim @freshest == reply or @freshest == old @freshest

  // Whatever either answer could have met, one that's kept can meet.
  claim every wish in @wishes {
    every now: Int {
      if (old self).can_meet(wish, now) or @would_meet(reply.answer, wish, now) {
        @can_meet(wish, now)
      }
    }
  }

  // A note only gives way to another note, or to a reply of known age.
  claim if reply.answer.note is not none or (old @freshest)?.answer.note is not none {
    @freshest is some(kept) and (kept.answer.note is not none or kept.answer.as_of is not none)
  }

  keep_if_fresher(edit @freshest, reply)
  if @mark is not none and not @is_behind(reply.answer) {
    keep_if_fresher(edit @freshest_steady, reply)
  }
}

fn keep_if_fresher(edit freshest: Reply?, reply: Reply) {
  if freshest is some(kept) and not is_better(reply.answer, kept.answer) { return }
  freshest = reply
}

// With no note and no age, the replica may just not have heard of the note.
fn says_nothing(answer: Answer) -> Bool { answer.note is none and answer.as_of is none }

fn is_better(answer: Answer, other: Answer) -> Bool {
  if says_nothing(other) { return not says_nothing(answer) }
  as_of = answer.as_of else return false
  other_as_of = other.as_of else return true
  as_of > other_as_of
}

// Returns the label that the answer in hand would get now.
pub fn Read.label(self, now: Millis) -> Rank? {
  claim (result is none) == every wish in @wishes { not @can_meet(wish, now) }
  claim if result is some(rank) { @is_highest_met(rank, now) }

  @wishes.find_where(
    wish => @best_reply(wish) is some(reply)
      and not says_nothing(reply.answer)
      and wish.is_met_by(@evidence(reply.answer, now))
  )
}

// If any reply so far meets `wish`, this one does.
fn Read.best_reply(self, wish: Wish) -> read Reply? {
  if wish.is_steady and @mark is not none { @freshest_steady } else { @freshest }
}

pub fn Read.label_for(self, answer: Answer, now: Millis) -> Rank? {
  if says_nothing(answer) { return none }
  wishes.label(@wishes, @evidence(answer, now))
}

pub spec fn Read.is_highest_met(self, rank: Int, now: Int) -> Bool {
  0 <= rank < @wishes.size
    and @can_meet(@wishes[rank], now)
    and every higher in 0..rank { not @can_meet(@wishes[higher], now) }
}

// Whether the answer in hand will still meet `held` after `now`, when a higher wish has time left.
pub spec fn Read.has_time_to_beat(self, held: Rank, now: Int) -> Bool {
  held < @wishes.size
    and @can_meet(@wishes[held], now + 1)
    and any wish in @wishes[..held] { now < @started_at + wish.within }
}

// Returns when the read has to end, if no better answer comes: once it's too late for any wish
// above the one in hand, and at the latest just before that one would lapse.
pub fn Read.cutoff(self, now: Millis) -> Millis {
  claim result >= now
  claim result == now or any wish in @wishes { result <= @started_at + wish.within }
  claim if @label(now) is some(rank) { @can_meet(@wishes[rank], result) }

  // With nothing in hand, it doesn't give up while there's time for any wish.
  claim if @label(now) is none {
    every wish in @wishes { result >= @started_at + wish.within }
  }

  // Nor with an answer that will keep, while there's time for a higher one.
  claim if @label(now) is some(held) and @has_time_to_beat(held, now) { result > now }

  rank = @label(now) else return @last_deadline(@wishes, now)
  wish = @wishes[rank]
  var cutoff = min(@last_deadline(@wishes[..rank], now), @started_at + wish.within)
  if wish.under is some(limit) and @best_reply(wish)?.answer.as_of is some(as_of) {
    cutoff = min(cutoff, as_of - @skew + limit - 1)
  }

  cutoff
}

// Whether this is the last millisecond for a wish above the one in hand.
pub fn Read.is_on_deadline(self, now: Millis) -> Bool {
  @wishes[..(@label(now) else @wishes.size)].any(wish => now == @started_at + wish.within)
}

// Returns when half of the longest wish's time has gone.
pub fn Read.halfway(self) -> Millis {
  claim result == @started_at or any wish in @wishes { result == @started_at + wish.within / 2 }

  @started_at + (@last_deadline(@wishes, @started_at) - @started_at) / 2
}

fn Read.last_deadline(self, among: [Wish], now: Millis) -> Millis {
  claim result >= now and every wish in among { result >= @started_at + wish.within }
  claim result == now or any wish in among { result == @started_at + wish.within }

  var last = now
  for wish in among { last = max(last, @started_at + wish.within) }
  last
}

// Whether it's safe to wait from `now` to `until`: some wish allows that long, and the answer in
// hand will still have its label.
pub spec fn Read.may_wait(self, now: Int, until: Int) -> Bool {
  now < until
    and (any wish in @wishes { until <= @started_at + wish.within })
    and every rank in 0..@wishes.size {
      if @is_highest_met(rank, now) { @can_meet(@wishes[rank], until) }
    }
}

// Whether `outcome` is the truth about this read at `now`. "No note" is only true as of some time,
// so it needs an age.
pub spec fn Read.is_told_truly(self, outcome: Outcome, now: Int) -> Bool {
  match outcome {
    :met(delivery) => @is_highest_met(delivery.rank, now)
      and @kept_for(@wishes[delivery.rank]) is some(reply)
      and delivery.note == reply.answer.note
      and delivery.source == reply.source
      and @is_evidence_for(reply.answer, delivery.evidence, now)
      and (delivery.note is not none or delivery.evidence.age is not none)
    :failed(delay, _) => delay == now - @started_at
      and every wish in @wishes { not @can_meet(wish, now) }
  }
}

pub spec fn Read.is_evidence_for(self, answer: Answer, evidence: Evidence, now: Int) -> Bool {
  evidence.delay == now - @started_at
    and evidence.is_behind != reaches_mark(answer.note, @mark)
    and match answer.as_of {
      some(as_of) => evidence.age is some(age) and age == now - as_of + @skew
      none => evidence.age is none
    }
}

// Returns what the reader is told if the read ends now.
pub fn Read.outcome(self, now: Millis) -> Outcome {
  claim @is_told_truly(result, now)
  claim (result is :failed(_, _)) == every wish in @wishes { not @can_meet(wish, now) }
  claim if result is :met(delivery) { satisfies(delivery.evidence, @wishes[delivery.rank]) }

  rank = @label(now)
    else return :failed(now - @started_at, @freshest.map(reply => @evidence(reply.answer, now)))

  reply = @best_reply(@wishes[rank]) else panic("only a reply can meet a wish")
  evidence = @evidence(reply.answer, now)
  :met(Delivery { rank, evidence, source: reply.source, note: reply.answer.note })
}

// The harm that a label guards against: being told that notes are fresh when they lack an old edit.
// `made` is when the edit was made by the reader's clock, which may differ from its writer's.
pub proof fn no_old_edit_is_missing(
  server: replica.Replica,
  histories: List<List<Edit>>,
  writer: Size,
  change: Edit,
  made: Millis,
  asked: Read,
  sent: Reply,
  arrived_at: Millis,
  delivery: Delivery,
  now: Millis,
) {
  require server.is_true_to(histories), writer < histories.size, histories[writer].has(change)
  require sent.answer == server.answer(change.sample)
  require asked.outcome(now) == :met(delivery)
  require asked.kept_for(asked.wishes[delivery.rank]) == sent.credible_part(arrived_at, asked.skew)
  require change.made_at - made <= asked.skew

  claim if asked.wishes[delivery.rank].under is some(limit) and now - made >= limit {
    delivery.note is some(note) and not change.beats(note)
  }

  // The same goes for the age that's printed, under any wish.
  claim if delivery.evidence.age is some(age) and now - made > age {
    delivery.note is some(note) and not change.beats(note)
  }
}
