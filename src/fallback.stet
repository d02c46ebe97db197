// When a read stops waiting for one request, and falls back to another replica. Two rules decide:
//
// - The usual wait is fixed as the request is sent. It leaves a safety margin for some other
//   replica if it can, and gives one that has never been measured the benefit of the doubt.
// - With nothing in hand, the read is hurried if that wait would outlast every stand-in. That's
//   looked at on each step, and only a measured replica counts, as the read is staked on it.
part of search

// Until then, this request holds up the other replicas. Hurrying only ever makes it earlier.
fn Attempt.fall_back_at(self) -> Millis { min(@usual_wait_until, @hurried_to) }

// The usual wait ends when the reply is due, or sooner for a long shot or for another's sake.
fn Search.usual_wait_until(
  self,
  choice: Choice,
  due_at: Millis,
  asked: Read,
  known: [Estimate],
  now: Millis,
) -> Millis {
  if choice.hope is none { return min(due_at, now + short_pause) }
  min(due_at, @last_call_measured_or_not(choice.source, asked, known, now) else due_at)
}

// Returns the last time after `now` to ask, with its safety margin, a replica that might meet a
// wish. That leaves out `chosen` and those that have been asked.
fn Search.last_call_measured_or_not(
  self,
  chosen: Source,
  asked: Read,
  known: [Estimate],
  now: Millis,
) -> Millis? {
  var last: Millis? = none
  for source, estimate in known {
    if source == chosen or @contacts.has(source) { continue }
    for wish in asked.wishes {
      time = asked.started_at + wish.within - estimate.timeout()
      if time > (last else now) and hope_for(asked, estimate.forecast(), time) is not none {
        last = time
      }
    }
  }

  last
}

// Whether there's a stand-in at `time`. That's a replica that has been measured, hasn't been asked,
// and should meet some wish if it's asked then.
pub spec fn Search.has_stand_in(self, asked: Read, known: [Estimate], time: Int) -> Bool {
  any source in 0..known.size {
    not @contacts.has(source)
      and known[source].forecast() is :expected(evidence)
      and any wish in asked.wishes {
        satisfies(evidence, wish) and time + evidence.delay <= asked.started_at + wish.within
      }
  }
}

// The last times to ask a stand-in, with its safety margin and without.
type LastCall { with_margin: Millis, without_margin: Millis }

// Returns none if there's no stand-in. If no margin is left, `with_margin` is `now`.
fn Search.last_call_measured_only(self, asked: Read, known: [Estimate], now: Millis) -> LastCall? {
  claim match result {
    some(call) =>
      call.with_margin <= call.without_margin and @has_stand_in(asked, known, call.without_margin)
    none => not @has_stand_in(asked, known, now)
  }

  var found: LastCall? = none
  for source, estimate in known {
    if @contacts.has(source) { continue }
    :expected(evidence) = estimate.forecast() else continue
    for wish in asked.wishes {
      deadline = asked.started_at + wish.within
      if not wish.is_met_by(evidence) or now + evidence.delay > deadline { continue }
      found = LastCall {
        with_margin: max(found?.with_margin else now, deadline - estimate.timeout()),
        without_margin: max(found?.without_margin else now, deadline - evidence.delay),
      }
    }
  }

  found
}

// With nothing in hand, cuts short any wait that would outlast every stand-in.
fn Search.hurry(edit self, asked: Read, known: [Estimate], held: Rank?, now: Millis) {
  claim if held is none and @has_stand_in(asked, known, now) {
    every _, contact in @contacts {
      @has_stand_in(asked, known, min(contact.latest.fall_back_at(), asked.halfway()))
    }
  }

  halfway = asked.halfway()
  if held is not none or now >= halfway { return }
  call = @last_call_measured_only(asked, known, now) else return
  if halfway <= call.without_margin { return }

  for _, edit contact in @contacts {
    if contact.latest.fall_back_at() > call.without_margin {
      contact.latest.hurried_to = contact.latest.hurried_time(call)
    }
  }
}

// A stand-in is normally given its margin. But if the read has already fallen back to this request,
// and its reply should come in time, it's disturbed as late as possible.
fn Attempt.hurried_time(self, call: LastCall) -> Millis {
  is_in_time = @expected_at is some(time) and time <= call.without_margin
  if is_in_time and not @is_first_round { call.without_margin } else { call.with_margin }
}

// Whether a read that has a stand-in, and nothing in hand, would have none left at `until`.
pub fn Search.would_wait_too_long(
  self,
  asked: Read,
  known: [Estimate],
  now: Millis,
  until: Millis,
) -> Bool {
  claim if not result and asked.label(now) is none and @has_stand_in(asked, known, now) {
    @has_stand_in(asked, known, until)
  }

  @last_call_measured_only(asked, known, now) is some(call)
    and call.without_margin < until
    and asked.label(now) is none
}
