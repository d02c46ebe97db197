import ./reads { Reply }
import ./replica { Answer }
import ./wishes { Wish }

const fresh = Wish { under: 60_000, within: 500 }
const any_notes = Wish { under: none, within: 10_000 }

// How a replica behaves. One that's dead never replies.
data Behavior { delay: Millis, lag: Millis, is_dead: Bool = false }

const near = Behavior { delay: 4, lag: 2000 }
const near_but_stale = Behavior { delay: 4, lag: 90_000 }
const far = Behavior { delay: 200, lag: 2000 }
const too_far = Behavior { delay: 900, lag: 2000 }
const dead = Behavior { delay: 0, lag: 0, is_dead: true }

// Runs a read from time 0, by a reader that last saw the replicas act as in `believed`. Returns
// each request as "source@time", and then the outcome.
fn story(ranked: [Wish], believed: [Behavior], actual: [Behavior]) -> Text {
  known = believed.map(seen => {
    var estimate = Estimate.new()
    if not seen.is_dead { estimate.note_reply(0, seen.delay, seen.lag) }
    estimate
  })

  var asked = Read.new(ranked, 0, 0), search = Search.new(), told = "", now = 0
  var arrivals = List<(Millis, Source)>()
  loop {
    for (time, source) in arrivals {
      if time != now { continue }
      asked.receive(Reply {
        source,
        answer: Answer { note: none, as_of: now - actual[source].lag },
      })

      _ = search.note_reply(source, now)
    }

    _ = search.close_overdue(now)
    progress = search.advance(asked, known, now)
    if progress.choice is some(choice) {
      told.add("{choice.source}@{now} ")
      behavior = actual[choice.source]
      if not behavior.is_dead { arrivals.push((now + behavior.delay, choice.source)) }
    }

    match progress.next {
      :done(:met(delivery)) => return "{told}wish {delivery.rank} from {delivery.source}@{now}"
      :done(:failed(_, _)) => return "{told}failed@{now}"
      :wait(until) => {
        var next = until
        for (time, _) in arrivals {
          if now < time < next { next = time }
        }

        now = next
      }
    }
  }
}

fn as_expected(replicas: [Behavior]) -> Text { story([fresh, any_notes], replicas, replicas) }

test "the highest wish comes first, and then the quickest replica" {
  expect as_expected([near_but_stale, far]) == "1@0 wish 0 from 1@200"
  expect as_expected([far, near]) == "1@0 wish 0 from 1@4"
  expect as_expected([too_far, near_but_stale]) == "1@0 wish 1 from 1@4"
}

test "a stale answer or silence sends the reader to the next replica" {
  expect story([fresh, any_notes], [near, far], [near_but_stale, far])
    == "0@0 1@4 wish 0 from 1@204"
  expect story([fresh, any_notes], [near, far], [dead, far]) == "0@0 1@18 wish 0 from 1@218"
}

test "a stale answer is handed over at once if nobody should do better" {
  expect story([fresh, any_notes], [near, too_far], [near_but_stale, too_far])
    == "0@0 wish 1 from 0@4"
}

test "an answer in hand isn't lost by waiting for a better one" {
  expect story([fresh, Wish { under: none, within: 100 }], [near, far], [near_but_stale, dead])
    == "0@0 1@4 wish 1 from 0@100"
}

test "the fallback is asked while there's still time for it" {
  quick = [Wish { under: 60_000, within: 300 }, Wish { under: none, within: 300 }]
  expect story(quick, [near_but_stale, far], [near_but_stale, dead])
    == "1@0 0@282 wish 1 from 0@300"
}

test "a replica that looks hopeless, or was never heard from, is still tried" {
  expect story([fresh], [near_but_stale], [near]) == "0@0 wish 0 from 0@4"
  expect story([fresh, any_notes], [near_but_stale, dead], [near_but_stale, far])
    == "1@0 wish 0 from 1@200"
}

test "a reply that's overdue still counts" {
  expect story([any_notes], [near], [Behavior { delay: 150, lag: 0 }])
    == "0@0 0@100 wish 0 from 0@150"
}

test "a read tries again, less and less often, and fails when its time is up" {
  expect story([Wish { under: 60_000, within: 1000 }], [near], [dead])
    == "0@0 0@100 0@200 0@300 0@450 0@675 failed@1000"
}

test "a replica that replied with stale notes is given time to catch up" {
  expect story([Wish { under: 60_000, within: 5000 }], [near], [near_but_stale])
    == "0@0 0@1004 0@2008 0@3012 0@4518 failed@5000"
}
