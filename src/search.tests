import ./reads { Reply }
import ./replica { Answer }
import ./wishes { Wish }

const fresh = Wish { under: 60_000, within: 500 }
const any_notes = Wish { under: none, within: 10_000 }

// The lower wish runs out before the read is halfway through.
const quick_fallback: List<Wish> = [
  Wish { under: 60_000, within: 1000 },
  Wish { under: none, within: 300 },
]

// How a replica behaves. One that's dead never replies.
data Behavior { delay: Millis, lag: Millis, is_dead: Bool = false }

const near = Behavior { delay: 4, lag: 2000 }
const near_but_stale = Behavior { delay: 4, lag: 90_000 }
const far = Behavior { delay: 200, lag: 2000 }
const too_far = Behavior { delay: 900, lag: 2000 }
const dead = Behavior { delay: 0, lag: 0, is_dead: true }

// Runs a read from time 0, by a reader that last saw the replicas act as in `believed`. Returns
// each request as "source@time", and then the outcome. Its estimates never change, even on a miss.
fn story(ranked: [Wish], believed: [Behavior], actual: [Behavior]) -> Text {
  known = believed.map(seen => {
    var estimate = Estimate.new()
    if not seen.is_dead { estimate.note_reply(0, seen.delay, seen.lag) }
    estimate
  })

  var asked = Read.new(ranked, 0, 0), search = Search.new(), told = "", now = 0
  var arrivals = List<(Millis, Source)>()
  loop {
    for (time, source) in arrivals {
      if time != now { continue }
      asked.receive(Reply {
        source,
        answer: Answer { note: none, as_of: now - actual[source].lag },
      })

      _ = search.note_reply(source, now)
    }

    _ = search.close_overdue(now)
    progress = search.advance(asked, known, now)
    for choice in progress.choices {
      told.add("{choice.source}@{now} ")
      behavior = actual[choice.source]
      if not behavior.is_dead { arrivals.push((now + behavior.delay, choice.source)) }
    }

    match progress.next {
      :done(:met(delivery)) => return "{told}wish {delivery.rank} from {delivery.source}@{now}"
      :done(:failed(_, _)) => return "{told}failed@{now}"
      :wait(until) => {
        var next = until
        for (time, _) in arrivals {
          if now < time < next { next = time }
        }

        now = next
      }
    }
  }
}

fn as_expected(replicas: [Behavior]) -> Text { story([fresh, any_notes], replicas, replicas) }

test "the highest wish comes first, and then the quickest replica" {
  expect as_expected([near_but_stale, far]) == "1@0 wish 0 from 1@200"
  expect as_expected([far, near]) == "1@0 wish 0 from 1@4"
  expect as_expected([too_far, near_but_stale]) == "1@0 wish 1 from 1@4"
}

test "a stale answer or silence sends the reader to the next replica" {
  expect story([fresh, any_notes], [near, far], [near_but_stale, far])
    == "0@0 1@4 wish 0 from 1@204"
  expect story([fresh, any_notes], [near, far], [dead, far]) == "0@0 1@18 wish 0 from 1@218"
}

test "a stale answer is handed over at once if nobody should do better" {
  expect story([fresh, any_notes], [near, too_far], [near_but_stale, too_far])
    == "0@0 wish 1 from 0@4"
}

test "an answer in hand isn't lost by waiting for a better one" {
  expect story([fresh, Wish { under: none, within: 100 }], [near, far], [near_but_stale, dead])
    == "0@0 1@4 wish 1 from 0@100"
}

test "the fallback is asked while there's still time for it" {
  expect story(quick_fallback, [near_but_stale, far], [near_but_stale, dead])
    == "1@0 0@282 wish 1 from 0@300"
}

test "a replica that looks hopeless, or was never heard from, is still tried" {
  expect story([fresh], [near_but_stale], [near]) == "0@0 wish 0 from 0@4"
  expect story([fresh, any_notes], [near_but_stale, dead], [near_but_stale, far])
    == "1@0 wish 0 from 1@200"
}

test "a reply that's overdue still counts" {
  expect story([any_notes], [near], [Behavior { delay: 150, lag: 0 }])
    == "0@0 0@100 wish 0 from 0@150"
}

test "a read tries again, less and less often, and fails when its time is up" {
  expect story([Wish { under: 60_000, within: 1000 }], [near], [dead])
    == "0@0 0@100 0@200 0@300 0@450 0@675 failed@1000"
}

test "a replica that replied with stale notes is given time to catch up" {
  expect story([Wish { under: 60_000, within: 5000 }], [near], [near_but_stale])
    == "0@0 0@1004 0@2008 0@3012 0@4518 failed@5000"
}

test "a replica that's known to be good enough comes before one that was never heard from" {
  expect story([fresh, any_notes], [dead, far], [near, far]) == "1@0 wish 0 from 1@200"
}

test "the time that's already spent counts against a fallback" {
  just_in_time = Behavior { delay: 496, lag: 2000 }
  just_late = Behavior { delay: 497, lag: 2000 }
  expect story([fresh, any_notes], [near, just_in_time], [near_but_stale, just_in_time])
    == "0@0 1@4 wish 0 from 1@500"
  expect story([fresh, any_notes], [near, just_late], [near_but_stale, just_late])
    == "0@0 wish 1 from 0@4"
}

test "with an answer in hand, only a replica that hasn't replied is asked again" {
  // The far replica is overdue after 1810ms, which is long after the near one's pause.
  patient = [Wish { under: 60_000, within: 5000 }, any_notes]
  expect story(patient, [near, too_far], [near_but_stale, dead])
    == "0@0 1@4 1@1814 1@3624 wish 1 from 0@5000"
}

// The second replica is overdue after 22ms, and its pause ends after 104ms.
test "with an answer in hand, a read waits through a pause only if asking then would be in time" {
  (within, ending) = each((107, "wish 1 from 0@22"), (108, "wish 0 from 1@54"))
  late = Behavior { delay: 50, lag: 2000 }
  expect story([Wish { ..fresh, within }, any_notes], [near, near], [near_but_stale, late])
    == "0@0 1@4 {ending}"
}

test "a pause is cut short when the answer in hand would lapse" {
  expect story([fresh, Wish { under: none, within: 60 }], [near, near], [near_but_stale, dead])
    == "0@0 1@4 wish 1 from 0@60"
}

test "with an answer in hand, a replica that hasn't been asked comes before a second try" {
  believed = [near, Behavior { delay: 100, lag: 2000 }, far]
  expect story([fresh, any_notes], believed, [near_but_stale, dead, far])
    == "0@0 1@4 2@214 wish 0 from 2@414"
}

test "with an answer in hand, nobody is asked who should do no better" {
  stale = near_but_stale
  expect story(quick_fallback, [stale, stale, far], [stale, stale, dead])
    == "2@0 0@282 wish 1 from 0@300"
}

test "the best replica is given as long as any stand-in allows" {
  slower = Behavior { delay: 100, lag: 90_000 }
  expect story(quick_fallback, [near_but_stale, slower, far], [near_but_stale, slower, far])
    == "2@0 wish 0 from 2@200"
}

test "halfway through a read, waiting for one replica no longer holds up the others" {
  quick = [Wish { under: 60_000, within: 300 }, Wish { under: none, within: 300 }]
  stale = near_but_stale
  slower = Behavior { delay: 100, lag: 90_000 }
  expect story(quick, [stale, far], [stale, dead]) == "1@0 0@150 wish 1 from 0@300"
  expect story(quick, [stale, stale, far], [stale, stale, dead])
    == "2@0 0@150 1@150 wish 1 from 0@300"
  expect story(quick, [stale, slower, far], [stale, slower, far])
    == "2@0 0@150 1@150 wish 0 from 2@200"
}

fn fresh_or_any_within(within: Millis) -> List<Wish> {
  [Wish { under: 60_000, within: 5000 }, Wish { under: none, within }]
}

// The near replica answers in 4ms, and its margin makes that 18ms.
test "a stand-in is asked with its margin if there's room, and otherwise at once" {
  believed = [near_but_stale, far]
  actual = [near_but_stale, dead]
  expect story(fresh_or_any_within(19), believed, actual) == "1@0 0@1 wish 1 from 0@19"
  expect story(fresh_or_any_within(18), believed, actual) == "1@0 0@0 wish 1 from 0@18"
  expect story(fresh_or_any_within(4), believed, actual) == "1@0 0@0 wish 1 from 0@4"
  expect story(fresh_or_any_within(3), believed, believed) == "1@0 wish 0 from 1@200"
}

test "a stand-in with no margin isn't hurried, if its turn comes in time anyway" {
  slower = Behavior { delay: 100, lag: 90_000 }

  // The first choice is overdue after 18ms.
  expect story(fresh_or_any_within(118), [near, slower], [dead, slower])
    == "0@0 1@18 wish 1 from 1@118"
  expect story(fresh_or_any_within(117), [near, slower], [dead, slower])
    == "0@0 1@0 0@100 wish 1 from 1@117"

  // The read is halfway through after 100ms.
  quick = [Wish { under: 60_000, within: 200 }, Wish { under: none, within: 200 }]
  expect story(quick, [far, slower], [dead, slower]) == "0@0 1@100 wish 1 from 1@200"
}

test "if a stand-in is silent too, the next is asked before it's too late" {
  stale = near_but_stale
  expect story(quick_fallback, [stale, stale, far], [dead, stale, dead])
    == "2@0 0@282 1@296 wish 1 from 1@300"

  // The far replica couldn't answer by then, so there's nothing to wait for.
  expect story(fresh_or_any_within(30), [near, far, stale], [dead, dead, stale])
    == "0@0 1@18 2@18 wish 1 from 2@30"
}

test "a replica that was never heard from is neither relied on as a stand-in nor hurried" {
  expect story(fresh_or_any_within(100), [far, dead, near_but_stale], [dead, dead, near_but_stale])
    == "0@0 1@82 2@82 wish 1 from 2@100"
  expect story([Wish { under: none, within: 10 }], [near, dead], [near, near])
    == "0@0 wish 0 from 0@4"
}

test "a long shot holds up the others only briefly" {
  stale = Behavior { delay: 200, lag: 90_000 }
  expect story([fresh], [stale, stale], [dead, far]) == "0@0 1@100 wish 0 from 1@300"
}

test "with nothing in hand, every replica gets its turn in each round" {
  expect story([Wish { under: none, within: 4000 }], List.filled(4, far), List.filled(4, dead))
    == "0@0 1@410 2@820 3@1230 0@1640 1@2000 2@2000 3@2000 0@2460 1@3000 2@3000 3@3000 0@3690 failed@4000"
}

test "a long read keeps trying to its end" {
  told = story([Wish { under: none, within: 3_600_000 }], [near], [dead])
  expect told.ends_with(" failed@3600000")

  last_request = told.words().filter_map(word => word.strip_prefix("0@")?.to_int()).last()

  // Each pause is half of the wait so far.
  expect last_request is some(time) and time >= 2_400_000
}

type Length = Int where 1 <= it <= 5000
data Drawn { delay: Length, is_stale: Bool, is_dead: Bool }
type Rivals = List<(Drawn, Drawn)> where it.size <= 6

fn Drawn.behavior(self) -> Behavior {
  Behavior { delay: @delay, lag: if @is_stale { 90_000 } else { 2000 }, is_dead: @is_dead }
}

// Each rival is drawn twice: as the reader believes it to be, and as it is.
test "a read doesn't fail if some replica can meet its longest wish in half of the time" (
  rivals: Rivals,
  believed_of_good: Drawn,
  good_delay: Length,
  place: u8,
  spare: Length,
  other_wish: Length?,
) {
  var believed = rivals.map(rival => rival.0.behavior())
  var actual = rivals.map(rival => rival.1.behavior())
  at = Int(place) % (rivals.size + 1)
  believed.insert(at, believed_of_good.behavior())
  actual.insert(at, Behavior { delay: good_delay, lag: 2000 })

  longest = 2 * good_delay + spare - 1
  var ranked: List<Wish> = [Wish { under: 60_000, within: longest }]
  if other_wish is some(within) {
    ranked.push(Wish { under: none, within: min(within, longest) })
  }

  expect not story(ranked, believed, actual).contains("failed")
}

type Replicas = List<Drawn> where 2 <= it.size <= 6
data DrawnWish { is_picky: Bool, within: Length }
type DrawnWishes = List<DrawnWish> where it.size <= 3

// The reader's estimates are right, but for its first choice. It has never heard from the dead
// ones.
test "one silent first choice doesn't fail a read, if another replica can meet any of its wishes" (
  replicas: Replicas,
  drawn: DrawnWishes,
  spare: u8,
) {
  believed = replicas.map(replica => replica.behavior())
  var ranked = drawn.map(wish => Wish {
    under: if wish.is_picky { 60_000 } else { none },
    within: wish.within,
  })

  // The last wish leaves one replica little or no margin.
  ranked.push(Wish { under: none, within: believed[0].delay + Int(spare) })
  first_request = story(ranked, believed, believed).cut('@').0.to_int()
  var actual = copy believed
  actual[first_request else panic("every read asks somebody")] = dead

  is_in_reach = actual.any(
    replica => not replica.is_dead
      and ranked.any(wish => wish.is_met_by(Evidence { age: replica.lag, delay: replica.delay }))
  )
  expect story(ranked, believed, actual).contains("failed") == not is_in_reach
}
