// What a reader has learned about one replica. Estimates choose whom to ask, and never set a label.
import ./millis { Millis }
import ./wishes { Age, Evidence }

const first_timeout = 250      // for a replica that has never answered
const timeout_margin = 10      // Keeps a very steady replica from being late over one millisecond.
const misses_until_silent = 2  // One miss is more likely a lost message than a crash.

pub type Estimate {
  measured: Measured? = none,
  pub readonly misses: Size = 0,  // since the last reply
  is_probe_unanswered: Bool = false,
}

type Measured {
  delay: Millis,
  spread: Millis,  // how far a response time tends to be from `delay`
  age: Age?,
  asked_at: Millis,  // of the reply that `age` came from
} where spread >= 0

// What asking the replica would probably bring.
pub type Forecast = expected(Evidence) | unknown | silent

pub fn Estimate.new() -> Estimate { Estimate {} }

pub fn Estimate.forecast(self) -> Forecast {
  if @misses >= misses_until_silent { return :silent }
  measured = @measured else return :unknown
  :expected(Evidence { age: measured.age, delay: measured.delay })
}

// Returns how long to wait for a reply before calling it a miss.
pub fn Estimate.timeout(self) -> Millis {
  measured = @measured else return first_timeout
  measured.delay + 4 * measured.spread + timeout_margin
}

// Response times are averaged, as TCP does. Lag isn't: it grows steadily while a replica is cut
// off and falls at once when it catches up, so the latest reading is the best guide.
pub fn Estimate.note_reply(edit self, asked_at: Millis, now: Millis, age: Age?) {
  @misses = 0
  @is_probe_unanswered = false
  delay = now - asked_at
  edit measured = @measured else {
    @measured = Measured { delay, spread: delay / 4, age, asked_at }
    return
  }

  measured.spread = (3 * measured.spread + (delay - measured.delay).abs()) / 4
  measured.delay = (measured.delay + delay) / 2
  if asked_at >= measured.asked_at {
    measured.age = age
    measured.asked_at = asked_at
  }
}

pub fn Estimate.note_miss(edit self) { @misses += 1 }

// A probe counts as missed if nothing has come back by the time of the next one.
pub fn Estimate.note_probe(edit self) {
  if @is_probe_unanswered { @note_miss() }
  @is_probe_unanswered = true
}
