// A reader's ranked wishes, and the label that an answer earns.
import ./millis { Millis }

// Notes that are less than `under` old, or of any age if that's none, in `within` or less. A
// steady wish also needs them not to be behind.
pub data Wish { under: Millis?, within: Millis, is_steady: Bool = false }

// A position in a list of wishes. The most wanted wish is at 0.
pub type Rank = Size

// Notes can't be fresher than the present.
pub type Age = Millis where it >= 0

// What a reader can show about an answer at the moment that it's handed over.
pub data Evidence {
  age: Age?,      // No edit older than this is missing. It's none if nobody can say.
  delay: Millis,  // The whole wait, including attempts that came to nothing.

  // Whether it falls short of the reader's mark. A forecast never expects that.
  is_behind: Bool = false,
}

// Returns a replica's time as it reaches a reader, unless it would give an age below zero. That
// takes a wrong clock, so the time is dropped for good: it would soon look fresh if it were kept.
pub fn credible_time(as_of: Millis?, now: Millis, skew: Millis) -> Millis? {
  claim result == if as_of is some(time) and now - time + skew >= 0 { as_of } else { none }

  if (try as_of) > now + skew { none } else { as_of }
}

// `as_of` was read from a writer's clock and `now` from the reader's, so the age allows for the two
// being up to `skew` apart. Pass it through `credible_time` first.
pub fn oldest_possible_age(as_of: Millis?, now: Millis, skew: Millis) -> Age? {
  now - (try as_of) + skew
}

pub fn Wish.is_met_by(self, evidence: Evidence) -> Bool {
  claim result == satisfies(evidence, self)

  if evidence.delay > @within or (@is_steady and evidence.is_behind) { return false }
  limit = @under else return true
  evidence.age is some(age) and age < limit
}

pub spec fn satisfies(evidence: Evidence, wish: Wish) -> Bool {
  is_fresh_enough = match (wish.under, evidence.age) {
    (none, _) => true
    (some(_), none) => false
    (some(limit), some(age)) => age < limit
  }

  is_fresh_enough and evidence.delay <= wish.within and not (wish.is_steady and evidence.is_behind)
}

// Returns the highest-ranked wish that the evidence meets, or none if it meets no wish.
pub fn label(wishes: [Wish], evidence: Evidence) -> Rank? {
  claim (result is none) == every wish in wishes { not satisfies(evidence, wish) }
  claim if result is some(rank) { rank < wishes.size and satisfies(evidence, wishes[rank]) }
  claim if result is some(rank) {
    every higher in 0..rank { not satisfies(evidence, wishes[higher]) }
  }

  wishes.find_where(wish => wish.is_met_by(evidence))
}

pub Wish is Shown {
  fn text(self) -> Text {
    kind = if @is_steady { "steady notes" } else { "notes" }
    notes = if @under is some(limit) {
      "{kind} under {millis.text(limit)} old"
    } else {
      "any {kind}"
    }

    "{notes} within {millis.text(@within)}"
  }
}
