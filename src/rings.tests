// Generates scripts of edits, reads and trouble for four sites in a ring. src/simulation.tests
// watches the replicas as each one runs, and src/judge.tests then checks its reads.
import ./journal { ReadStep }
import ./judge { check_reads, notes_seen, winner_at }
import ./millis { Millis }
import ./scenario { Cue, Deed, Link, Percent, Person, Repeat, Scenario, Settings, Site }
import ./simulation { watch }
import ./stories { entries_of }
import ./wishes { Wish }

type Place = Int where 0 <= it <= 3     // Sites 0 to 2 are writers, and site 3 is a mirror.
type Amount = Int where 1 <= it <= 200  // Each use scales it to a time that suits the ring.
type Offset = Int where -500 <= it <= 500
type Sample = quartz | opal
data DrawnWish { under: Amount?, within: Amount, is_steady: Bool }
type DrawnWishes = List<DrawnWish> where 1 <= it.size <= 3

type Drawn =
  | write(Place, Sample, author: Place?)
  | look_up(Place, Sample)
  | crash(Place, Amount)
  | cut(Place, Amount)
  | slow(Place, Amount)
  | lose(Percent, Amount)

type DrawnScript = List<(Amount, Drawn)> where it.size <= 30

// Returns four sites in a ring with a reader at each, and no script. Every clock is within the
// skew.
fn ring(drawn: DrawnWishes, offsets: [Offset; 8]) -> Scenario {
  var plan = Scenario {
    settings: Settings {
      sync: 1000,
      save: 7000,
      probe: 3000,
      skew: 1000,
      duplicates: 20,
      jitter: 100,
    },
  }

  ranked = drawn.map(wish => Wish {
    under: wish.under.map(age => 100 * age),
    within: 10 * wish.within,
    is_steady: wish.is_steady,
  })

  for place in 0..4 {
    plan.sites.push(Site {
      name: "site{place}",
      is_writer: place < 3,
      clock_offset: offsets[place],
    })

    plan.readers.push(Person {
      name: "reader{place}",
      site: place,
      wishes: ranked,
      clock_offset: offsets[4 + place],
    })

    plan.links[link_after(place)] = 5 + 40 * place
  }

  plan
}

fn link_after(place: Place) -> Link { Link(place, (place + 1) % 4) }

fn Drawn.deed(self, at: Millis) -> Deed {
  match self {
    :write(place, sample, none) => :site_edit(place % 3, sample.name, "written at {at}")
    :write(place, sample, some(id)) => :reader_write(id, place % 3, sample.name, "written at {at}")
    :look_up(place, sample) => :look_up(place, sample.name)
    :crash(place, length) => :crash(place, 100 * length)
    :cut(place, length) => :disturb(:cut(link_after(place)), 100 * length)
    :slow(place, length) => :disturb(:slow(link_after(place), 10 * length), 100 * length)
    :lose(share, length) => :disturb(:lose(share), 100 * length)
  }
}

// Returns the time of the last step.
fn add_script(edit plan: Scenario, script: DrawnScript) -> Millis {
  var at = 0
  for (pause, step) in script {
    at += 10 * (pause - 1)
    plan.script.push(Cue { at, deed: step.deed(at) })
  }

  at
}

fn add_repeats(edit plan: Scenario, take deed: Deed, first: Millis, period: Millis, last: Millis) {
  plan.script.push(Cue { at: first, repeat: Repeat { period, last }, deed })
}

// All four readers read quartz at the same instants, from the start until `last`.
fn add_regular_reads(edit plan: Scenario, period: Millis, last: Millis) {
  for id in 0..4 {
    add_repeats(edit plan, :look_up(id, "quartz"), first: 0, period, last)
  }
}

test "every promise is kept, whatever is lost or crashes, and all sites agree afterward" (
  drawn: DrawnWishes,
  offsets: [Offset; 8],
  script: DrawnScript,
  seed: u64,
) {
  var plan = ring(drawn, offsets)
  at = add_script(edit plan, script)
  check_trouble_and_calm(plan, at, seed)
}

// `at` is when the last of the trouble in `plan` begins.
fn check_trouble_and_calm(take plan: Scenario, at: Millis, seed: u64) {
  add_regular_reads(edit plan, period: 3100, last: at + 20_000)

  // Once it's over, a patient reader at each site reads every sample.
  calm_at = at + 40_000
  for id in 0..4 {
    patient = Wish { under: 10_000, within: 5000 }
    plan.readers.push(Person { name: "patient{id}", site: id, wishes: [patient] })
    for sample in Sample.all {
      plan.script.push(Cue { at: calm_at, deed: :look_up(4 + id, sample.name) })
    }
  }

  watched = watch(plan, seed)
  entries = watched.entries
  expect entries == entries_of(plan, seed)
  check_reads(plan, watched)

  for sample in Sample.all {
    winner = winner_at(entries, sample.name, calm_at)
    for id in 0..4 {
      expect entries.any(
        entry => entry.what is :reading(who, read_id, :met(site, delivery, _))
          and (who, read_id, site) == (4 + id, Int(sample) + 1, id)
          and delivery.note == winner
      )
    }
  }
}

test "every promise is kept when writers retire with edits that haven't got out" (
  drawn: DrawnWishes,
  offsets: [Offset; 8],
  script: DrawnScript,
  remaining: Place,
  retirements: [(Amount, Amount); 2],
  seed: u64,
) {
  var plan = ring(drawn, offsets)
  var last = add_script(edit plan, script)

  // Each goes down just after an edit, retires, and is asked for more edits until after it's back.
  for turn, (time, outage) in retirements {
    site = (remaining + 1 + turn) % 3
    at = 100 * time
    deed: Deed = :site_edit(site, "quartz", "by site{site}")
    add_repeats(edit plan, deed, first: at, period: 1000, last: at + 100 * outage + 1000)
    plan.script.push(Cue { at, deed: :crash(site, 100 * outage) })
    plan.script.push(Cue { at, deed: :retire(site) })
    last = max(last, at)
  }

  check_trouble_and_calm(plan, last, seed)
}

type Stretch = Int where 5 <= it <= 50

test "every promise is kept when replies take seconds, and a reader has no replica beside it" (
  drawn: DrawnWishes,
  offsets: [Offset; 8],
  script: DrawnScript,
  stretch: Stretch,
  absent: Place,
  seed: u64,
) {
  var plan = ring(drawn, offsets)
  for _, edit delay in plan.links { delay *= stretch }
  for edit person in plan.readers {
    for edit wish in person.wishes { wish.within *= stretch }
  }

  end = add_script(edit plan, script) + 40_000
  plan.script.push(Cue { at: end / 2, deed: :crash(absent, end) })
  add_regular_reads(edit plan, period: 6100, last: end)

  check_reads(plan, watch(plan, seed))
}

fn shown_age(step: ReadStep) -> Millis? {
  match step {
    :asked(_, choice) => if choice.forecast is :expected(evidence) { evidence.age } else { none }
    :disappointed(_, evidence, _) => evidence.age
    :met(_, delivery, _) => delivery.evidence.age
    :failed(_, closest) => closest?.age
    :began(_) | :overdue(_) => none
  }
}

test "however wrong the clocks are, labels follow from the evidence and no age is negative" (
  drawn: DrawnWishes,
  offsets: [Offset; 8],
  script: DrawnScript,
  stretch: Stretch,
  seed: u64,
) {
  var plan = ring(drawn, offsets)
  for edit site in plan.sites { site.clock_offset *= stretch }
  for edit person in plan.readers { person.clock_offset *= stretch }

  end = add_script(edit plan, script) + 20_000
  add_regular_reads(edit plan, period: 3100, last: end)

  watched = watch(plan, seed)
  check_reads(plan, watched, is_within_skew: false)
  for entry in watched.entries {
    if entry.what is :reading(_, _, step) and shown_age(step) is some(age) { expect age >= 0 }
  }
}

test "readers who keep writing and reading one note never go backward, however wrong the clocks are" (
  drawn: DrawnWishes,
  offsets: [Offset; 8],
  script: DrawnScript,
  stretch: Stretch,
  seed: u64,
) {
  var plan = ring(drawn, offsets)
  for edit site in plan.sites { site.clock_offset *= stretch }
  for edit person in plan.readers { person.wishes[0].is_steady = true }

  // Each reader writes at two sites, and her reads often overlap.
  last = add_script(edit plan, script) + 5000
  for id in 0..4 {
    add_repeats(edit plan, :look_up(id, "quartz"), first: 0, period: 1300, last)
    for turn in 0..2 {
      deed: Deed = :reader_write(id, (id + turn) % 3, "quartz", "by reader{id}")
      add_repeats(edit plan, deed, first: 900 * id + 400 * turn, period: 4700, last)
    }
  }

  watched = watch(plan, seed)
  check_reads(plan, watched, is_within_skew: false)
  for index, entry in watched.entries {
    if entry.what is :edited(_, change, some(id)) {
      expect notes_seen(watched.entries[..index], id, change.sample)
        .all(seen => change.version > seen.version)
    }
  }
}

type Spare = Int where 0 <= it <= 2

// Each reader's own replica goes down in turn, and her wishes have just time for the two beside it.
test "every promise is kept when replies come in the same millisecond" (
  drawn: DrawnWishes,
  spares: [Spare; 3],
  offsets: [Offset; 8],
  script: DrawnScript,
  seed: u64,
) {
  var plan = ring(drawn, offsets)
  plan.settings.jitter = 0
  for _, edit delay in plan.links { delay = 100 }
  for edit person in plan.readers {
    for rank, edit wish in person.wishes { wish.within = 200 + spares[rank] }
    person.wishes.insert(0, Wish { under: 2500, within: 205, is_steady: true })
  }

  _ = add_script(edit plan, script)
  for id in 0..4 {
    at = 5000 + 10_000 * id
    plan.script.push(Cue { at, deed: :crash(id, 9000) })
    write: Deed = :reader_write(id, (id + 1) % 3, "quartz", "by reader{id}")
    add_repeats(edit plan, write, first: at, period: 900, last: at + 9000)
    add_repeats(edit plan, :look_up(id, "quartz"), first: at, period: 900, last: at + 9000)
  }

  check_reads(plan, watch(plan, seed))
}

type Downtime = Int where 1 <= it <= 6900

test "a replica whose crashes keep step with its saves holds just what it should have saved" (
  drawn: DrawnWishes,
  script: DrawnScript,
  site: Place,
  downtime: Downtime,
  seed: u64,
) {
  var plan = ring(drawn, [0; 8])
  last = add_script(edit plan, script) + 30_000
  add_repeats(edit plan, :crash(site, downtime), first: 0, period: plan.settings.save, last)
  _ = watch(plan, seed)
}
