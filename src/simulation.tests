import ./feeds { Edit }
import ./parser
import ./scenario { Cue, Link, Percent, Person, Repeat, Settings, Site }
import ./stories { entries_of, two_sites }
import ./wishes { Wish }

// No real client is late, so this one's answer is made up.
test "the audit times a read by itself, and doesn't take the client's word" {
  delay = each(500, 501)
  var world = World.new(parser.parse(two_sites), 1)
  world.perform(:look_up(0, "quartz"))
  world.now = delay
  evidence = wishes.Evidence { age: 0, delay: 2 }
  ending = world.finish(0, 1, :met(reads.Delivery { rank: 0, evidence, source: 0, note: none }))
  expect ending is :met(_, _, finding) and finding.is_kept == (delay == 500)
}

// Ends a read of Bo's with a made-up answer, and returns whether the audit believes its label.
fn World.believes(edit self, read_id: ReadId, note: Edit?) -> Bool {
  evidence = wishes.Evidence { age: 0, delay: 0 }
  @finish(1, read_id, :met(reads.Delivery { rank: 0, evidence, source: 0, note }))
      is :met(_, _, finding)
    and finding.is_kept
}

test "the audit keeps its own record of what a reader had saved or been handed when a read began" {
  var world = World.new(parser.parse("{two_sites}\nreader bo at home wants steady any"), 1)
  world.perform(:look_up(1, "quartz"))
  world.perform(:look_up(1, "quartz"))
  if each(false, true) {
    world.perform(:reader_write(1, 0, "quartz", "cracked"))
  } else {
    world.perform(:site_edit(0, "quartz", "cracked"))
    expect world.believes(2, world.servers[0].replica.answer("quartz").note)
  }

  world.perform(:look_up(1, "quartz"))
  expect world.believes(1, none) and not world.believes(3, none)
}

type Place = Int where 0 <= it <= 3     // Sites 0 to 2 are writers, and site 3 is a mirror.
type Amount = Int where 1 <= it <= 200  // Each use scales it to a time that suits the ring.
type Offset = Int where -500 <= it <= 500
type Sample = quartz | opal
data DrawnWish { under: Amount?, within: Amount, is_steady: Bool }
type DrawnWishes = List<DrawnWish> where 1 <= it.size <= 3

type Drawn =
  | write(Place, Sample, author: Place?)
  | look_up(Place, Sample)
  | crash(Place, Amount)
  | cut(Place, Amount)
  | slow(Place, Amount)
  | lose(Percent, Amount)

type DrawnScript = List<(Amount, Drawn)> where it.size <= 30

// Returns four sites in a ring with a reader at each, and no script. Every clock is within the
// skew.
fn ring(drawn: DrawnWishes, offsets: [Offset; 8]) -> Scenario {
  var plan = Scenario {
    settings: Settings {
      sync: 1000,
      save: 7000,
      probe: 3000,
      skew: 1000,
      duplicates: 20,
      jitter: 100,
    },
  }

  ranked = drawn.map(wish => Wish {
    under: wish.under.map(age => 100 * age),
    within: 10 * wish.within,
    is_steady: wish.is_steady,
  })

  for place in 0..4 {
    plan.sites.push(Site {
      name: "site{place}",
      is_writer: place < 3,
      clock_offset: offsets[place],
    })

    plan.readers.push(Person {
      name: "reader{place}",
      site: place,
      wishes: ranked,
      clock_offset: offsets[4 + place],
    })

    plan.links[link_after(place)] = 5 + 40 * place
  }

  plan
}

fn link_after(place: Place) -> Link { Link(place, (place + 1) % 4) }

fn Drawn.deed(self, at: Millis) -> Deed {
  match self {
    :write(place, sample, none) => :site_edit(place % 3, sample.name, "written at {at}")
    :write(place, sample, some(id)) => :reader_write(id, place % 3, sample.name, "written at {at}")
    :look_up(place, sample) => :look_up(place, sample.name)
    :crash(place, length) => :crash(place, 100 * length)
    :cut(place, length) => :disturb(:cut(link_after(place)), 100 * length)
    :slow(place, length) => :disturb(:slow(link_after(place), 10 * length), 100 * length)
    :lose(share, length) => :disturb(:lose(share), 100 * length)
  }
}

// Returns the time of the last step.
fn add_script(edit plan: Scenario, script: DrawnScript) -> Millis {
  var at = 0
  for (pause, step) in script {
    at += 10 * (pause - 1)
    plan.script.push(Cue { at, deed: step.deed(at) })
  }

  at
}

// How many edits a replica holds from one writer, and the time of its latest news from that writer.
data Holding { count: Size = 0, through: Millis? = none }

// What a site should have on its disk, worked out from the events alone.
data Disk {
  saved: List<Holding>,
  save_tick_at: Millis? = none,
  down_until: Millis = 0,
  has_missed_save: Bool = false,
}

fn World.holdings(self, site: SiteId) -> List<Holding> {
  @servers[site].replica.feeds.map(feed => Holding {
    count: feed.edits.size,
    through: feed.through,
  })
}

// Expects what the proofs take for granted of the simulator: that no replica vouches for a time
// that a writer's clock hasn't reached, or for an edit that it lacks. `made` has each writer's
// edits.
fn World.check_vouching(self, made: [List<Edit>]) {
  writers = @plan.sites.filter(site => site.is_writer)
  for server in @servers {
    for writer, feed in server.replica.feeds {
      through = feed.through else continue
      expect through <= @now + writers[writer].clock_offset
      if made[writer].get(feed.edits.size) is some(lacking) { expect lacking.made_at >= through }
    }
  }
}

// Expects each replica to go by its oldest news, apart from that of a retired writer whose edits it
// holds in full. `retired` has sites, and the writers are the first sites.
fn World.check_ages(self, made: [List<Edit>], retired: Set<SiteId>) {
  for server in @servers {
    times = List
      .filled_by(made.size, writer => Size(writer))
      .filter(
        writer => not retired.has(writer) or server.replica.feeds[writer].edits != made[writer]
      )
      .map(writer => server.replica.feeds[writer].through)
    oldest = if times.has(none) { none } else { times.filter_map(time => time).min() }
    expect server.replica.as_of() == oldest
  }
}

// A reply that reached a reader, whatever the client then did with it.
data Arrival { at: Millis, reply: Reply, was_read_open: Bool }

data Watched { entries: List<Entry>, arrivals: Map<(ReaderId, ReadId), List<Arrival>> }

// Runs a scenario one event at a time, and expects that the saves come on time, that a replica
// that's down holds just what it had saved, and that a retired one saves no edit.
fn watch(plan: Scenario, seed: u64) -> Watched {
  var world = World.new(plan, seed), entries = List<Entry>()
  var arrivals = Map<(ReaderId, ReadId), List<Arrival>>()
  var disks = List.filled_by(plan.sites.size, site => Disk { saved: world.holdings(site) })
  var made = List.filled(plan.sites.count(site => site.is_writer), List<Edit>())
  var retired = Set<SiteId>()
  while not world.is_over() {
    next = copy (world.agenda.peek() else panic("timers keep the agenda from emptying"))
    now = next.order.0
    if next.event is :save_timer(site) {
      if disks[site].save_tick_at is some(last) { expect now == last + plan.settings.save }
      disks[site].save_tick_at = now
      if now >= disks[site].down_until {
        disks[site].saved = world.holdings(site)
      } else {
        disks[site].has_missed_save = true
      }
    } else if next.event is :reach_reader(id, :answer(request, reply)) {
      was_read_open = world.open_reads.has((id, request.id))
      arrivals.get_or_insert((id, request.id), []).push(Arrival { at: now, reply, was_read_open })
    }

    told = entries.size
    world.step(entry => entries.push(entry))
    if next.event is :reach_replica(site, :news(_))
        and now >= disks[site].down_until
        and disks[site].has_missed_save {
      disks[site].saved = world.holdings(site)
      disks[site].has_missed_save = false
    }

    for entry in entries[told..] {
      if entry.what is :crashed(site, length) {
        disks[site].down_until = max(disks[site].down_until, now + length)
      } else if entry.what is :edited(site, change, _) {
        disks[site].saved[change.writer] = world.holdings(site)[change.writer]
        expect change.made_at == now + plan.sites[site].clock_offset
        expect not retired.has(site)
        made[change.writer].push(change)
      } else if entry.what is :edit_refused(site, _, refusal) {
        expect if retired.has(site) {
          refusal == :retired
        } else {
          refusal == :down and now < disks[site].down_until
        }
      } else if entry.what is :retired(site) {
        _ = retired.add(site)
      }
    }

    world.check_vouching(made)
    if not retired.is_empty() { world.check_ages(made, retired) }
    for site, disk in disks {
      expect now - (disk.save_tick_at else 0) <= plan.settings.save
      if now < disk.down_until { expect world.holdings(site) == disk.saved }
    }
  }

  Watched { entries, arrivals }
}

// Returns the winner among the edits to `sample` that were made at or before `time`.
fn winner_at(entries: [Entry], sample: Str, time: Millis) -> Edit? {
  entries
    .filter_map(entry => if entry.at <= time and entry.what is :edited(_, change, _) {
      change
    } else {
      none
    })
    .filter(change => change.sample == sample)
    .max_by(change => (change.version, change.writer))
}

// Returns the notes of `sample` that reader `id` saved or was handed in `entries`.
fn notes_seen(entries: [Entry], id: ReaderId, sample: Str) -> List<Edit> {
  entries
    .filter_map(entry => match entry.what {
      :reading(who, _, :met(_, delivery, _)) if who == id => delivery.note
      :edited(_, change, author) if author == id => change
      else => none
    })
    .filter(note => note.sample == sample)
}

fn is_behind(note: Edit?, seen: [Edit]) -> Bool {
  shown = note else return not seen.is_empty()
  seen.any(earlier => (earlier.version, earlier.writer) > (shown.version, shown.writer))
}

fn highest_met(ranked: [Wish], age: Millis?, delay: Millis, was_behind: Bool) -> Size? {
  ranked.find_where(
    wish => delay <= wish.within
      and not (wish.is_steady and was_behind)
      and (wish.under is none or (age is some(known) and known < (wish.under else 0)))
  )
}

// Checks how a read ended against the replies that reached it, and not what its client said of
// them.
fn check_replies(plan: Scenario, arrivals: [Arrival], seen: [Edit], began: Entry, ended: Entry) {
  :reading(id, _, ending) = ended.what else panic("a read's last entry is a step of it")
  person = plan.readers[id]
  sites = [person.site] + plan.neighbors(person.site)
  label = if ending is :met(_, delivery, _) { delivery.rank } else { none }

  // The label is as high as any reply could have had when it came, or at any time since.
  for arrival in arrivals {
    if arrival.reply.answer.note is none and arrival.age(plan, id, arrival.at) is none { continue }
    was_behind = is_behind(arrival.reply.answer.note, seen)
    for time in [arrival.at, ended.at] {
      age = arrival.age(plan, id, time)
      if highest_met(person.wishes, age, time - began.at, was_behind) is some(rank) {
        expect label is some(given) and given <= rank
      }
    }
  }

  // What's handed over is the freshest of those that meet its wish, and what's said to have fallen
  // short is the freshest of all. The sort is stable, so the first wins a tie.
  by_freshness = arrivals.sorted_by(arrival => match arrival.age(plan, id, ended.at) {
    some(age) => (0, age)
    none => (if arrival.reply.answer.note is none { 2 } else { 1 }, 0)
  })

  if ending is :met(site, delivery, _) {
    is_steady = person.wishes[delivery.rank].is_steady
    best =
      by_freshness.first_where(each => not (is_steady and is_behind(each.reply.answer.note, seen)))
    expect best is some(arrival)
      and sites[arrival.reply.source] == site
      and arrival.reply.answer.note == delivery.note
      and arrival.age(plan, id, ended.at) == delivery.evidence.age
  } else if ending is :failed(_, some(closest)) {
    expect by_freshness.first() is some(arrival)
      and arrival.age(plan, id, ended.at) == closest.age
      and closest.is_behind == is_behind(arrival.reply.answer.note, seen)
  } else {
    expect arrivals.is_empty()
  }
}

// Returns the age that reader `id` has to assume for this reply, at the true time `now`. It's
// unknown if it was below zero when the reply came.
fn Arrival.age(self, plan: Scenario, id: ReaderId, now: Millis) -> Millis? {
  on_arrival = @at + plan.readers[id].clock_offset + plan.settings.skew - try @reply.answer.as_of
  if on_arrival < 0 { none } else { on_arrival + now - @at }
}

// Checks one read against the spec's words. With clocks that differ by more than the skew, a label
// still has to follow from its evidence, but the notes may be older than it says.
fn check_read(plan: Scenario, watched: Watched, began: Entry, is_within_skew: Bool = true) {
  :reading(id, read_id, :began(sample)) = began.what else return
  entries = watched.entries
  ranked = plan.readers[id].wishes
  steps = entries.filter_map(entry => match entry.what {
    :reading(who, which, step) if who == id and which == read_id => (entry.at, step)
    else => none
  })

  expect steps.count(((_, step)) => step is :met(_, _, _) | :failed(_, _)) == 1
  (ended_at, ending) = steps[steps.size - 1]
  ended = Entry { at: ended_at, what: :reading(id, read_id, ending) }
  earlier = entries[..(entries.find(began) else panic("a read begins in its own run"))]
  seen: List<Edit> = if ranked.any(wish => wish.is_steady) {
    notes_seen(earlier, id, sample)
  } else {
    []
  }

  // Only a read that met its first wish may end before its last millisecond does.
  is_best = ending is :met(_, delivery, _) and delivery.rank == 0
  arrivals = (watched.arrivals.get((id, read_id)) else []).filter(
    arrival => arrival.was_read_open or (arrival.at == ended_at and not is_best)
  )

  check_replies(plan, arrivals, seen, began, ended)

  delay = ended_at - began.at
  longest = ranked.map(wish => wish.within).max() else 0
  if ending is :met(_, delivery, finding) {
    expect delivery.evidence.delay == delay
    if is_within_skew { expect finding.is_kept }
    was_behind = is_behind(delivery.note, seen)
    expect delivery.evidence.is_behind == was_behind
    expect delivery.rank == highest_met(ranked, delivery.evidence.age, delay, was_behind)
    if ranked[delivery.rank].is_steady {
      expect seen.all(
        before => delivery.note is some(note) and (note == before or note.beats(before))
      )
    }

    expect delivery.note is not none or delivery.evidence.age is not none
    if delivery.note is some(note) {
      expect note.sample == sample
        and entries.any(entry => entry.what is :edited(_, made, _) and made == note)
    }

    if is_within_skew
        and ranked[delivery.rank].under is some(limit)
        and winner_at(entries, sample, ended_at - limit) is some(due) {
      expect delivery.note is some(note)
        and (note.version, note.writer) >= (due.version, due.writer)
    }

    if is_within_skew
        and delivery.evidence.age is some(age)
        and winner_at(entries, sample, ended_at - age - 1) is some(due) {
      expect delivery.note is some(note)
        and (note.version, note.writer) >= (due.version, due.writer)
    }
  } else {
    expect ending is :failed(waited, _) and waited == delay and delay == longest

    // It gave every replica at least half of that time to answer.
    home = plan.readers[id].site
    for site in [home] + plan.neighbors(home) {
      expect steps.any(
        ((at, step)) => step is :asked(asked, _) and asked == site and at - began.at <= longest / 2
      )
    }
  }

  // A reply that met a lower wish than was hoped for is the least that the read ends with.
  for (_, step) in steps {
    if step is :disappointed(_, _, some(held)) {
      expect ending is :met(_, delivery, _) and delivery.rank <= held
    }
  }
}

test "every promise is kept, whatever is lost or crashes, and all sites agree afterward" (
  drawn: DrawnWishes,
  offsets: [Offset; 8],
  script: DrawnScript,
  seed: u64,
) {
  var plan = ring(drawn, offsets)
  at = add_script(edit plan, script)
  check_trouble_and_calm(plan, at, seed)
}

// `at` is when the last of the trouble in `plan` begins.
fn check_trouble_and_calm(take plan: Scenario, at: Millis, seed: u64) {
  // All the readers also read at the same instants, through the trouble and once it's over.
  calm_at = at + 40_000
  for id in 0..4 {
    plan.script.push(Cue {
      at: 0,
      repeat: Repeat { period: 3100, last: at + 20_000 },
      deed: :look_up(id, "quartz"),
    })

    patient = Wish { under: 10_000, within: 5000 }
    plan.readers.push(Person { name: "patient{id}", site: id, wishes: [patient] })
    for sample in Sample.all {
      plan.script.push(Cue { at: calm_at, deed: :look_up(4 + id, sample.name) })
    }
  }

  watched = watch(plan, seed)
  entries = watched.entries
  expect entries == entries_of(plan, seed)
  for entry in entries { check_read(plan, watched, entry) }

  for sample in Sample.all {
    winner = winner_at(entries, sample.name, calm_at)
    for id in 0..4 {
      expect entries.any(
        entry => entry.what is :reading(who, read_id, :met(site, delivery, _))
          and (who, read_id, site) == (4 + id, Int(sample) + 1, id)
          and delivery.note == winner
      )
    }
  }
}

test "every promise is kept when writers retire with edits that haven't got out" (
  drawn: DrawnWishes,
  offsets: [Offset; 8],
  script: DrawnScript,
  remaining: Place,
  retirements: [(Amount, Amount); 2],
  seed: u64,
) {
  var plan = ring(drawn, offsets)
  var last = add_script(edit plan, script)

  // Each goes down just after an edit, retires, and is asked for more edits until after it's back.
  for turn, (time, outage) in retirements {
    site = (remaining + 1 + turn) % 3
    at = 100 * time
    plan.script.push(Cue {
      at,
      repeat: Repeat { period: 1000, last: at + 100 * outage + 1000 },
      deed: :site_edit(site, "quartz", "by site{site}"),
    })

    plan.script.push(Cue { at, deed: :crash(site, 100 * outage) })
    plan.script.push(Cue { at, deed: :retire(site) })
    last = max(last, at)
  }

  check_trouble_and_calm(plan, last, seed)
}

type Stretch = Int where 5 <= it <= 50

test "every promise is kept when replies take seconds, and a reader has no replica beside it" (
  drawn: DrawnWishes,
  offsets: [Offset; 8],
  script: DrawnScript,
  stretch: Stretch,
  absent: Place,
  seed: u64,
) {
  var plan = ring(drawn, offsets)
  for _, edit delay in plan.links { delay *= stretch }
  for edit person in plan.readers {
    for edit wish in person.wishes { wish.within *= stretch }
  }

  end = add_script(edit plan, script) + 40_000
  plan.script.push(Cue { at: end / 2, deed: :crash(absent, end) })
  for id in 0..4 {
    plan.script.push(Cue {
      at: 0,
      repeat: Repeat { period: 6100, last: end },
      deed: :look_up(id, "quartz"),
    })
  }

  watched = watch(plan, seed)
  for entry in watched.entries { check_read(plan, watched, entry) }
}

fn shown_age(step: ReadStep) -> Millis? {
  match step {
    :asked(_, choice) => if choice.forecast is :expected(evidence) { evidence.age } else { none }
    :disappointed(_, evidence, _) => evidence.age
    :met(_, delivery, _) => delivery.evidence.age
    :failed(_, closest) => closest?.age
    :began(_) | :overdue(_) => none
  }
}

test "however wrong the clocks are, labels follow from the evidence and no age is negative" (
  drawn: DrawnWishes,
  offsets: [Offset; 8],
  script: DrawnScript,
  stretch: Stretch,
  seed: u64,
) {
  var plan = ring(drawn, offsets)
  for edit site in plan.sites { site.clock_offset *= stretch }
  for edit person in plan.readers { person.clock_offset *= stretch }

  end = add_script(edit plan, script) + 20_000
  for id in 0..4 {
    plan.script.push(Cue {
      at: 0,
      repeat: Repeat { period: 3100, last: end },
      deed: :look_up(id, "quartz"),
    })
  }

  watched = watch(plan, seed)
  for entry in watched.entries {
    check_read(plan, watched, entry, is_within_skew: false)
    if entry.what is :reading(_, _, step) and shown_age(step) is some(age) { expect age >= 0 }
  }
}

test "readers who keep writing and reading one note never go backward, however wrong the clocks are" (
  drawn: DrawnWishes,
  offsets: [Offset; 8],
  script: DrawnScript,
  stretch: Stretch,
  seed: u64,
) {
  var plan = ring(drawn, offsets)
  for edit site in plan.sites { site.clock_offset *= stretch }
  for edit person in plan.readers { person.wishes[0].is_steady = true }

  // Each reader writes at two sites, and her reads often overlap.
  last = add_script(edit plan, script) + 5000
  for id in 0..4 {
    plan.script.push(Cue {
      at: 0,
      repeat: Repeat { period: 1300, last },
      deed: :look_up(id, "quartz"),
    })

    for turn in 0..2 {
      deed: Deed = :reader_write(id, (id + turn) % 3, "quartz", "by reader{id}")
      plan.script.push(Cue {
        at: 900 * id + 400 * turn,
        repeat: Repeat { period: 4700, last },
        deed,
      })
    }
  }

  watched = watch(plan, seed)
  for index, entry in watched.entries {
    check_read(plan, watched, entry, is_within_skew: false)
    if entry.what is :edited(_, change, some(id)) {
      expect notes_seen(watched.entries[..index], id, change.sample)
        .all(seen => change.version > seen.version)
    }
  }
}

type Spare = Int where 0 <= it <= 2

// Each reader's own replica goes down in turn, and her wishes have just time for the two beside it.
test "every promise is kept when replies come in the same millisecond" (
  drawn: DrawnWishes,
  spares: [Spare; 3],
  offsets: [Offset; 8],
  script: DrawnScript,
  seed: u64,
) {
  var plan = ring(drawn, offsets)
  plan.settings.jitter = 0
  for _, edit delay in plan.links { delay = 100 }
  for edit person in plan.readers {
    for rank, edit wish in person.wishes { wish.within = 200 + spares[rank] }
    person.wishes.insert(0, Wish { under: 2500, within: 205, is_steady: true })
  }

  _ = add_script(edit plan, script)
  for id in 0..4 {
    at = 5000 + 10_000 * id
    repeat = Repeat { period: 900, last: at + 9000 }
    plan.script.push(Cue { at, deed: :crash(id, 9000) })
    plan.script.push(Cue {
      at,
      repeat,
      deed: :reader_write(id, (id + 1) % 3, "quartz", "by reader{id}"),
    })

    plan.script.push(Cue { at, repeat, deed: :look_up(id, "quartz") })
  }

  watched = watch(plan, seed)
  for entry in watched.entries { check_read(plan, watched, entry) }
}

type Downtime = Int where 1 <= it <= 6900

test "a replica whose crashes keep step with its saves holds just what it should have saved" (
  drawn: DrawnWishes,
  script: DrawnScript,
  site: Place,
  downtime: Downtime,
  seed: u64,
) {
  var plan = ring(drawn, [0; 8])
  last = add_script(edit plan, script) + 30_000
  plan.script.push(Cue {
    at: 0,
    repeat: Repeat { period: plan.settings.save, last },
    deed: :crash(site, downtime),
  })

  _ = watch(plan, seed)
}
