// The checks that have to look inside the simulator: two tests of its audit, and `watch`. Runs that
// are written by hand are in src/stories.tests, and generated ones in src/rings.tests.
import ./feeds { Edit }
import ./parser
import ./stories { two_sites }
import ./wishes

// No real client is late, so this one's answer is made up.
test "the audit times a read by itself, and doesn't take the client's word" {
  delay = each(500, 501)
  var world = World.new(parser.parse(two_sites), 1)
  world.perform(:look_up(0, "quartz"))
  world.now = delay
  evidence = wishes.Evidence { age: 0, delay: 2 }
  ending = world.finish(0, 1, :met(reads.Delivery { rank: 0, evidence, source: 0, note: none }))
  expect ending is :met(_, _, finding) and finding.is_kept == (delay == 500)
}

// Ends a read of Bo's with a made-up answer, and returns whether the audit believes its label.
fn World.believes(edit self, read_id: ReadId, note: Edit?) -> Bool {
  evidence = wishes.Evidence { age: 0, delay: 0 }
  @finish(1, read_id, :met(reads.Delivery { rank: 0, evidence, source: 0, note }))
      is :met(_, _, finding)
    and finding.is_kept
}

test "the audit keeps its own record of what a reader had saved or been handed when a read began" {
  var world = World.new(parser.parse("{two_sites}\nreader bo at home wants steady any"), 1)
  world.perform(:look_up(1, "quartz"))
  world.perform(:look_up(1, "quartz"))
  if each(false, true) {
    world.perform(:reader_write(1, 0, "quartz", "cracked"))
  } else {
    world.perform(:site_edit(0, "quartz", "cracked"))
    expect world.believes(2, world.servers[0].replica.answer("quartz").note)
  }

  world.perform(:look_up(1, "quartz"))
  expect world.believes(1, none) and not world.believes(3, none)
}

// A reply that reached a reader, whatever the client then did with it.
pub data Arrival { at: Millis, reply: Reply, was_read_open: Bool }

pub data Watched {
  entries: List<Entry> = [],
  arrivals: Map<(ReaderId, ReadId), List<Arrival>> = Map(),
}

// Runs a scenario one event at a time, and checks the replicas after each one. Returns what
// src/judge.tests needs to check the reads.
pub fn watch(plan: Scenario, seed: u64) -> Watched {
  var world = World.new(plan, seed), watched = Watched {}
  var disks = List.filled_by(plan.sites.size, site => Disk { site, saved: world.holdings(site) })
  var writers = Writers { made: List.filled(plan.sites.count(site => site.is_writer), []) }
  while not world.is_over() {
    next = copy (world.agenda.peek() else panic("timers keep the agenda from emptying"))
    watched.record_arrival(world, next)
    if next.event is :save_timer(site) { disks[site].follow_save_timer(world, next.order.0) }

    told = watched.entries.size
    world.step(entry => watched.entries.push(entry))
    if next.event is :reach_replica(site, :news(_)) { disks[site].follow_news(world) }
    for entry in watched.entries[told..] {
      for edit disk in disks { disk.follow_entry(world, entry) }
      writers.follow_entry(plan, disks, entry)
    }

    writers.check_vouching(world)
    if not writers.retired.is_empty() { writers.check_ages(world) }
    for disk in disks { disk.check(world) }
  }

  watched
}

// Call this before `next` is handled, as a reply may end its read.
fn Watched.record_arrival(edit self, world: World, next: Scheduled) {
  :reach_reader(id, :answer(request, reply)) = next.event else return
  was_read_open = world.open_reads.has((id, request.id))
  arrival = Arrival { at: next.order.0, reply, was_read_open }
  @arrivals.get_or_insert((id, request.id), []).push(arrival)
}

// How many edits a replica holds from one writer, and the time of its latest news from that writer.
data Holding { count: Size = 0, through: Millis? = none }

fn World.holdings(self, site: SiteId) -> List<Holding> {
  @servers[site].replica.feeds.map(feed => Holding {
    count: feed.edits.size,
    through: feed.through,
  })
}

// What a site should have on its disk, worked out from the events alone.
data Disk {
  site: SiteId,
  saved: List<Holding>,
  save_tick_at: Millis? = none,
  down_until: Millis = 0,
  has_missed_save: Bool = false,
}

fn Disk.is_down(self, now: Millis) -> Bool { now < @down_until }

fn Disk.follow_save_timer(edit self, world: World, now: Millis) {
  if @save_tick_at is some(last) { expect now == last + world.plan.settings.save }
  @save_tick_at = now
  if @is_down(now) { @has_missed_save = true } else { @saved = world.holdings(@site) }
}

fn Disk.follow_news(edit self, world: World) {
  if @has_missed_save and not @is_down(world.now) {
    @saved = world.holdings(@site)
    @has_missed_save = false
  }
}

fn Disk.follow_entry(edit self, world: World, entry: Entry) {
  match entry.what {
    :crashed(site, length) if site == @site => @down_until = max(@down_until, entry.at + length)
    :edited(site, change, _) if site == @site => {
      @saved[change.writer] = world.holdings(site)[change.writer]
    }
    else => {}
  }
}

// Expects that no save is overdue, and that a replica that's down holds just what it had saved.
fn Disk.check(self, world: World) {
  expect world.now - (@save_tick_at else 0) <= world.plan.settings.save
  if @is_down(world.now) { expect world.holdings(@site) == @saved }
}

// Each writer's edits so far, and which have retired. The writers have to be the first sites.
data Writers { made: List<List<Edit>>, retired: Set<SiteId> = Set() }

// Expects that an edit goes by its site's clock, that a retired site saves none, and that a refusal
// gives the true reason.
fn Writers.follow_entry(edit self, plan: Scenario, disks: [Disk], entry: Entry) {
  match entry.what {
    :edited(site, change, _) => {
      expect change.made_at == entry.at + plan.sites[site].clock_offset
      expect not @retired.has(site)
      @made[change.writer].push(change)
    }
    :edit_refused(site, _, :retired) => expect @retired.has(site)
    :edit_refused(site, _, :down) => expect not @retired.has(site) and disks[site].is_down(entry.at)
    :retired(site) => _ = @retired.add(site)
    else => {}
  }
}

// Expects what the proofs take for granted of the simulator: that no replica vouches for a time
// that a writer's clock hasn't reached, or for an edit that it lacks.
fn Writers.check_vouching(self, world: World) {
  for server in world.servers {
    for writer, feed in server.replica.feeds {
      through = feed.through else continue
      expect through <= world.now + world.plan.sites[writer].clock_offset
      if @made[writer].get(feed.edits.size) is some(lacking) { expect lacking.made_at >= through }
    }
  }
}

// Expects each replica to go by its oldest news, apart from that of a retired writer whose edits it
// holds in full.
fn Writers.check_ages(self, world: World) {
  for server in world.servers {
    held = server.replica.feeds
    times = List
      .filled_by(@made.size, writer => Size(writer))
      .filter(writer => not @retired.has(writer) or held[writer].edits != @made[writer])
      .map(writer => held[writer].through)
    oldest = if times.has(none) { none } else { times.filter_map(time => time).min() }
    expect server.replica.as_of() == oldest
  }
}
