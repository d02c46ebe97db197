import ./feeds { Edit }
import ./parser
import ./stories { two_sites }
import ./wishes

// No real client is late, so this one's answer is made up.
test "the audit times a read by itself, and doesn't take the client's word" {
  delay = each(500, 501)
  var world = World.new(parser.parse(two_sites), 1)
  world.perform(:look_up(0, "quartz"))
  world.now = delay
  evidence = wishes.Evidence { age: 0, delay: 2 }
  ending = world.finish(0, 1, :met(reads.Delivery { rank: 0, evidence, source: 0, note: none }))
  expect ending is :met(_, _, finding) and finding.is_kept == (delay == 500)
}

// Ends a read of Bo's with a made-up answer, and returns whether the audit believes its label.
fn World.believes(edit self, read_id: ReadId, note: Edit?) -> Bool {
  evidence = wishes.Evidence { age: 0, delay: 0 }
  @finish(1, read_id, :met(reads.Delivery { rank: 0, evidence, source: 0, note }))
      is :met(_, _, finding)
    and finding.is_kept
}

test "the audit keeps its own record of what a reader had saved or been handed when a read began" {
  var world = World.new(parser.parse("{two_sites}\nreader bo at home wants steady any"), 1)
  world.perform(:look_up(1, "quartz"))
  world.perform(:look_up(1, "quartz"))
  if each(false, true) {
    world.perform(:reader_write(1, 0, "quartz", "cracked"))
  } else {
    world.perform(:site_edit(0, "quartz", "cracked"))
    expect world.believes(2, world.servers[0].replica.answer("quartz").note)
  }

  world.perform(:look_up(1, "quartz"))
  expect world.believes(1, none) and not world.believes(3, none)
}

// How many edits a replica holds from one writer, and the time of its latest news from that writer.
data Holding { count: Size = 0, through: Millis? = none }

// What a site should have on its disk, worked out from the events alone.
data Disk {
  saved: List<Holding>,
  save_tick_at: Millis? = none,
  down_until: Millis = 0,
  has_missed_save: Bool = false,
}

fn World.holdings(self, site: SiteId) -> List<Holding> {
  @servers[site].replica.feeds.map(feed => Holding {
    count: feed.edits.size,
    through: feed.through,
  })
}

// Expects what the proofs take for granted of the simulator: that no replica vouches for a time
// that a writer's clock hasn't reached, or for an edit that it lacks. `made` has each writer's
// edits.
fn World.check_vouching(self, made: [List<Edit>]) {
  writers = @plan.sites.filter(site => site.is_writer)
  for server in @servers {
    for writer, feed in server.replica.feeds {
      through = feed.through else continue
      expect through <= @now + writers[writer].clock_offset
      if made[writer].get(feed.edits.size) is some(lacking) { expect lacking.made_at >= through }
    }
  }
}

// Expects each replica to go by its oldest news, apart from that of a retired writer whose edits it
// holds in full. `retired` has sites, and the writers are the first sites.
fn World.check_ages(self, made: [List<Edit>], retired: Set<SiteId>) {
  for server in @servers {
    times = List
      .filled_by(made.size, writer => Size(writer))
      .filter(
        writer => not retired.has(writer) or server.replica.feeds[writer].edits != made[writer]
      )
      .map(writer => server.replica.feeds[writer].through)
    oldest = if times.has(none) { none } else { times.filter_map(time => time).min() }
    expect server.replica.as_of() == oldest
  }
}

// A reply that reached a reader, whatever the client then did with it.
pub data Arrival { at: Millis, reply: Reply, was_read_open: Bool }

pub data Watched { entries: List<Entry>, arrivals: Map<(ReaderId, ReadId), List<Arrival>> }

// Runs a scenario one event at a time, and expects that the saves come on time, that a replica
// that's down holds just what it had saved, and that a retired one saves no edit.
pub fn watch(plan: Scenario, seed: u64) -> Watched {
  var world = World.new(plan, seed), entries = List<Entry>()
  var arrivals = Map<(ReaderId, ReadId), List<Arrival>>()
  var disks = List.filled_by(plan.sites.size, site => Disk { saved: world.holdings(site) })
  var made = List.filled(plan.sites.count(site => site.is_writer), List<Edit>())
  var retired = Set<SiteId>()
  while not world.is_over() {
    next = copy (world.agenda.peek() else panic("timers keep the agenda from emptying"))
    now = next.order.0
    if next.event is :save_timer(site) {
      if disks[site].save_tick_at is some(last) { expect now == last + plan.settings.save }
      disks[site].save_tick_at = now
      if now >= disks[site].down_until {
        disks[site].saved = world.holdings(site)
      } else {
        disks[site].has_missed_save = true
      }
    } else if next.event is :reach_reader(id, :answer(request, reply)) {
      was_read_open = world.open_reads.has((id, request.id))
      arrivals.get_or_insert((id, request.id), []).push(Arrival { at: now, reply, was_read_open })
    }

    told = entries.size
    world.step(entry => entries.push(entry))
    if next.event is :reach_replica(site, :news(_))
        and now >= disks[site].down_until
        and disks[site].has_missed_save {
      disks[site].saved = world.holdings(site)
      disks[site].has_missed_save = false
    }

    for entry in entries[told..] {
      if entry.what is :crashed(site, length) {
        disks[site].down_until = max(disks[site].down_until, now + length)
      } else if entry.what is :edited(site, change, _) {
        disks[site].saved[change.writer] = world.holdings(site)[change.writer]
        expect change.made_at == now + plan.sites[site].clock_offset
        expect not retired.has(site)
        made[change.writer].push(change)
      } else if entry.what is :edit_refused(site, _, refusal) {
        expect if retired.has(site) {
          refusal == :retired
        } else {
          refusal == :down and now < disks[site].down_until
        }
      } else if entry.what is :retired(site) {
        _ = retired.add(site)
      }
    }

    world.check_vouching(made)
    if not retired.is_empty() { world.check_ages(made, retired) }
    for site, disk in disks {
      expect now - (disk.save_tick_at else 0) <= plan.settings.save
      if now < disk.down_until { expect world.holdings(site) == disk.saved }
    }
  }

  Watched { entries, arrivals }
}
