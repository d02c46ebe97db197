// Runs replicas and readers on a simulated network, one event at a time. Only this module knows the
// true time. Each node is told what its own clock says.
import random
import ./audit { Audit, Standing }
import ./feeds { Edit }
import ./journal { Entry, Happening, ReadStep, Refusal, Traffic }
import ./millis { Millis }
import ./network { Network }
import ./parcels { Parcel }
import ./reader { Action, ReadId, Reader, Request }
import ./reads { Outcome, Reply, Source }
import ./replica { Replica }
import ./scenario { Deed, ReaderId, Scenario, SiteId }

type ToReplica =
  | pull(from: SiteId, counts: List<Size>)
  | news(List<Parcel>)
  | probe(ReaderId, Source, asked_at: Millis)
  | query(ReaderId, Source, Request)

type ToReader = status(Source, asked_at: Millis, as_of: Millis?) | answer(Request, Reply)

type Event =
  | restart(SiteId)
  | cue(index: Size)
  | reach_replica(SiteId, ToReplica)
  | reach_reader(ReaderId, ToReader)
  | sync_timer(SiteId)
  | save_timer(SiteId)
  | probe_timer(ReaderId)
  | read_timer(ReaderId, ReadId)

// Within one millisecond, the script runs in the order of its lines, and messages come before
// timers, so that a reply which arrives just on its deadline counts.
fn Event.precedence(self) -> (Int, Int) {
  match self {
    :restart(_) => (0, 0)
    :cue(index) => (1, index)
    :reach_replica(_, _) | :reach_reader(_, _) => (2, 0)
    :sync_timer(_) | :save_timer(_) | :probe_timer(_) | :read_timer(_, _) => (3, 0)
  }
}

type Scheduled { order: (Millis, (Int, Int), Int), event: Event }

fn comes_first(a: Scheduled, b: Scheduled) -> Bool { a.order < b.order }

// Crashes may overlap, and the replica is up when none is left.
type Server { replica: Replica, neighbors: List<SiteId>, outages: Size = 0 }

type Client { reader: Reader, sources: List<SiteId> }
type OpenRead { sample: Text, started_at: Millis, seen_before: Standing? }

type World {
  plan: Scenario,
  servers: List<Server> = [],
  clients: List<Client> = [],
  network: Network,
  histories: List<List<Edit>>,  // each writer's edits so far, which parcels refer to
  audit: Audit = Audit.new(),
  now: Millis = 0,
  agenda: Heap<Scheduled> = Heap(),
  scheduled_count: Int = 0,
  cues_left: Size,
  open_reads: Map<(ReaderId, ReadId), OpenRead> = Map(),
  untold: List<Entry> = [],
}

// Runs until the script and its last read have ended, and passes each entry to `tell` on the way.
pub fn run<E>(plan: Scenario, seed: u64, tell: fn(Entry) fails E) -> Traffic {
  var world = World.new(plan, seed)
  while not world.is_over() { world.step(tell) }
  Traffic { sent: world.network.sent, lost: world.network.lost }
}

fn World.is_over(self) -> Bool { @cues_left == 0 and @open_reads.is_empty() }

// Handles the next event.
fn World.step<E>(edit self, tell: fn(Entry) fails E) {
  next = @agenda.pop(comes_first) else panic("timers keep the agenda from emptying")
  @now = next.order.0
  @handle(next.event)
  for entry in @untold { tell(entry) }
  @untold.clear()
}

fn World.new(plan: Scenario, seed: u64) -> World {
  network = Network.new(plan, random.stream(seed, 0))
  writer_count = plan.sites.count(site => site.is_writer)
  histories = List.filled(writer_count, List<Edit>())
  var world = World { plan, network, histories, cues_left: plan.script.size }
  for index, cue in plan.script { world.schedule(cue.at, :cue(index)) }

  // Each site's timers start at a random point, so that the sites don't act in lockstep.
  var phases = random.stream(seed, 1)
  for id, site in plan.sites {
    own = if site.is_writer { Size(plan.sites[..id].count(other => other.is_writer)) } else { none }
    world.servers.push(Server {
      replica: Replica.new(writer_count, own),
      neighbors: plan.neighbors(id),
    })

    world.schedule(phases.below(plan.settings.sync), :sync_timer(id))
    world.schedule(phases.below(plan.settings.save), :save_timer(id))
  }

  for id, person in plan.readers {
    sources = [person.site] + plan.neighbors(person.site)
    writers = sources.map(site => world.servers[site].replica.own)
    client = Reader.new(person.wishes, plan.settings.skew, writers)
    world.clients.push(Client { reader: client, sources })
    world.schedule(0, :probe_timer(id))
  }

  world
}

fn World.schedule(edit self, at: Millis, take event: Event) {
  @scheduled_count += 1
  @agenda.push(Scheduled { order: (at, event.precedence(), @scheduled_count), event }, comes_first)
}

fn World.tell(edit self, take what: Happening) { @untold.push(Entry { at: @now, what }) }

fn World.site_clock(self, site: SiteId) -> Millis { @now + @plan.sites[site].clock_offset }

fn World.reader_clock(self, id: ReaderId) -> Millis { @now + @plan.readers[id].clock_offset }

fn World.is_up(self, site: SiteId) -> Bool { @servers[site].outages == 0 }

fn World.send_to_replica(edit self, from: SiteId, to: SiteId, message: ToReplica) {
  for at in @network.send(from, to, @now) { @schedule(at, :reach_replica(to, message)) }
}

fn World.send_to_reader(edit self, from: SiteId, to: ReaderId, message: ToReader) {
  for at in @network.send(from, @plan.readers[to].site, @now) {
    @schedule(at, :reach_reader(to, message))
  }
}

fn World.handle(edit self, event: Event) {
  match event {
    :restart(site) => {
      @servers[site].outages -= 1
      if @is_up(site) {
        @tell(:restarted(site))
        @pull_news(site)
      }
    }
    :cue(index) => {
      cue = copy @plan.script[index]
      @perform(cue.deed)
      if cue.repeat is some(repeat) and @now + repeat.period <= repeat.last {
        @schedule(@now + repeat.period, event)
      } else {
        @cues_left -= 1
      }
    }
    :reach_replica(site, message) => if @is_up(site) { @serve(site, message) }
    :reach_reader(id, :status(source, asked_at, as_of)) => {
      @clients[id].reader.receive_status(source, asked_at, as_of, @reader_clock(id))
      for read_id in @clients[id].reader.searching_reads() {
        @act(id, read_id, @clients[id].reader.review_timer(read_id, @reader_clock(id)))
      }
    }
    :reach_reader(id, :answer(request, reply)) => {
      @act(id, request.id, @clients[id].reader.receive(request, reply, @reader_clock(id)))
    }
    :sync_timer(site) => {
      if @is_up(site) { @pull_news(site) }
      @schedule(@now + @plan.settings.sync, event)
    }
    :save_timer(site) => {
      if @is_up(site) {
        @servers[site].replica.save()
      } else {
        @servers[site].replica.note_missed_save()
      }

      @schedule(@now + @plan.settings.save, event)
    }
    :probe_timer(id) => {
      @clients[id].reader.note_probes()
      for source, site in copy @clients[id].sources {
        @send_to_replica(@plan.readers[id].site, site, :probe(id, source, @reader_clock(id)))
      }

      @schedule(@now + @plan.settings.probe, event)
    }
    :read_timer(id, read_id) => {
      @act(id, read_id, @clients[id].reader.wake(read_id, @reader_clock(id)))
    }
  }
}

fn World.perform(edit self, deed: Deed) {
  match deed {
    :site_edit(site, sample, text) => @submit_edit(site, sample, text, author: none)
    :reader_write(author, site, sample, text) => @submit_edit(site, sample, text, author)
    :look_up(id, sample) => {
      (read_id, actions) = @clients[id].reader.start(sample, @reader_clock(id))
      seen_before = @audit.best_seen(id, sample)
      @open_reads[(id, read_id)] = OpenRead { sample, started_at: @now, seen_before }
      @tell(:reading(id, read_id, :began(sample)))
      @act(id, read_id, actions)
    }
    :crash(site, length) => {
      @servers[site].outages += 1
      @servers[site].replica.crash()
      @schedule(@now + length, :restart(site))
      @tell(:crashed(site, length))
    }
    :disturb(fault, length) => {
      @network.disturb(fault, @now + length)
      @tell(:disturbed(fault, length))
    }
    :retire(site) => {
      // A writer saves each edit as it's made, so its count is right even while it's down.
      writer = @servers[site].replica.own else panic("only a writer retires")
      final_count = @servers[site].replica.counts()[writer]

      // allow(slow-guard): one look through the writers costs less than a pull does.
      for edit server in @servers { server.replica.note_retired(writer, final_count) }
      @tell(:retired(site))
    }
  }
}

// Returns why a site can't save an edit now. A retired one says so even while it's down.
fn World.refusal(self, site: SiteId) -> Refusal? {
  if @servers[site].replica.has_retired() { return :retired }
  if @is_up(site) { none } else { :down }
}

// Saves an edit at `site`, unless it's refused. If it has an `author`, it beats her mark, and then
// becomes it.
fn World.submit_edit(edit self, site: SiteId, sample: Str, text: Str, author: ReaderId?) {
  if @refusal(site) is some(refusal) {
    @tell(:edit_refused(site, sample, refusal))
    return
  }

  mark = if author is some(id) { @clients[id].reader.mark(sample) } else { none }
  change = @servers[site].replica.write(sample, text, @site_clock(site), mark)
  if author is some(id) {
    @clients[id].reader.note_saved(change)
    @audit.record_seen(id, change)
  }

  @histories[change.writer].push(change)
  @audit.record(change, @now)
  @tell(:edited(site, change, author))
}

fn World.pull_news(edit self, site: SiteId) {
  counts = @servers[site].replica.counts()
  for peer in copy @servers[site].neighbors {
    @send_to_replica(site, peer, :pull(site, copy counts))
  }
}

fn World.serve(edit self, site: SiteId, message: ToReplica) {
  clock = @site_clock(site)
  edit server = @servers[site].replica
  server.vouch(clock)
  match message {
    :pull(from, counts) => {
      @send_to_replica(site, from, :news(server.news_after(counts).map(batch => Parcel(batch))))
    }
    :news(news) => {
      server.hear(List.filled_by(news.size, writer => news[writer].open(@histories[writer])))
    }
    :probe(id, source, asked_at) => {
      @send_to_reader(site, id, :status(source, asked_at, server.as_of()))
    }
    :query(id, source, request) => {
      reply = Reply { source, answer: server.answer(request.sample) }
      @send_to_reader(site, id, :answer(request, reply))
    }
  }
}

// Does what a reader's client asked for.
fn World.act(edit self, id: ReaderId, read_id: ReadId, actions: [Action]) {
  for action in actions {
    step: ReadStep = match action {
      :ask(choice, request) => {
        site = @clients[id].sources[choice.source]
        @send_to_replica(@plan.readers[id].site, site, :query(id, choice.source, request))
        :asked(site, choice)
      }
      :wake_at(time) => {
        @schedule(time - @plan.readers[id].clock_offset, :read_timer(id, read_id))
        continue
      }
      :finish(outcome) => @finish(id, read_id, outcome)
      :note_overdue(source) => :overdue(@clients[id].sources[source])
      :note_disappointment(source, evidence, rank) => {
        :disappointed(@clients[id].sources[source], evidence, rank)
      }
    }

    @tell(:reading(id, read_id, step))
  }
}

fn World.finish(edit self, id: ReaderId, read_id: ReadId, outcome: Outcome) -> ReadStep {
  open = @open_reads.swap_remove((id, read_id)) else panic("a read ends only once")
  match outcome {
    :met(delivery) => {
      wish = @plan.readers[id].wishes[delivery.rank]
      age = delivery.evidence.age
      finding =
        @audit.judge(open.sample, delivery.note, age, wish, open.seen_before, open.started_at, @now)
      if delivery.note is some(note) { @audit.record_seen(id, note) }
      :met(@clients[id].sources[delivery.source], delivery, finding)
    }
    :failed(delay, closest) => :failed(delay, closest)
  }
}
