// Decides the fate of each simulated message. Messages overtake each other when their delays
// differ.
import random
import ./millis { Millis }
import ./scenario { Fault, Link, Percent, Scenario, Settings, SiteId }

const local_delay = 1  // between a reader and the replica at its own site

pub type Network {
  links: Map<Link, Wire>,
  settings: Settings,
  rng: random.Rng,
  losses: List<Loss> = [],
  pub readonly sent: Size = 0,
  pub readonly lost: Size = 0,
}

// One link, with its faults summed up so that a message needn't go through them.
type Wire {
  slowed_delay: i128,  // its own delay, and that of all `slowdowns`
  slowdowns: Heap<Slowdown> = Heap(),
  cut_until: Millis = 0,
}

type Slowdown { extra: Millis, until: Millis }
type Loss { share: Percent, until: Millis }

fn ends_first(a: Slowdown, b: Slowdown) -> Bool { a.until < b.until }

pub fn Network.new(plan: Scenario, take rng: random.Rng) -> Network {
  links = Map.of_pairs(plan.links.map((link, delay) => (link, Wire { slowed_delay: delay })))
  Network { links, settings: plan.settings, rng }
}

// Faults may overlap, and each affects the messages that are sent while it lasts.
pub fn Network.disturb(edit self, fault: Fault, until: Millis) {
  match fault {
    :cut(link) => {
      edit wire = @links.get(link) else panic("only a link is cut")
      wire.cut_until = max(wire.cut_until, until)
    }
    :slow(link, extra) => {
      edit wire = @links.get(link) else panic("only a link is slowed")
      wire.slowed_delay += extra
      wire.slowdowns.push(Slowdown { extra, until }, ends_first)
    }
    :lose(share) => @losses.push(Loss { share, until })
  }
}

// Drops the slowdowns that have ended, and returns the delay with the rest.
fn Wire.delay_at(edit self, now: Millis) -> Millis {
  while @slowdowns.peek() is some(first) and first.until <= now {
    @slowed_delay -= first.extra
    @slowdowns.pop(ends_first)
  }

  // Any number of slowdowns may overlap. A Duration stops at 36,000 years, which is as good as
  // never.
  Duration.from_ms(Int.of(@slowed_delay) else Int.max_value()).ms()
}

// Returns when the message arrives, which may be never or twice.
pub fn Network.send(edit self, from: SiteId, to: SiteId, now: Millis) -> List<Millis> {
  @sent += 1
  if from == to { return [now + local_delay] }

  edit wire = @links.get(Link(from, to)) else panic("nodes only send along links")
  delay = wire.delay_at(now)
  var is_lost = happens(edit @rng, @settings.loss) or now < wire.cut_until
  @losses.retain(loss => now < loss.until)
  for loss in @losses {
    if happens(edit @rng, loss.share) { is_lost = true }
  }

  if is_lost {
    @lost += 1
    return []
  }

  copies = if happens(edit @rng, @settings.duplicates) { 2 } else { 1 }
  List.filled_by(copies, _ => now + delay + @rng.between(0, delay * @settings.jitter / 100))
}

fn happens(edit rng: random.Rng, chance: Percent) -> Bool { rng.below(100) < chance }
