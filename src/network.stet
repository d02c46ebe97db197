// Decides the fate of each simulated message. Messages overtake each other when their delays
// differ.
import random
import ./millis { Millis }
import ./scenario { Fault, Link, Percent, Scenario, Settings, SiteId }

const local_delay = 1  // between a reader and the replica at its own site

pub type Network {
  links: Map<Link, Millis>,
  settings: Settings,
  rng: random.Rng,
  faults: List<Ongoing> = [],
  pub readonly sent: Size = 0,
  pub readonly lost: Size = 0,
}

type Ongoing { fault: Fault, until: Millis }

pub fn Network.new(plan: Scenario, take rng: random.Rng) -> Network {
  Network { links: plan.links, settings: plan.settings, rng }
}

// Faults may overlap, and each affects the messages that are sent while it lasts.
pub fn Network.disturb(edit self, fault: Fault, until: Millis) {
  @faults.push(Ongoing { fault, until })
}

// Returns when the message arrives, which may be never or twice.
pub fn Network.send(edit self, from: SiteId, to: SiteId, now: Millis) -> List<Millis> {
  @sent += 1
  if from == to { return [now + local_delay] }

  @faults.retain(ongoing => now < ongoing.until)
  link = Link(from, to)

  // Any number of slowdowns may overlap. A Duration stops at 36,000 years, which is as good as
  // never.
  var slowed_delay = Duration.from_ms(@links.get(link) else panic("nodes only send along links"))
  var is_lost = happens(edit @rng, @settings.loss)
  for ongoing in @faults {
    match ongoing.fault {
      :cut(broken) => if broken == link { is_lost = true }
      :slow(slowed, extra) => if slowed == link { slowed_delay += Duration.from_ms(extra) }
      :lose(share) => if happens(edit @rng, share) { is_lost = true }
    }
  }

  if is_lost {
    @lost += 1
    return []
  }

  delay = slowed_delay.ms()
  copies = if happens(edit @rng, @settings.duplicates) { 2 } else { 1 }
  List.filled_by(copies, _ => now + delay + @rng.between(0, delay * @settings.jitter / 100))
}

fn happens(edit rng: random.Rng, chance: Percent) -> Bool { rng.below(100) < chance }
