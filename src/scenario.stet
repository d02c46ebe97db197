// What a simulation is asked to run: the sites, the readers, the network and a script.
import ./millis { Millis }
import ./wishes { Wish }

pub type SiteId = Size    // a position in `Scenario.sites`
pub type ReaderId = Size  // a position in `Scenario.readers`
pub type Percent = Int where 0 <= it <= 100

pub data Scenario {
  settings: Settings = Settings {},
  sites: List<Site> = [],
  readers: List<Person> = [],
  links: Map<Link, Millis> = Map(),  // Each has its delay in one direction.
  script: List<Cue> = [],
}

pub data Settings {
  sync: Millis = 5000,     // how often a replica pulls news from its neighbors
  save: Millis = 30_000,   // how often it saves what it has heard
  probe: Millis = 10_000,  // how often a reader asks each replica for its status
  skew: Millis = 0,        // how far apart readers assume that two clocks may be
  loss: Percent = 0,
  duplicates: Percent = 0,
  jitter: Percent = 20,  // A message takes up to this much longer than its link's delay.
}

// Each site has one replica. A clock's offset is how far it's ahead of the true time.
pub data Site { name: Text, is_writer: Bool, clock_offset: Millis = 0 }
pub data Person { name: Text, site: SiteId, wishes: List<Wish>, clock_offset: Millis = 0 }

pub data Link { low: SiteId, high: SiteId } where low <= high

pub fn Link.new(a: SiteId, b: SiteId) -> Link { Link { low: min(a, b), high: max(a, b) } }

// Returns the sites that have a link to this one.
pub fn Scenario.neighbors(self, site: SiteId) -> List<SiteId> {
  List.filled_by(@sites.size, other => Size(other)).filter(other => @links.has(Link(site, other)))
}

pub data Cue { at: Millis, repeat: Repeat? = none, deed: Deed }
pub data Repeat { period: Millis, last: Millis }

pub type Deed =
  | site_edit(site: SiteId, sample: Text, text: Text)
  | reader_write(author: ReaderId, site: SiteId, sample: Text, text: Text)
  | look_up(reader: ReaderId, sample: Text)
  | crash(site: SiteId, length: Millis)
  | disturb(fault: Fault, length: Millis)
  | retire(site: SiteId)

pub type Fault = cut(Link) | slow(Link, extra: Millis) | lose(Percent)
