// Adds trouble that a scenario's author didn't plan.
import random
import ./scenario { Cue, Scenario }

const shortest_crash = 1000
const longest_crash = 60_000

// Each crash hits a random site, at a random time before the script ends.
pub fn add_crashes(edit plan: Scenario, count: u32, seed: u64) {
  end = plan.script.map(cue => cue.repeat?.last else cue.at).max() else 0
  var rng = random.new(seed)
  for _ in 0..count {
    site = Size(rng.below(plan.sites.size))
    length = rng.between(shortest_crash, longest_crash)
    plan.script.push(Cue { at: rng.between(0, end), deed: :crash(site, length) })
  }
}
