import ./parser

fn entries_of(plan: Scenario, seed: u64) -> List<Entry> {
  var entries = List<Entry>()
  _ = run(plan, seed, entry => entries.push(entry))
  entries
}

// A writer and a mirror, with a reader at the mirror's site.
const two_sites = """
  writer lab
  mirror home
  link lab home 100ms
  set jitter 0%
  reader ana at home wants under 1m within 500ms, any within 2s
  at 1s edit lab quartz mounted
  """

// Returns how each read ended, as its wish, site, delay and note.
fn endings(text: Str) -> Text {
  plan = parser.parse(text)
  entries_of(plan, 1)
    .filter_map(entry => match entry.what {
      :reading(_, _, :met(site, delivery, finding)) => {
        note = delivery.note?.text else "nothing"
        verdict = if finding.is_kept { "" } else { " (false)" }
        "{delivery.rank} {plan.sites[site].name} {delivery.evidence.delay} {note}{verdict}"
      }
      :reading(_, _, :failed(delay, _)) => "failed {delay}"
      :edit_refused(_, sample) => "refused {sample}"
      else => none
    })
    .join(", ")
}

fn endings_after(lines: Str) -> Text { endings("{two_sites}\n{lines}") }

test "a reader uses its own site while that's fresh, and a farther one when it's down" {
  expect endings_after("at 25s read ana quartz\nat 26s crash home for 1m\nat 27s read ana quartz")
    == "0 home 2 mounted, 0 lab 212 mounted"
}

test "a site that's cut off drops to the lower wish, and recovers" {
  lines = """
    at 20s cut lab home for 2m
    at 30s edit lab quartz cracked
    every 1m from 50s to 3m read ana quartz
    """
  expect endings_after(lines) == "0 home 2 mounted, 1 home 2 mounted, 0 home 2 cracked"
}

test "a read fails when nobody can answer, and an edit is refused while its site is down" {
  lines = """
    at 20s crash lab for 1m
    at 20s crash home for 1m
    at 21s crash home for 1s
    at 25s edit lab quartz cracked
    at 30s read ana quartz
    at 2m read ana quartz
    """
  expect endings_after(lines) == "refused quartz, failed 2000, 0 home 2 mounted"
}

test "one silent writer makes every replica stale, though it never edits" {
  expect endings_after(
    "writer far\nlink lab far 9ms\nat 20s crash far for 5m\nat 2m read ana quartz"
  ) == "1 home 2 mounted"
}

test "a reply that arrives just on its deadline counts" {
  expect endings_after("reader bo at lab wants any within 2ms\nat 1s read bo quartz")
    == "0 lab 2 mounted"
}

test "clocks that differ by more than the skew give a false label, which the audit finds" {
  lines = """
    clock lab ahead 1m
    at 20s cut lab home for 5m
    at 30s edit lab quartz cracked
    at 100s read ana quartz
    """
  expect endings_after(lines) == "0 home 2 mounted (false)"
  expect endings_after("set skew 1m\n{lines}") == "1 home 2 mounted"
}
