// Short runs of the simulator, each written by hand to show one rule.
import ./journal { Entry }
import ./parser
import ./scenario { Scenario }
import ./simulation

pub fn entries_of(plan: Scenario, seed: u64) -> List<Entry> {
  var entries = List<Entry>()
  _ = simulation.run(plan, seed, entry => entries.push(entry))
  entries
}

// A writer and a mirror, with a reader at the mirror's site.
pub const two_sites = """
  writer lab
  mirror home
  link lab home 100ms
  set jitter 0%
  reader ana at home wants under 1m within 500ms, any within 2s
  at 1s edit lab quartz mounted
  """

// Returns how each read ended, as its wish, site, delay and note. Wishes count from 0 here.
fn endings(text: Str) -> Text {
  plan = parser.parse(text)
  entries_of(plan, 1)
    .filter_map(entry => match entry.what {
      :reading(_, _, :met(site, delivery, finding)) => {
        note = delivery.note?.text else "nothing"
        verdict = if finding.is_kept { "" } else { " (false)" }
        "{delivery.rank} {plan.sites[site].name} {delivery.evidence.delay} {note}{verdict}"
      }
      :reading(_, _, :failed(delay, _)) => "failed {delay}"
      :edit_refused(_, sample, _) => "refused {sample}"
      else => none
    })
    .join(", ")
}

fn endings_after(lines: Str) -> Text { endings("{two_sites}\n{lines}") }

test "a reader uses its own site while that's fresh, and a farther one when it's down" {
  expect endings_after("at 25s read ana quartz\nat 26s crash home for 1m\nat 27s read ana quartz")
    == "0 home 2 mounted, 0 lab 212 mounted"
}

test "a site that's cut off drops to the lower wish, and recovers" {
  lines = """
    at 20s cut lab home for 2m
    at 30s edit lab quartz cracked
    every 1m from 50s to 3m read ana quartz
    """
  expect endings_after(lines) == "0 home 2 mounted, 1 home 2 mounted, 0 home 2 cracked"
}

test "a read fails when nobody can answer, and an edit is refused while its site is down" {
  lines = """
    at 20s crash lab for 1m
    at 20s crash home for 1m
    at 21s crash home for 1s
    at 25s edit lab quartz cracked
    at 30s read ana quartz
    at 2m read ana quartz
    """
  expect endings_after(lines) == "refused quartz, failed 2000, 0 home 2 mounted"
}

// The cut keeps the mirror from hearing the news again after its crash.
const crash_while_cut_off = """
  at 20s cut lab home for 5m
  at 21s crash home for 1s
  at 23s read ana quartz
  """

test "a crash forgets the news that wasn't saved, and how fresh it was" {
  // Either the note or its age would have been enough for `any`.
  expect endings_after("set save 1000h\n{crash_while_cut_off}") == "failed 2000"
}

test "the news that the timer saved outlasts a crash, and then a second one" {
  expect endings_after("set save 5s\n{crash_while_cut_off}") == "0 home 2 mounted"
  expect endings_after("set save 5s\n{crash_while_cut_off}\nat 22s crash home for 1ms")
    == "0 home 2 mounted"
}

// Home only pulls news as it restarts, and hears it 200ms later.
test "a missed save is made up once, even after another crash before the news" {
  lines = """
    set sync 24h
    at 2s crash home for 30s
    at 32.1s crash home for 200ms
    at 32.6s edit lab quartz cracked
    at 32.6s crash home for 1ms
    at 33s cut lab home for 1h
    at 33s crash home for 1ms
    at 41s read ana quartz
    """
  expect endings_after(lines) == "0 home 2 mounted"
}

test "an edit outlasts a crash in the same instant, though nobody else had heard of it" {
  lines = """
    set save 1000h
    at 20s edit lab quartz cracked
    at 20s crash lab for 1s
    at 40s read ana quartz
    """
  expect endings_after(lines) == "0 home 2 cracked"
}

test "one silent writer makes every replica stale, though it never edits" {
  expect endings_after(
    "writer far\nlink lab far 9ms\nat 20s crash far for 5m\nat 2m read ana quartz"
  ) == "1 home 2 mounted"
}

// Osaka's edit is stranded there from before it retires until 3m.
test "a retired writer whose edit hasn't got out still ages the notes, until it has" {
  trouble = each("crash osaka", "cut lab osaka")
  lines = """
    writer osaka
    link lab osaka 50ms
    at 20s edit osaka quartz cracked
    at 20s {trouble} for 160s
    at 21s retire osaka
    at 2m read ana quartz
    at 3m30s read ana quartz
    at 4m crash osaka for 1h
    at 10m read ana quartz
    """
  expect endings_after(lines) == "1 home 2 mounted, 0 home 2 cracked, 0 home 2 cracked"
}

test "a crash that loses a retired writer's edit makes the replica count that writer again" {
  text = """
    writer lab
    writer osaka
    link lab osaka 100ms
    set save 1000h
    reader ana at lab wants under 1m within 50ms, any within 50ms
    at 1s edit lab quartz mounted
    at 2s edit osaka quartz cracked
    at 20s retire osaka
    at 20s crash osaka for 1h
    at 2m read ana quartz
    at 3m crash lab for 1s
    at 4m read ana quartz
    """
  expect endings(text) == "0 lab 2 cracked, 1 lab 2 mounted"
}

// The slowdown has taught the client to wait more than 10s for the lab.
test "a reader goes back to its own site, and doesn't spend its whole wait on a lost request" {
  text = """
    writer lab
    mirror home
    link lab home 100ms
    set save 1s
    reader ana at home wants under 1m within 500ms, any
    at 0s edit lab quartz mounted
    at 15s slow lab home by 4s for 10s
    at 29s cut lab home for 1m
    at 30s crash home for 100ms
    at 30s read ana quartz
    """
  expect endings(text) == "1 home 5002 mounted"
}

// Its own site has missed two probes, so the client starts with the lab.
test "a reader with a short wish still asks its own site, after one that's too far away" {
  text = """
    mirror lab
    writer home
    link lab home 130ms
    reader ana at home wants any within 100ms
    at 0s edit home quartz mounted
    at 5s crash home for 30s
    at 36s read ana quartz
    """
  expect endings(text) == "0 home 52 mounted"
}

// Its own site has missed two probes, and answers the next one 2ms into the read.
test "a stand-in that a probe finds during a read is asked in time" {
  within = each(10, 100)
  text = """
    writer lab
    writer home
    link lab home 200ms
    set jitter 0%
    set sync 24h
    reader ana at home wants under 1m within 5s, any within {within}ms
    at 1s edit home quartz mounted
    at 2s crash lab for 1s
    at 5s crash home for 34s
    at 35s cut lab home for 1m
    at 40s read ana quartz
    """
  expect endings(text) == "1 home {within} mounted"
}

// The lab is silent, home is behind, and the cloud has her edit.
test "a stand-in is relied on to be steady, so only a longer wish leaves time for the mark's site" {
  (within, ending) = each((150, "failed 5000"), (1000, "1 cloud 1000 cracked"))
  text = """
    mirror home
    writer lab
    writer cloud
    link lab home 200ms
    link cloud home 50ms
    link lab cloud 10ms
    set jitter 0%
    set sync 24h
    reader ana at home wants steady under 1m within 5s, steady any within {within}ms
    at 1s write ana cloud quartz cracked
    at 2s crash lab for 1s
    at 11s cut lab home for 1m
    at 12s read ana quartz
    """
  expect endings(text) == ending
}

test "a crash or a cut is over at the instant that its time is up" {
  expect endings_after(
    "at 20s crash lab for 1s\nat 21s edit lab quartz dry\nat 40s read ana quartz"
  ) == "0 home 2 dry"
  expect endings_after(
    "at 1s crash home for 1h\nat 49s cut lab home for 1s\nat 50s read ana quartz"
  ) == "0 lab 200 mounted"
}

test "actions at the same time follow their lines, and a repeat includes its last time" {
  repeated = "every 1s from 20s to 21s edit lab quartz repeated"
  once = "at 21s edit lab quartz once"
  expect endings_after("{repeated}\n{once}\nat 40s read ana quartz") == "0 home 2 once"
  expect endings_after("{once}\n{repeated}\nat 40s read ana quartz") == "0 home 2 repeated"
}

test "a site with many links hears from them all, and its reader can ask any of them" {
  var text = "mirror hub\nset jitter 0%\nreader ana at hub wants under 1m\n"
  for spoke in 0..6 { text.add("writer site{spoke}\nlink hub site{spoke} 10ms\n") }
  text.add("at 1s edit site5 quartz mounted\nat 20s read ana quartz\nat 21s crash hub for 1h\n")
  for spoke in 0..5 { text.add("at 21s crash site{spoke} for 1h\n") }
  expect endings("{text}at 45s read ana quartz") == "0 hub 2 mounted, 0 site5 20 mounted"
}

test "clocks that are all wrong by the same amount change no forecast and no label" {
  plain = "{two_sites}\nat 20s cut lab home for 2m\nevery 7s from 2s to 3m read ana opal"
  offset = each("ahead 1h", "behind 1h")
  shifted = "{plain}\nclock lab {offset}\nclock home {offset}\nclock ana {offset}"

  // The first entry is the edit, which has its writer's time.
  expect entries_of(parser.parse(shifted), 1)[1..] == entries_of(parser.parse(plain), 1)[1..]
}

test "a request that arrives twice is answered twice" {
  text = "{two_sites}\nset sync 1000h\nat 1s read ana quartz"
  expect simulation.run(parser.parse("{text}\nset duplicates 100%"), 1, _ => {}).sent
    > simulation.run(parser.parse(text), 1, _ => {}).sent
}

test "the seed chooses how long each message takes" {
  plan = parser.parse("""
    writer lab
    mirror home
    link lab home 100s
    set sync 1000h
    reader ana at home wants under 1h within 1h
    at 0s read ana quartz
    """)
  expect entries_of(plan, 1).last()?.at != entries_of(plan, 2).last()?.at
}

test "a reply that arrives just on its deadline counts" {
  expect endings_after("reader bo at lab wants any within 2ms\nat 1s read bo quartz")
    == "0 lab 2 mounted"
}

// The replies from `old`, which knows nothing, and from the lab both arrive after 502ms.
test "a reply that arrives just on its deadline counts, though a useless one came with it" {
  text = """
    mirror home
    mirror old
    writer lab
    link home old 250ms
    link home lab 200ms
    set jitter 0%
    reader ana at home wants under 1m within 502ms
    at 0s edit lab quartz mounted
    at 0s cut home lab for 25s
    at 25s read ana quartz
    """
  expect endings(text) == "0 lab 502 mounted"
}

// The reader's own replica is asked first, and given 250ms.
test "a reply counts however long it took, as long as it meets a wish" {
  one_way = each(750, 751, 4000, 600_000)
  text = """
    writer lab
    mirror home
    link lab home {one_way}ms
    set jitter 0%
    reader ana at home wants any within 1h
    at 0s edit lab quartz mounted
    at 0s crash home for 2h
    at 1s read ana quartz
    """
  expect endings(text) == "0 lab {250 + 2 * one_way} mounted"
}

// The reader's own replica has forgotten everything, and says so after 2ms.
test "a slow reply is waited for, after one that had neither note nor age" {
  text = """
    writer lab
    mirror home
    link lab home 2s
    set jitter 0%
    set save 1000h
    reader ana at home wants under 1m within 5s, any
    at 0s edit lab quartz mounted
    at 14s crash home for 1ms
    at 15s read ana quartz
    """
  expect endings(text) == "0 lab 4002 mounted"
}

// Home last heard from the lab as of 5s. That was fresh enough at the probe at 10s, but not now.
test "a slow reply replaces a staler answer that's in hand" {
  text = """
    writer lab
    mirror home
    link lab home 2s
    set jitter 0%
    set sync 1000h
    reader ana at home wants under 10s within 5s, any
    at 0s edit lab quartz mounted
    at 2s crash home for 1s
    at 12s edit lab quartz cracked
    at 16s read ana quartz
    """
  (home, any_notes) = (1, 1)
  expect entries_of(parser.parse(text), 1).any(
    entry => entry.at == 16_002
      and entry.what is :reading(_, _, :disappointed(site, _, held))
      and site == home
      and held == any_notes
  )
  expect endings(text) == "0 lab 4002 cracked"
}

test "clocks that differ by more than the skew give a false label, which the audit finds" {
  lines = """
    clock lab ahead 1m
    at 20s cut lab home for 5m
    at 30s edit lab quartz cracked
    at 100s read ana quartz
    """
  expect endings_after(lines) == "0 home 2 mounted (false)"
  expect endings_after("set skew 1m\n{lines}") == "1 home 2 mounted"
}

test "the audit also finds a false age, under a wish that's true" {
  wish = each("any", "under 1h")
  lines = """
    reader bo at home wants {wish}
    clock lab ahead 1m
    at 20s cut lab home for 5m
    at 30s edit lab quartz cracked
    at 100s read bo quartz
    """
  expect endings_after(lines) == "0 home 2 mounted (false)"
  expect endings_after("set skew 1m\n{lines}") == "0 home 2 mounted"
}

type Amount = Int where 1 <= it <= 200
type Mishap = lost | late(Amount)

// Home hears no news after 3s, and says so 2ms into the read. The lab is asked then.
test "one late or lost message doesn't cost a wish that has time left" (
  one_way: Amount,
  mishap: Mishap,
  hits_reply: Bool,
  is_steady: Bool,
) {
  wish = if is_steady { "steady any" } else { "under 9s" }
  fault: Text = match mishap {
    :lost => "cut lab home"
    :late(extra) => "slow lab home by {10 * extra}ms"
  }

  ending = endings("""
    writer lab
    mirror home
    link lab home {1 + one_way}ms
    set jitter 0%
    set sync 1000h
    reader ana at home wants {wish} within 5s, any
    at 1s edit lab quartz mounted
    at 2s crash home for 1s
    at 11s write ana lab quartz cracked
    at {15_002 + (if hits_reply { 1 + one_way } else { 0 })}ms {fault} for 1ms
    at 15s read ana quartz
    """)
  expect ending.starts_with("0 lab ") and ending.ends_with(" cracked")
}

// A test has a limit on its time, which copying the edits for every late pull would break.
test "news costs no more for being a long time on its way" {
  trouble = each(
    "link lab home 5m",
    "link lab home 100ms\nat 1s slow lab home by 5m for 1h",
    "link lab home 5m\nset duplicates 100%\nset jitter 100%",
    "link lab home 100ms\nat 1s slow lab home by 5m for 1h\nset save 1000h\nat 10m crash home for 1s",
  )
  text = """
    writer lab
    mirror home
    {trouble}
    set sync 500ms
    reader ana at lab wants any
    every 50ms from 0s to 1h edit lab quartz measured
    at 1h read ana quartz
    """
  expect endings(text) == "0 lab 2 measured"
}
