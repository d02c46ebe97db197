// These tests run the real main on a simulated machine.
import server/scenarios { CommandResult, run_command }

// This has one of each kind of line that the timeline can show.
const eventful = """
  writer lab
  mirror home
  link lab home 100ms
  set jitter 0%
  set sync 1ms
  set save 1ms
  set probe 1h
  reader ana at home wants under 1s within 500ms, any within 600ms
  at 0s edit lab quartz mounted
  at 0s read ana opal
  at 1s read ana quartz
  at 1s cut lab home for 2s
  at 1.5s edit lab quartz cracked
  at 2.5s read ana quartz
  at 2.6s crash lab for 100ms
  at 2.6s edit lab quartz lost
  at 3s slow lab home by 1s for 1s
  at 3s lose 100% for 1s
  at 3s crash home for 1m
  at 3s read ana quartz
  """

fn with_tool(scene: fn()) {
  scenarios.run(main, autostart: false, files: [("eventful", eventful)], scene)
}

const eventful_output: [u8] = embed "../test/eventful.out"

test "the timeline shows each choice, fault and promise" with scenarios {
  with_tool(() => {
    expect run_command("eventful") == CommandResult { stdout: eventful_output.utf8_lossy() }
  })
}

test "--quiet prints just the totals" with scenarios {
  with_tool(() => {
    totals_only = run_command("--quiet eventful").stdout
    expect totals_only.starts_with("reader") and eventful_output.ends_with("\n\n{totals_only}")
  })
}

test "a false label is pointed out, and makes the exit code 1" with scenarios {
  with_tool(() => {
    result = run_command("-", input: "{eventful}\nclock lab ahead 1s")
    expect result.exit_code == 1 and result.stdout.count("[audit: FALSE LABEL]") == 1
    expect result.stdout.ends_with("audit: 1 of 2 labels false\n")
  })
}

test "a false age is pointed out too, though the wish was for any notes" with scenarios {
  with_tool(() => {
    result = run_command("-", input: """
      writer lab
      mirror home
      link lab home 100ms
      set jitter 0%
      set sync 100ms
      clock lab ahead 1s
      reader ana at home wants any
      at 1s cut lab home for 1m
      at 1.5s edit lab quartz cracked
      at 5s read ana quartz
      """)
    expect result.exit_code == 1
    expect result.stdout.contains("[audit: lacks an edit made 3.502s ago] [audit: FALSE LABEL]")
    expect result.stdout.ends_with("audit: 1 of 1 labels false\n")
  })
}

test "a read that fails shows the age that fell short, and none of the notes" with scenarios {
  with_tool(() => {
    result = run_command("-", input: """
      writer lab
      set skew 1s
      reader ana at lab wants under 1s within 50ms
      at 0s edit lab quartz mounted
      at 61m read ana quartz
      """)
    expect result.exit_code == 0 and result.stdout.count("mounted") == 1
    expect result.stdout.contains(
      "\n61:00.050  ana #1     FAILED after 50ms: the freshest reply met no wish (age 1.049s)\n"
    )
  })
}

test "the totals show the slowest read, which needn't be the last" with scenarios {
  with_tool(() => {
    result = run_command("--quiet -", input: """
      writer lab
      reader ana at lab wants any
      at 1s crash lab for 50ms
      at 1s read ana quartz
      at 2s read ana quartz
      """)
    expect result.stdout.lines()[1] == "ana     1. any notes within 10s      2    102ms"
  })
}

test "the built-in scenario runs the same way for the same seed" with scenarios {
  with_tool(() => {
    first = run_command("--seed 7")
    expect first.exit_code == 0 and first.stdout.contains("MET wish 1")
    expect run_command("--seed 7") == first and run_command("--seed 8") != first
  })
}

fn crash_lines(options: Str) -> Text {
  run_command(options).stdout.lines().filter(line => line.contains("crashes for")).join("\n")
}

test "losses and crashes can be added from the command line" with scenarios {
  with_tool(() => {
    // The script has two crashes of its own.
    expect run_command("--crashes 5").stdout.count("crashes for") == 7

    expect crash_lines("--crashes 5 --seed 7") != crash_lines("--crashes 5 --seed 8")

    cut_off = run_command("--loss 100")
    expect cut_off.exit_code == 0 and not cut_off.stdout.contains("MET wish 1")
    expect run_command("--loss 101").exit_code == 2
  })
}

test "a note can't send control characters to the terminal" with scenarios {
  with_tool(() => {
    expect run_command("-", input: "writer lab\nat 0s edit lab quartz \u{1b}[2J").stdout
      .starts_with("00:00.000  lab        saves quartz: \"\u{fffd}[2J\"\n")
  })
}

fn refusal(message: Str) -> CommandResult {
  CommandResult { exit_code: 2, stderr: "fresh: {message}\n" }
}

test "a scenario that can't be used is refused before anything runs" with scenarios {
  with_tool(() => {
    expect run_command("absent") == refusal("\"absent\": no such file or folder")
    expect run_command("-", input: "") == refusal("a scenario needs at least one writer")
    expect run_command("-", input: [0xff]) == refusal("the scenario isn't UTF-8")
    expect run_command("-", input: "writer lab\nat 0s edit lab a b\nat 1s crash moon for 1s")
      == refusal("line 3: no site above this line is called moon")
  })
}

fn expect_timeline(scenario: Str, printed: Str) {
  with_tool(() => {
    expect run_command("-", input: scenario) == CommandResult { stdout: "{printed}\n" }
  })
}

test "a replica that has forgotten everything sends the reader to another" with scenarios {
  scenario = """
    writer lab
    mirror home
    link lab home 100ms
    set jitter 0%
    reader ana at home wants any
    at 1s edit lab quartz do not thaw
    at 15s read ana quartz
    at 16s crash home for 1s
    at 17s read ana quartz
    """
  expect_timeline(scenario, """
    00:01.000  lab        saves quartz: "do not thaw"
    00:15.000  ana #1     reads quartz
    00:15.000  ana #1       asks home, expecting wish 1 (age 415ms, delay 2ms)
    00:15.002  ana #1     MET wish 1, any notes within 10s, from home (age 415ms, delay 2ms): "do not thaw"
    00:16.000  home       crashes for 1s
    00:17.000  home       restarts from its last save
    00:17.000  ana #2     reads quartz
    00:17.000  ana #2       asks home, expecting wish 1 (age 415ms, delay 2ms)
    00:17.002  ana #2       is disappointed by home: no wish (age unknown, delay 2ms)
    00:17.002  ana #2       asks lab, expecting wish 1 (age 100ms, delay 200ms)
    00:17.202  ana #2     MET wish 1, any notes within 10s, from lab (age 100ms, delay 202ms): "do not thaw"

    reader  promise met              reads  slowest
    ana     1. any notes within 10s      2    202ms
    ana     none: the read failed        0        -

    network: 0 of 29 messages lost
    audit: 0 of 2 labels false
    """)
}

test "no note is an answer only if its age is known" with scenarios {
  scenario = """
    writer lab
    mirror home
    reader ana at home wants any within 500ms
    reader bo at lab wants any within 500ms
    at 1s edit lab quartz do not thaw
    at 2s read ana quartz
    at 3s read bo mica
    """
  expect_timeline(scenario, """
    00:01.000  lab        saves quartz: "do not thaw"
    00:02.000  ana #1     reads quartz
    00:02.000  ana #1       asks home, expecting wish 1 (age unknown, delay 2ms)
    00:02.002  ana #1       is disappointed by home: no wish (age unknown, delay 2ms)
    00:02.500  ana #1     FAILED after 500ms: the freshest reply met no wish (age unknown)
    00:03.000  bo #1      reads mica
    00:03.000  bo #1        asks lab, expecting wish 1 (age 1ms, delay 2ms)
    00:03.002  bo #1      MET wish 1, any notes within 500ms, from lab (age 1ms, delay 2ms): no note

    reader  promise met                reads  slowest
    ana     1. any notes within 500ms      0        -
    ana     none: the read failed          1    500ms
    bo      1. any notes within 500ms      1      2ms
    bo      none: the read failed          0        -

    network: 0 of 8 messages lost
    audit: 0 of 1 labels false
    """)
}

test "a note of unknown age replaces a reply that had neither" with scenarios {
  scenario = """
    writer lab
    writer osaka
    mirror home
    link lab home 100ms
    set jitter 0%
    set sync 24h
    reader ana at home wants under 1m within 500ms, any
    at 1s edit lab quartz do not thaw
    at 2s read ana quartz
    """
  expect_timeline(scenario, """
    00:01.000  lab        saves quartz: "do not thaw"
    00:02.000  ana #1     reads quartz
    00:02.000  ana #1       asks home, expecting wish 2 (age unknown, delay 2ms)
    00:02.002  ana #1       is disappointed by home: no wish (age unknown, delay 2ms)
    00:02.002  ana #1       asks lab, expecting wish 2 (age unknown, delay 200ms)
    00:02.202  ana #1     MET wish 2, any notes within 10s, from lab (age unknown, delay 202ms): "do not thaw"

    reader  promise met                         reads  slowest
    ana     1. notes under 1m old within 500ms      0        -
    ana     2. any notes within 10s                 1    202ms
    ana     none: the read failed                   0        -

    network: 0 of 8 messages lost
    audit: 0 of 1 labels false
    """)
}

test "an age below zero is unknown, and doesn't count as fresh" with scenarios {
  scenario = """
    writer lab
    mirror home
    link lab home 100ms
    set jitter 0%
    clock lab ahead 1h
    reader ana at home wants under 1m within 500ms, any
    at 1s edit lab quartz safe to open
    at 20s cut lab home for 20m
    at 30s edit lab quartz do not open
    at 10m read ana quartz
    """
  expect_timeline(scenario, """
    00:01.000  lab        saves quartz: "safe to open"
    00:20.000  network    cuts the link between lab and home for 20m
    00:30.000  lab        saves quartz: "do not open"
    10:00.000  ana #1     reads quartz
    10:00.000  ana #1       asks home, expecting wish 2 (age unknown, delay 2ms)
    10:00.002  ana #1     MET wish 2, any notes within 10s, from home (age unknown, delay 2ms): "safe to open" [audit: lacks an edit made 9m30.002s ago]

    reader  promise met                         reads  slowest
    ana     1. notes under 1m old within 500ms      0        -
    ana     2. any notes within 10s                 1      2ms
    ana     none: the read failed                   0        -

    network: 291 of 435 messages lost
    audit: 0 of 1 labels false
    """)
}

test "an age of exactly zero is known, and one that was below zero stays unknown" with scenarios {
  scenario = """
    writer lab
    set skew 2s
    clock lab ahead 2s
    reader ana at lab wants under 1m within 500ms, any
    reader bo at lab wants under 1m within 500ms, any
    reader cy at lab wants under 1m within 500ms
    clock ana behind 1ms
    clock bo behind 2ms
    clock cy behind 2ms
    at 1s edit lab quartz mounted
    at 2s read ana quartz
    at 3s read bo quartz
    at 4s read cy quartz
    """
  expect_timeline(scenario, """
    00:01.000  lab        saves quartz: "mounted"
    00:02.000  ana #1     reads quartz
    00:02.000  ana #1       asks lab, expecting wish 1 (age 0ms, delay 2ms)
    00:02.002  ana #1     MET wish 1, notes under 1m old within 500ms, from lab (age 0ms, delay 2ms): "mounted"
    00:03.000  bo #1      reads quartz
    00:03.000  bo #1        asks lab, expecting wish 2 (age unknown, delay 2ms)
    00:03.002  bo #1      MET wish 2, any notes within 10s, from lab (age unknown, delay 2ms): "mounted"
    00:04.000  cy #1      reads quartz
    00:04.000  cy #1        asks lab, expecting no wish (age unknown, delay 2ms)
    00:04.002  cy #1        is disappointed by lab: no wish (age unknown, delay 2ms)
    00:04.500  cy #1      FAILED after 500ms: the freshest reply met no wish (age unknown)

    reader  promise met                         reads  slowest
    ana     1. notes under 1m old within 500ms      1      2ms
    ana     2. any notes within 10s                 0        -
    ana     none: the read failed                   0        -
    bo      1. notes under 1m old within 500ms      0        -
    bo      2. any notes within 10s                 1      2ms
    bo      none: the read failed                   0        -
    cy      1. notes under 1m old within 500ms      0        -
    cy      none: the read failed                   1    500ms

    network: 0 of 12 messages lost
    audit: 0 of 2 labels false
    """)
}

test "a reader asks her own replica at once, if her short wish leaves no margin" with scenarios {
  scenario = """
    writer lab
    writer home
    link lab home 200ms
    set jitter 0%
    set sync 24h
    reader ana at home wants under 1m within 5s, any within 10ms
    at 1s edit home quartz mounted
    at 2s crash lab for 1s
    at 11s cut lab home for 1m
    at 12s read ana quartz
    """
  expect_timeline(scenario, """
    00:01.000  home       saves quartz: "mounted"
    00:02.000  lab        crashes for 1s
    00:03.000  lab        restarts from its last save
    00:11.000  network    cuts the link between lab and home for 1m
    00:12.000  ana #1     reads quartz
    00:12.000  ana #1       asks lab, expecting wish 1 (age 7.2s, delay 400ms)
    00:12.000  ana #1       asks home, expecting wish 2 (age unknown, delay 2ms)
    00:12.010  ana #1     MET wish 2, any notes within 10ms, from home (age unknown, delay 10ms): "mounted"

    reader  promise met                      reads  slowest
    ana     1. notes under 1m old within 5s      0        -
    ana     2. any notes within 10ms             1     10ms
    ana     none: the read failed                0        -

    network: 1 of 13 messages lost
    audit: 0 of 1 labels false
    """)
}

test "a reader asks a farther stand-in at once, if her short wish leaves no margin" with scenarios {
  scenario = """
    writer lab
    mirror home
    mirror cloud
    link lab home 200ms
    link home cloud 46ms
    set jitter 0%
    set sync 10m
    reader ana at home wants under 1m within 5s, any within 100ms
    at 0s edit lab quartz mounted
    at 25m crash home for 1h
    at 30m1s cut lab home for 1m
    at 30m2s read ana quartz
    """
  expect_timeline(scenario, """
    00:00.000  lab        saves quartz: "mounted"
    25:00.000  home       crashes for 1h
    30:01.000  network    cuts the link between lab and home for 1m
    30:02.000  ana #1     reads quartz
    30:02.000  ana #1       asks lab, expecting wish 1 (age 200ms, delay 400ms)
    30:02.000  ana #1       asks cloud, expecting wish 2 (age 21m1.344s, delay 92ms)
    30:02.100  ana #1     MET wish 2, any notes within 100ms, from cloud (age 21m3.352s, delay 100ms): "mounted"

    reader  promise met                      reads  slowest
    ana     1. notes under 1m old within 5s      0        -
    ana     2. any notes within 100ms            1    100ms
    ana     none: the read failed                0        -

    network: 1 of 1,077 messages lost
    audit: 0 of 1 labels false
    """)
}

test "a reader's write beats her last one, though that was saved by a clock that's ahead"
    with scenarios {
  scenario = """
    writer lab
    writer home
    link lab home 100ms
    set jitter 0%
    set sync 24h
    set save 24h
    set skew 5s
    clock lab ahead 5s
    reader ana at home wants any
    at 1s write ana lab quartz thaw it
    at 2s write ana home quartz do not thaw
    at 3s crash home for 1s
    at 11s read ana quartz
    """
  expect_timeline(scenario, """
    00:01.000  lab        saves quartz for ana: "thaw it"
    00:02.000  home       saves quartz for ana: "do not thaw"
    00:03.000  home       crashes for 1s
    00:04.000  home       restarts from its last save
    00:11.000  ana #1     reads quartz
    00:11.000  ana #1       asks home, expecting wish 1 (age 5.902s, delay 2ms)
    00:11.002  ana #1     MET wish 1, any notes within 10s, from home (age 6.902s, delay 2ms): "do not thaw"

    reader  promise met              reads  slowest
    ana     1. any notes within 10s      1      2ms
    ana     none: the read failed        0        -

    network: 0 of 12 messages lost
    audit: 0 of 1 labels false
    """)
}

test "a steady reader gets her own edit, and a reader with no steady wish is never behind"
    with scenarios {
  scenario = """
    writer lab
    mirror home
    link lab home 100ms
    set jitter 0%
    set sync 24h
    set save 24h
    reader ana at home wants steady under 1m within 500ms, any
    reader bo at home wants under 1m within 500ms, any
    at 1s edit lab quartz mounted
    at 2s crash home for 1s
    at 11s write bo lab quartz annealed
    at 12s write ana lab quartz do not thaw
    at 13s read ana quartz
    at 14s read bo quartz
    at 15s read ana topaz
    """
  expect_timeline(scenario, """
    00:01.000  lab        saves quartz: "mounted"
    00:02.000  home       crashes for 1s
    00:03.000  home       restarts from its last save
    00:11.000  lab        saves quartz for bo: "annealed"
    00:12.000  lab        saves quartz for ana: "do not thaw"
    00:13.000  ana #1     reads quartz
    00:13.000  ana #1       asks home, expecting wish 1 (age 6.902s, delay 2ms)
    00:13.002  ana #1       is disappointed by home: wish 2 (age 9.902s, delay 2ms, behind)
    00:13.002  ana #1       asks lab, expecting wish 1 (age 100ms, delay 200ms)
    00:13.202  ana #1     MET wish 1, steady notes under 1m old within 500ms, from lab (age 100ms, delay 202ms): "do not thaw"
    00:14.000  bo #1      reads quartz
    00:14.000  bo #1        asks home, expecting wish 1 (age 6.902s, delay 2ms)
    00:14.002  bo #1      MET wish 1, notes under 1m old within 500ms, from home (age 10.902s, delay 2ms): "mounted" [audit: lacks an edit made 3.002s ago]
    00:15.000  ana #2     reads topaz
    00:15.000  ana #2       asks home, expecting wish 1 (age 9.902s, delay 2ms)
    00:15.002  ana #2     MET wish 1, steady notes under 1m old within 500ms, from home (age 11.902s, delay 2ms): no note

    reader  promise met                                reads  slowest
    ana     1. steady notes under 1m old within 500ms      2    202ms
    ana     2. any notes within 10s                        0        -
    ana     none: the read failed                          0        -
    bo      1. notes under 1m old within 500ms             1      2ms
    bo      2. any notes within 10s                        0        -
    bo      none: the read failed                          0        -

    network: 0 of 26 messages lost
    audit: 0 of 3 labels false
    """)
}

test "a reply that's behind meets a lower wish or none, and a refused write leaves no mark"
    with scenarios {
  scenario = """
    writer lab
    mirror home
    link lab home 100ms
    set jitter 0%
    set sync 24h
    set save 24h
    reader ana at home wants steady any within 500ms, any
    reader bo at home wants steady any within 500ms
    at 1s edit lab quartz mounted
    at 2s crash home for 1s
    at 11s write ana lab quartz cracked
    at 11s write bo lab topaz do not thaw
    at 12s crash lab for 1m
    at 13s write ana lab beryl mounted
    at 14s read ana quartz
    at 15s read bo topaz
    at 16s read ana beryl
    """
  expect_timeline(scenario, """
    00:01.000  lab        saves quartz: "mounted"
    00:02.000  home       crashes for 1s
    00:03.000  home       restarts from its last save
    00:11.000  lab        saves quartz for ana: "cracked"
    00:11.000  lab        saves topaz for bo: "do not thaw"
    00:12.000  lab        crashes for 1m
    00:13.000  lab        is down, so an edit to beryl is REFUSED
    00:14.000  ana #1     reads quartz
    00:14.000  ana #1       asks home, expecting wish 1 (age 6.902s, delay 2ms)
    00:14.002  ana #1       is disappointed by home: wish 2 (age 10.902s, delay 2ms, behind)
    00:14.002  ana #1       asks lab, expecting wish 1 (age 100ms, delay 200ms)
    00:14.360  ana #1       has no reply from lab in time
    00:14.360  ana #1     MET wish 2, any notes within 10s, from home (age 11.26s, delay 360ms, behind): "mounted" [audit: lacks an edit made 3.36s ago]
    00:15.000  bo #1      reads topaz
    00:15.000  bo #1        asks home, expecting wish 1 (age 6.902s, delay 2ms)
    00:15.002  bo #1        is disappointed by home: no wish (age 11.902s, delay 2ms, behind)
    00:15.002  bo #1        asks lab, expecting wish 1 (age 100ms, delay 200ms)
    00:15.360  bo #1        has no reply from lab in time
    00:15.360  bo #1        asks lab, expecting no wish (age 100ms, delay 200ms)
    00:15.500  bo #1      FAILED after 500ms: the freshest reply met no wish (age 12.4s, behind)
    00:16.000  ana #2     reads beryl
    00:16.000  ana #2       asks home, expecting wish 1 (age 10.902s, delay 2ms)
    00:16.002  ana #2     MET wish 1, any steady notes within 500ms, from home (age 12.902s, delay 2ms): no note

    reader  promise met                       reads  slowest
    ana     1. any steady notes within 500ms      1      2ms
    ana     2. any notes within 10s               1    360ms
    ana     none: the read failed                 0        -
    bo      1. any steady notes within 500ms      0        -
    bo      none: the read failed                 1    500ms

    network: 0 of 27 messages lost
    audit: 0 of 2 labels false
    """)
}

test "a note that's older than one she was handed is behind, and doesn't lower her mark"
    with scenarios {
  scenario = """
    writer lab
    mirror home
    link lab home 100ms
    set jitter 0%
    set sync 24h
    set save 24h
    reader ana at lab wants steady under 1m within 500ms, under 1m
    at 1s edit lab quartz mounted
    at 2s crash home for 1s
    at 11s edit lab quartz do not thaw
    at 12s read ana quartz
    at 13s crash lab for 1m
    at 14s read ana quartz
    at 15s read ana quartz
    """
  expect_timeline(scenario, """
    00:01.000  lab        saves quartz: "mounted"
    00:02.000  home       crashes for 1s
    00:03.000  home       restarts from its last save
    00:11.000  lab        saves quartz: "do not thaw"
    00:12.000  ana #1     reads quartz
    00:12.000  ana #1       asks lab, expecting wish 1 (age 1ms, delay 2ms)
    00:12.002  ana #1     MET wish 1, steady notes under 1m old within 500ms, from lab (age 1ms, delay 2ms): "do not thaw"
    00:13.000  lab        crashes for 1m
    00:14.000  ana #2     reads quartz
    00:14.000  ana #2       asks lab, expecting wish 1 (age 1ms, delay 2ms)
    00:14.012  ana #2       has no reply from lab in time
    00:14.012  ana #2       asks home, expecting wish 1 (age 7.1s, delay 200ms)
    00:14.212  ana #2       is disappointed by home: wish 2 (age 11.112s, delay 212ms, behind)
    00:14.212  ana #2       asks lab, expecting wish 1 (age 1ms, delay 2ms)
    00:14.224  ana #2       has no reply from lab in time
    00:14.224  ana #2     MET wish 2, notes under 1m old within 10s, from home (age 11.124s, delay 224ms, behind): "mounted" [audit: lacks an edit made 3.224s ago]
    00:15.000  ana #3     reads quartz
    00:15.000  ana #3       asks home, expecting wish 1 (age 11.112s, delay 200ms)
    00:15.200  ana #3       is disappointed by home: wish 2 (age 12.1s, delay 200ms, behind)
    00:15.200  ana #3     MET wish 2, notes under 1m old within 10s, from home (age 12.1s, delay 200ms, behind): "mounted" [audit: lacks an edit made 4.2s ago]

    reader  promise met                                reads  slowest
    ana     1. steady notes under 1m old within 500ms      1      2ms
    ana     2. notes under 1m old within 10s               2    224ms
    ana     none: the read failed                          0        -

    network: 0 of 18 messages lost
    audit: 0 of 3 labels false
    """)
}

test "a steady reply of unknown age outranks a fresher one that's behind" with scenarios {
  scenario = """
    writer lab
    writer home
    link lab home 100ms
    set jitter 0%
    set sync 24h
    set save 24h
    reader ana at home wants steady under 1m within 1s, steady any within 1s, under 1m
    at 1s edit lab quartz mounted
    at 2s crash home for 1s
    at 11s write ana lab quartz cracked
    at 12s read ana quartz
    """
  expect_timeline(scenario, """
    00:01.000  lab        saves quartz: "mounted"
    00:02.000  home       crashes for 1s
    00:03.000  home       restarts from its last save
    00:11.000  lab        saves quartz for ana: "cracked"
    00:12.000  ana #1     reads quartz
    00:12.000  ana #1       asks home, expecting wish 1 (age 6.902s, delay 2ms)
    00:12.002  ana #1       is disappointed by home: wish 3 (age 8.902s, delay 2ms, behind)
    00:12.002  ana #1       asks lab, expecting wish 2 (age unknown, delay 200ms)
    00:12.202  ana #1     MET wish 2, any steady notes within 1s, from lab (age unknown, delay 202ms): "cracked"

    reader  promise met                             reads  slowest
    ana     1. steady notes under 1m old within 1s      0        -
    ana     2. any steady notes within 1s               1    202ms
    ana     3. notes under 1m old within 10s            0        -
    ana     none: the read failed                       0        -

    network: 0 of 14 messages lost
    audit: 0 of 1 labels false
    """)
}

test "a read goes by the mark as it was when the read began" with scenarios {
  scenario = """
    writer lab
    mirror home
    link lab home 100ms
    set jitter 0%
    set sync 24h
    set save 24h
    reader ana at home wants steady any within 500ms, any
    at 2s crash home for 1s
    at 11s write ana lab quartz mounted
    at 12s read ana quartz
    at 12.15s write ana lab quartz cracked
    """
  expect_timeline(scenario, """
    00:02.000  home       crashes for 1s
    00:03.000  home       restarts from its last save
    00:11.000  lab        saves quartz for ana: "mounted"
    00:12.000  ana #1     reads quartz
    00:12.000  ana #1       asks home, expecting wish 1 (age 6.902s, delay 2ms)
    00:12.002  ana #1       is disappointed by home: wish 2 (age 8.902s, delay 2ms, behind)
    00:12.002  ana #1       asks lab, expecting wish 1 (age 100ms, delay 200ms)
    00:12.150  lab        saves quartz for ana: "cracked"
    00:12.202  ana #1     MET wish 1, any steady notes within 500ms, from lab (age 100ms, delay 202ms): "mounted" [audit: lacks an edit made 52ms ago]

    reader  promise met                       reads  slowest
    ana     1. any steady notes within 500ms      1    202ms
    ana     2. any notes within 10s               0        -
    ana     none: the read failed                 0        -

    network: 0 of 14 messages lost
    audit: 0 of 1 labels false
    """)
}

test "a reader can't write at a mirror" with scenarios {
  with_tool(() => {
    result = run_command("-", input: """
      writer lab
      mirror home
      link lab home 100ms
      reader ana at home wants steady any
      at 1s write ana home quartz mounted
      """)
    expect result == refusal("line 5: home is a mirror, which takes no edits")
  })
}

test "after a reply that's behind, the mark's site is asked before a quicker mirror"
    with scenarios {
  scenario = """
    writer lab
    mirror home
    mirror cloud
    link lab home 200ms
    link home cloud 100ms
    link lab cloud 50ms
    set jitter 0%
    set sync 24h
    set save 24h
    reader ana at home wants steady under 1m within 500ms, any
    at 1s edit lab quartz mounted
    at 2s crash home for 1s
    at 4s crash cloud for 1s
    at 11s write ana lab quartz cracked
    at 12s read ana quartz
    """
  expect_timeline(scenario, """
    00:01.000  lab        saves quartz: "mounted"
    00:02.000  home       crashes for 1s
    00:03.000  home       restarts from its last save
    00:04.000  cloud      crashes for 1s
    00:05.000  cloud      restarts from its last save
    00:11.000  lab        saves quartz for ana: "cracked"
    00:12.000  ana #1     reads quartz
    00:12.000  ana #1       asks home, expecting wish 1 (age 6.802s, delay 2ms)
    00:12.002  ana #1       is disappointed by home: wish 2 (age 8.802s, delay 2ms, behind)
    00:12.002  ana #1       asks lab, expecting wish 1 (age 200ms, delay 400ms)
    00:12.402  ana #1     MET wish 1, steady notes under 1m old within 500ms, from lab (age 200ms, delay 402ms): "cracked"

    reader  promise met                                reads  slowest
    ana     1. steady notes under 1m old within 500ms      1    402ms
    ana     2. any notes within 10s                        0        -
    ana     none: the read failed                          0        -

    network: 0 of 24 messages lost
    audit: 0 of 1 labels false
    """)
}

test "the hint for a bad wish shows that it may be steady" with scenarios {
  with_tool(() => {
    expect run_command("-", input: "writer lab\nreader ana at lab wants stedy any\n")
      == refusal("line 2: expected a wish: [steady] any|under TIME [within TIME]")
  })
}

test "a writer that retires while it's down stops aging the notes, as replies then show"
    with scenarios {
  scenario = """
    writer lab
    writer osaka
    link lab osaka 100ms
    set jitter 0%
    set sync 24h
    reader ana at lab wants under 10s within 500ms, any
    at 1s edit osaka quartz mounted
    at 2s crash lab for 1s
    at 5s crash osaka for 1h
    at 31s read ana quartz
    at 32s retire osaka
    at 33s read ana quartz
    at 41s read ana quartz
    """
  expect_timeline(scenario, """
    00:01.000  osaka      saves quartz: "mounted"
    00:02.000  lab        crashes for 1s
    00:03.000  lab        restarts from its last save
    00:05.000  osaka      crashes for 1h
    00:31.000  ana #1     reads quartz
    00:31.000  ana #1       asks lab, expecting wish 2 (age 26.902s, delay 2ms)
    00:31.002  ana #1     MET wish 2, any notes within 10s, from lab (age 27.902s, delay 2ms): "mounted"
    00:32.000  osaka      retires as a writer
    00:33.000  ana #2     reads quartz
    00:33.000  ana #2       asks lab, expecting wish 2 (age 27.902s, delay 2ms)
    00:33.002  ana #2     MET wish 1, notes under 10s old within 500ms, from lab (age 1ms, delay 2ms): "mounted"
    00:41.000  ana #3     reads quartz
    00:41.000  ana #3       asks lab, expecting wish 1 (age 1ms, delay 2ms)
    00:41.002  ana #3     MET wish 1, notes under 10s old within 500ms, from lab (age 1ms, delay 2ms): "mounted"

    reader  promise met                          reads  slowest
    ana     1. notes under 10s old within 500ms      2      2ms
    ana     2. any notes within 10s                  1      2ms
    ana     none: the read failed                    0        -

    network: 0 of 24 messages lost
    audit: 0 of 3 labels false
    """)
}

test "a replica that's cut off knows of a retirement, and goes by the writers that remain"
    with scenarios {
  scenario = """
    writer lab
    writer osaka
    mirror home
    link lab home 100ms
    set jitter 0%
    set sync 24h
    reader ana at home wants under 20s within 50ms, any within 50ms
    at 1s edit lab quartz mounted
    at 2s crash home for 1s
    at 11s cut lab home for 1m
    at 12s read ana quartz
    at 13s retire osaka
    at 14s read ana quartz
    at 15s read ana opal
    at 31s read ana quartz
    """
  expect_timeline(scenario, """
    00:01.000  lab        saves quartz: "mounted"
    00:02.000  home       crashes for 1s
    00:03.000  home       restarts from its last save
    00:11.000  network    cuts the link between lab and home for 1m
    00:12.000  ana #1     reads quartz
    00:12.000  ana #1       asks home, expecting wish 2 (age unknown, delay 2ms)
    00:12.002  ana #1     MET wish 2, any notes within 50ms, from home (age unknown, delay 2ms): "mounted"
    00:13.000  osaka      retires as a writer
    00:14.000  ana #2     reads quartz
    00:14.000  ana #2       asks home, expecting wish 2 (age unknown, delay 2ms)
    00:14.002  ana #2     MET wish 1, notes under 20s old within 50ms, from home (age 10.902s, delay 2ms): "mounted"
    00:15.000  ana #3     reads opal
    00:15.000  ana #3       asks home, expecting wish 1 (age 10.902s, delay 2ms)
    00:15.002  ana #3     MET wish 1, notes under 20s old within 50ms, from home (age 11.902s, delay 2ms): no note
    00:31.000  ana #4     reads quartz
    00:31.000  ana #4       asks home, expecting wish 2 (age 26.902s, delay 2ms)
    00:31.002  ana #4     MET wish 2, any notes within 50ms, from home (age 27.902s, delay 2ms): "mounted"

    reader  promise met                         reads  slowest
    ana     1. notes under 20s old within 50ms      2      2ms
    ana     2. any notes within 50ms                2      2ms
    ana     none: the read failed                   0        -

    network: 2 of 24 messages lost
    audit: 0 of 4 labels false
    """)
}

test "a retired site refuses edits and writes, up or down, and retiring it again changes nothing"
    with scenarios {
  scenario = """
    writer lab
    writer osaka
    set jitter 0%
    set sync 24h
    reader ana at osaka wants steady any
    at 1s write ana osaka quartz mounted
    at 1s retire osaka
    at 1s edit osaka quartz thawed
    at 2s crash osaka for 2s
    at 3s write ana osaka quartz cracked
    at 5s edit osaka opal dry
    at 6s retire osaka
    at 7s edit lab opal dry
    at 8s read ana quartz
    """
  expect_timeline(scenario, """
    00:01.000  osaka      saves quartz for ana: "mounted"
    00:01.000  osaka      retires as a writer
    00:01.000  osaka      has retired, so an edit to quartz is REFUSED
    00:02.000  osaka      crashes for 2s
    00:03.000  osaka      has retired, so an edit to quartz is REFUSED
    00:04.000  osaka      restarts from its last save
    00:05.000  osaka      has retired, so an edit to opal is REFUSED
    00:06.000  osaka      retires as a writer
    00:07.000  lab        saves opal: "dry"
    00:08.000  ana #1     reads quartz
    00:08.000  ana #1       asks osaka, expecting wish 1 (age unknown, delay 2ms)
    00:08.002  ana #1     MET wish 1, any steady notes within 10s, from osaka (age unknown, delay 2ms): "mounted"

    reader  promise met                     reads  slowest
    ana     1. any steady notes within 10s      1      2ms
    ana     none: the read failed               0        -

    network: 0 of 4 messages lost
    audit: 0 of 1 labels false
    """)
}

test "a retired site passes news on, and its notes still win" with scenarios {
  scenario = """
    writer lab
    writer osaka
    mirror home
    link lab osaka 100ms
    link osaka home 20ms
    set jitter 0%
    set sync 24h
    reader bo at home wants under 1m within 500ms
    at 1s edit lab quartz mounted
    at 1s edit osaka quartz cracked
    at 1s edit lab opal dry
    at 2s crash home for 1s
    at 4s retire osaka
    at 5s crash osaka for 1s
    at 7s crash home for 1s
    at 12s read bo quartz
    at 13s read bo opal
    """
  expect_timeline(scenario, """
    00:01.000  lab        saves quartz: "mounted"
    00:01.000  osaka      saves quartz: "cracked"
    00:01.000  lab        saves opal: "dry"
    00:02.000  home       crashes for 1s
    00:03.000  home       restarts from its last save
    00:04.000  osaka      retires as a writer
    00:05.000  osaka      crashes for 1s
    00:06.000  osaka      restarts from its last save
    00:07.000  home       crashes for 1s
    00:08.000  home       restarts from its last save
    00:12.000  bo #1      reads quartz
    00:12.000  bo #1        asks home, expecting wish 1 (age 3.902s, delay 2ms)
    00:12.002  bo #1      MET wish 1, notes under 1m old within 500ms, from home (age 5.902s, delay 2ms): "cracked"
    00:13.000  bo #2      reads opal
    00:13.000  bo #2        asks home, expecting wish 1 (age 5.902s, delay 2ms)
    00:13.002  bo #2      MET wish 1, notes under 1m old within 500ms, from home (age 6.902s, delay 2ms): "dry"

    reader  promise met                         reads  slowest
    bo      1. notes under 1m old within 500ms      2      2ms
    bo      none: the read failed                   0        -

    network: 0 of 20 messages lost
    audit: 0 of 2 labels false
    """)
}

test "a replica that's down knows of a retirement, and a crash doesn't undo it" with scenarios {
  scenario = """
    writer lab
    writer osaka
    writer lund
    link lab osaka 100ms
    set jitter 0%
    set sync 24h
    reader ana at lab wants under 1m within 100ms, any within 100ms
    at 1s edit lab quartz mounted
    at 2s crash osaka for 1h
    at 3s crash lab for 2s
    at 4s retire osaka
    at 12s read ana quartz
    at 13s retire lund
    at 14s crash lab for 1s
    at 22s read ana quartz
    """
  expect_timeline(scenario, """
    00:01.000  lab        saves quartz: "mounted"
    00:02.000  osaka      crashes for 1h
    00:03.000  lab        crashes for 2s
    00:04.000  osaka      retires as a writer
    00:05.000  lab        restarts from its last save
    00:12.000  ana #1     reads quartz
    00:12.000  ana #1       asks lab, expecting wish 2 (age unknown, delay 2ms)
    00:12.002  ana #1     MET wish 2, any notes within 100ms, from lab (age unknown, delay 2ms): "mounted"
    00:13.000  lund       retires as a writer
    00:14.000  lab        crashes for 1s
    00:15.000  lab        restarts from its last save
    00:22.000  ana #2     reads quartz
    00:22.000  ana #2       asks lab, expecting wish 1 (age 1ms, delay 2ms)
    00:22.002  ana #2     MET wish 1, notes under 1m old within 100ms, from lab (age 1ms, delay 2ms): "mounted"

    reader  promise met                         reads  slowest
    ana     1. notes under 1m old within 100ms      1      2ms
    ana     2. any notes within 100ms               1      2ms
    ana     none: the read failed                   0        -

    network: 0 of 16 messages lost
    audit: 0 of 2 labels false
    """)
}

test "a script can't retire every writer, or a mirror" with scenarios {
  with_tool(() => {
    everyone = "writer lab\nwriter osaka\nmirror home\nat 1s retire osaka\nat 2h retire lab\n"
    expect run_command("-", input: everyone) == refusal("at least one writer must remain")
    expect run_command("-", input: "writer lab\nmirror home\nat 1s retire home\n")
      == refusal("line 3: home is a mirror, which takes no edits")
  })
}

test "with an answer in hand, a late replica is asked again, and its first reply still counts"
    with scenarios {
  scenario = """
    writer lab
    mirror home
    link lab home 100ms
    set jitter 0%
    set sync 24h
    reader ana at home wants steady any within 5s, any
    at 1s edit lab quartz mounted
    at 2s crash home for 1s
    at 11s write ana lab quartz do not thaw
    at 12s slow lab home by 200ms for 5ms
    at 12s read ana quartz
    """
  expect_timeline(scenario, """
    00:01.000  lab        saves quartz: "mounted"
    00:02.000  home       crashes for 1s
    00:03.000  home       restarts from its last save
    00:11.000  lab        saves quartz for ana: "do not thaw"
    00:12.000  network    slows the link between lab and home by 200ms for 5ms
    00:12.000  ana #1     reads quartz
    00:12.000  ana #1       asks home, expecting wish 1 (age 6.902s, delay 2ms)
    00:12.002  ana #1       is disappointed by home: wish 2 (age 8.902s, delay 2ms, behind)
    00:12.002  ana #1       asks lab, expecting wish 1 (age 100ms, delay 200ms)
    00:12.360  ana #1       has no reply from lab in time
    00:12.360  ana #1       asks lab, expecting wish 1 (age 100ms, delay 200ms)
    00:12.402  ana #1     MET wish 1, any steady notes within 5s, from lab (age 100ms, delay 402ms): "do not thaw"

    reader  promise met                    reads  slowest
    ana     1. any steady notes within 5s      1    402ms
    ana     2. any notes within 10s            0        -
    ana     none: the read failed              0        -

    network: 0 of 15 messages lost
    audit: 0 of 1 labels false
    """)
}

test "with an answer in hand, a read waits through a pause to repeat a lost request"
    with scenarios {
  scenario = """
    writer lab
    mirror home
    link lab home 20ms
    set jitter 0%
    set sync 24h
    reader ana at home wants steady any within 5s, any
    at 1s edit lab quartz mounted
    at 2s crash home for 1s
    at 11s write ana lab quartz do not thaw
    at 12s cut lab home for 5ms
    at 12s read ana quartz
    """
  expect_timeline(scenario, """
    00:01.000  lab        saves quartz: "mounted"
    00:02.000  home       crashes for 1s
    00:03.000  home       restarts from its last save
    00:11.000  lab        saves quartz for ana: "do not thaw"
    00:12.000  network    cuts the link between lab and home for 5ms
    00:12.000  ana #1     reads quartz
    00:12.000  ana #1       asks home, expecting wish 1 (age 6.982s, delay 2ms)
    00:12.002  ana #1       is disappointed by home: wish 2 (age 8.982s, delay 2ms, behind)
    00:12.002  ana #1       asks lab, expecting wish 1 (age 20ms, delay 40ms)
    00:12.080  ana #1       has no reply from lab in time
    00:12.102  ana #1       asks lab, expecting wish 1 (age 20ms, delay 40ms)
    00:12.142  ana #1     MET wish 1, any steady notes within 5s, from lab (age 20ms, delay 142ms): "do not thaw"

    reader  promise met                    reads  slowest
    ana     1. any steady notes within 5s      1    142ms
    ana     2. any notes within 10s            0        -
    ana     none: the read failed              0        -

    network: 1 of 15 messages lost
    audit: 0 of 1 labels false
    """)
}

test "with an answer in hand, a read gives up on a replica that has missed twice" with scenarios {
  scenario = """
    writer lab
    mirror home
    link lab home 20ms
    set jitter 0%
    set sync 24h
    reader ana at home wants steady any within 5s, any
    at 1s edit lab quartz mounted
    at 2s crash home for 1s
    at 11s write ana lab quartz do not thaw
    at 12s crash lab for 1h
    at 12s read ana quartz
    at 13s read ana quartz
    """
  expect_timeline(scenario, """
    00:01.000  lab        saves quartz: "mounted"
    00:02.000  home       crashes for 1s
    00:03.000  home       restarts from its last save
    00:11.000  lab        saves quartz for ana: "do not thaw"
    00:12.000  lab        crashes for 1h
    00:12.000  ana #1     reads quartz
    00:12.000  ana #1       asks home, expecting wish 1 (age 6.982s, delay 2ms)
    00:12.002  ana #1       is disappointed by home: wish 2 (age 8.982s, delay 2ms, behind)
    00:12.002  ana #1       asks lab, expecting wish 1 (age 20ms, delay 40ms)
    00:12.080  ana #1       has no reply from lab in time
    00:12.102  ana #1       asks lab, expecting wish 1 (age 20ms, delay 40ms)
    00:12.180  ana #1       has no reply from lab in time
    00:12.180  ana #1     MET wish 2, any notes within 10s, from home (age 9.16s, delay 180ms, behind): "mounted" [audit: lacks an edit made 1.18s ago]
    00:13.000  ana #2     reads quartz
    00:13.000  ana #2       asks home, expecting wish 1 (age 8.982s, delay 2ms)
    00:13.002  ana #2       is disappointed by home: wish 2 (age 9.982s, delay 2ms, behind)
    00:13.002  ana #2     MET wish 2, any notes within 10s, from home (age 9.982s, delay 2ms, behind): "mounted" [audit: lacks an edit made 2.002s ago]

    reader  promise met                    reads  slowest
    ana     1. any steady notes within 5s      0        -
    ana     2. any notes within 10s            2    180ms
    ana     none: the read failed              0        -

    network: 0 of 16 messages lost
    audit: 0 of 2 labels false
    """)
}

test "the answer in hand is handed over before it lapses, though a replica was asked again"
    with scenarios {
  scenario = """
    writer lab
    mirror home
    link lab home 20ms
    set jitter 0%
    set sync 24h
    reader ana at home wants steady any within 5s, any within 120ms
    at 1s edit lab quartz mounted
    at 2s crash home for 1s
    at 11s write ana lab quartz do not thaw
    at 12s cut lab home for 5ms
    at 12s read ana quartz
    """
  expect_timeline(scenario, """
    00:01.000  lab        saves quartz: "mounted"
    00:02.000  home       crashes for 1s
    00:03.000  home       restarts from its last save
    00:11.000  lab        saves quartz for ana: "do not thaw"
    00:12.000  network    cuts the link between lab and home for 5ms
    00:12.000  ana #1     reads quartz
    00:12.000  ana #1       asks home, expecting wish 1 (age 6.982s, delay 2ms)
    00:12.002  ana #1       is disappointed by home: wish 2 (age 8.982s, delay 2ms, behind)
    00:12.002  ana #1       asks lab, expecting wish 1 (age 20ms, delay 40ms)
    00:12.080  ana #1       has no reply from lab in time
    00:12.102  ana #1       asks lab, expecting wish 1 (age 20ms, delay 40ms)
    00:12.120  ana #1     MET wish 2, any notes within 120ms, from home (age 9.1s, delay 120ms, behind): "mounted" [audit: lacks an edit made 1.12s ago]

    reader  promise met                    reads  slowest
    ana     1. any steady notes within 5s      0        -
    ana     2. any notes within 120ms          1    120ms
    ana     none: the read failed              0        -

    network: 1 of 14 messages lost
    audit: 0 of 1 labels false
    """)
}

test "a reply on the fallback's deadline doesn't shut out a better one" with scenarios {
  scenario = """
    mirror cloud
    writer lab
    mirror home
    link home lab 200ms
    link home cloud 200ms
    link lab cloud 10ms
    set jitter 0%
    set sync 24h
    reader ana at home wants steady any within 500ms, any within 400ms
    at 1s crash home for 1h
    at 2s crash cloud for 1s
    at 1m write ana lab quartz do not thaw
    at 1m read ana quartz
    """
  expect_timeline(scenario, """
    00:01.000  home       crashes for 1h
    00:02.000  cloud      crashes for 1s
    00:03.000  cloud      restarts from its last save
    01:00.000  lab        saves quartz for ana: "do not thaw"
    01:00.000  ana #1     reads quartz
    01:00.000  ana #1       asks cloud, expecting wish 1 (age 47.39s, delay 400ms)
    01:00.000  ana #1       asks lab, expecting wish 1 (age 200ms, delay 400ms)
    01:00.250  ana #1       asks home, though it has been silent
    01:00.262  ana #1       has no reply from home in time
    01:00.375  ana #1       asks home, though it has been silent
    01:00.387  ana #1       has no reply from home in time
    01:00.400  ana #1       is disappointed by cloud: wish 2 (age 57.39s, delay 400ms, behind)
    01:00.400  ana #1     MET wish 1, any steady notes within 500ms, from lab (age 200ms, delay 400ms): "do not thaw"

    reader  promise met                       reads  slowest
    ana     1. any steady notes within 500ms      1    400ms
    ana     2. any notes within 400ms             0        -
    ana     none: the read failed                 0        -

    network: 0 of 45 messages lost
    audit: 0 of 1 labels false
    """)
}

test "a reply that's about to be too old doesn't shut out a better one" with scenarios {
  scenario = """
    mirror cloud
    writer lab
    mirror home
    link home lab 200ms
    link home cloud 200ms
    link lab cloud 10ms
    set jitter 0%
    set sync 24h
    reader ana at home wants steady any within 405ms, under 58391ms within 405ms
    at 1s crash home for 1h
    at 2s crash cloud for 1s
    at 1m write ana lab quartz do not thaw
    at 61s read ana quartz
    """
  expect_timeline(scenario, """
    00:01.000  home       crashes for 1h
    00:02.000  cloud      crashes for 1s
    00:03.000  cloud      restarts from its last save
    01:00.000  lab        saves quartz for ana: "do not thaw"
    01:01.000  ana #1     reads quartz
    01:01.000  ana #1       asks cloud, expecting wish 1 (age 57.39s, delay 400ms)
    01:01.000  ana #1       asks lab, expecting wish 1 (age 200ms, delay 400ms)
    01:01.202  ana #1       asks home, though it has been silent
    01:01.214  ana #1       has no reply from home in time
    01:01.303  ana #1       asks home, though it has been silent
    01:01.315  ana #1       has no reply from home in time
    01:01.400  ana #1       is disappointed by cloud: wish 2 (age 58.39s, delay 400ms, behind)
    01:01.400  ana #1     MET wish 1, any steady notes within 405ms, from lab (age 200ms, delay 400ms): "do not thaw"

    reader  promise met                              reads  slowest
    ana     1. any steady notes within 405ms             1    400ms
    ana     2. notes under 58.391s old within 405ms      0        -
    ana     none: the read failed                        0        -

    network: 0 of 45 messages lost
    audit: 0 of 1 labels false
    """)
}

test "a replica that was down for a save makes it up after its first news" with scenarios {
  scenario = """
    writer lab
    mirror home
    link lab home 100ms
    set jitter 0%
    set sync 24h
    reader ana at home wants any within 50ms
    at 1s edit lab quartz mounted
    at 2s crash home for 30s
    at 32201ms crash home for 1s
    at 33s cut lab home for 1h
    at 41s read ana quartz
    """
  expect_timeline(scenario, """
    00:01.000  lab        saves quartz: "mounted"
    00:02.000  home       crashes for 30s
    00:32.000  home       restarts from its last save
    00:32.201  home       crashes for 1s
    00:33.000  network    cuts the link between lab and home for 1h
    00:33.201  home       restarts from its last save
    00:41.000  ana #1     reads quartz
    00:41.000  ana #1       asks home, expecting wish 1 (age 7.902s, delay 2ms)
    00:41.002  ana #1     MET wish 1, any notes within 50ms, from home (age 8.902s, delay 2ms): "mounted"

    reader  promise met               reads  slowest
    ana     1. any notes within 50ms      1      2ms
    ana     none: the read failed         0        -

    network: 2 of 21 messages lost
    audit: 0 of 1 labels false
    """)
}
