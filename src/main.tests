// These tests run the real main on a simulated machine, for its options, refusals and totals. Whole
// timelines are in src/timelines, by topic.
import server/scenarios { CommandResult, run_command, write_file }

// This has each kind of fault, and reads that meet each wish or fail.
const eventful = """
  writer lab
  mirror home
  link lab home 100ms
  set jitter 0%
  set sync 1ms
  set save 1ms
  set probe 1h
  reader ana at home wants under 1s within 500ms, any within 600ms
  at 0s edit lab quartz mounted
  at 0s read ana opal
  at 1s read ana quartz
  at 1s cut lab home for 2s
  at 1.5s edit lab quartz cracked
  at 2.5s read ana quartz
  at 2.6s crash lab for 100ms
  at 2.6s edit lab quartz lost
  at 3s slow lab home by 1s for 1s
  at 3s lose 100% for 1s
  at 3s crash home for 1m
  at 3s read ana quartz
  """

fn with_tool(scene: fn()) {
  scenarios.run(main, autostart: false, files: [("eventful", eventful)], scene)
}

pub fn expect_timeline(scenario: Str, printed: Str) {
  with_tool(() => {
    expect run_command("-", input: scenario) == CommandResult { stdout: "{printed}\n" }
  })
}

const eventful_output: [u8] = embed "../test/eventful.out"

test "the timeline shows each choice, fault and promise" with scenarios {
  with_tool(() => {
    expect run_command("eventful") == CommandResult { stdout: eventful_output.utf8_lossy() }
  })
}

test "--quiet prints just the totals" with scenarios {
  with_tool(() => {
    totals_only = run_command("--quiet eventful").stdout
    expect totals_only.starts_with("reader") and eventful_output.ends_with("\n\n{totals_only}")
  })
}

test "a false label is pointed out, and makes the exit code 1" with scenarios {
  with_tool(() => {
    result = run_command("-", input: "{eventful}\nclock lab ahead 1s")
    expect result.exit_code == 1 and result.stdout.count("[audit: FALSE LABEL]") == 1
    expect result.stdout.ends_with("audit: 1 of 2 labels false\n")
  })
}

test "a clock that's ahead by more than the skew gives a false label" with scenarios {
  scenario = """
    writer lab
    mirror home
    link lab home 100ms
    set jitter 0%
    set sync 24h
    set save 24h
    clock lab ahead 5s
    reader ana at home wants under 8s within 50ms
    at 1s edit lab quartz mounted
    at 2s crash home for 1s
    at 4s edit lab quartz do not thaw
    at 13s read ana quartz
    """
  printed = """
    00:01.000  lab        saves quartz: "mounted"
    00:02.000  home       crashes for 1s
    00:03.000  home       restarts from its last save
    00:04.000  lab        saves quartz: "do not thaw"
    00:13.000  ana #1     reads quartz
    00:13.000  ana #1       asks home, expecting wish 1 (age 1.902s, delay 2ms)
    00:13.002  ana #1     MET wish 1, notes under 8s old within 50ms, from home (age 4.902s, delay 2ms): "mounted" [audit: lacks an edit made 9.002s ago] [audit: FALSE LABEL]

    reader  promise met                        reads  slowest
    ana     1. notes under 8s old within 50ms      1      2ms
    ana     none: the read failed                  0        -

    network: 0 of 12 messages lost
    audit: 1 of 1 labels false
    """
  with_tool(() => {
    expect run_command("-", input: scenario)
      == CommandResult { exit_code: 1, stdout: "{printed}\n" }
  })
}

test "a false age is pointed out too, though the wish was for any notes" with scenarios {
  with_tool(() => {
    result = run_command("-", input: """
      writer lab
      mirror home
      link lab home 100ms
      set jitter 0%
      set sync 100ms
      clock lab ahead 1s
      reader ana at home wants any
      at 1s cut lab home for 1m
      at 1.5s edit lab quartz cracked
      at 5s read ana quartz
      """)
    expect result.exit_code == 1
    expect result.stdout.contains("[audit: lacks an edit made 3.502s ago] [audit: FALSE LABEL]")
    expect result.stdout.ends_with("audit: 1 of 1 labels false\n")
  })
}

test "a read that fails shows the age that fell short, and none of the notes" with scenarios {
  with_tool(() => {
    result = run_command("-", input: """
      writer lab
      set skew 1s
      reader ana at lab wants under 1s within 50ms
      at 0s edit lab quartz mounted
      at 61m read ana quartz
      """)
    expect result.exit_code == 0 and result.stdout.count("mounted") == 1
    expect result.stdout.contains(
      "\n61:00.050  ana #1     FAILED after 50ms: the freshest reply met no wish (age 1.049s)\n"
    )
  })
}

test "the totals show the slowest read, which needn't be the last" with scenarios {
  with_tool(() => {
    result = run_command("--quiet -", input: """
      writer lab
      reader ana at lab wants any
      at 1s crash lab for 50ms
      at 1s read ana quartz
      at 2s read ana quartz
      """)
    expect result.stdout.lines()[1] == "ana     1. any notes within 10s      2    102ms"
  })
}

test "the totals count each wish, and patience applies to a reader above it" with scenarios {
  scenario = """
    # Home hears the lab once, at 3.2s, and then ages.
    writer lab
    mirror home
    link lab home 100ms

    set jitter 0%
    set sync 24h
    set save 24h
    reader ana at home wants under 20s within 50ms, under 40s
    set patience 150ms
    at 1s edit lab quartz mounted
    at 2s crash home for 1s
    every 10s from 11s to 51s read ana quartz
    """
  printed = """
    reader  promise met                          reads  slowest
    ana     1. notes under 20s old within 50ms       2      2ms
    ana     2. notes under 40s old within 150ms      2      2ms
    ana     none: the read failed                    1    150ms

    network: 0 of 38 messages lost
    audit: 0 of 4 labels false
    """
  with_tool(() => {
    write_file("night.txt", scenario)
    expect run_command("night.txt --quiet") == CommandResult { stdout: "{printed}\n" }
  })
}

test "the built-in scenario runs the same way for the same seed" with scenarios {
  with_tool(() => {
    first = run_command("--seed 7")
    expect first.exit_code == 0 and first.stdout.contains("MET wish 1")
    expect run_command("--seed 7") == first and run_command("--seed 8") != first
  })
}

fn crash_lines(options: Str) -> Text {
  run_command(options).stdout.lines().filter(line => line.contains("crashes for")).join("\n")
}

test "losses and crashes can be added from the command line" with scenarios {
  with_tool(() => {
    // The script has two crashes of its own.
    expect run_command("--crashes 5").stdout.count("crashes for") == 7

    expect crash_lines("--crashes 5 --seed 7") != crash_lines("--crashes 5 --seed 8")

    cut_off = run_command("--loss 100")
    expect cut_off.exit_code == 0 and not cut_off.stdout.contains("MET wish 1")
    expect run_command("--loss 101").exit_code == 2
  })
}

test "a note can't send control characters to the terminal" with scenarios {
  with_tool(() => {
    expect run_command("-", input: "writer lab\nat 0s edit lab quartz \u{1b}[2J").stdout
      .starts_with("00:00.000  lab        saves quartz: \"\u{fffd}[2J\"\n")
  })
}

fn refusal(message: Str) -> CommandResult {
  CommandResult { exit_code: 2, stderr: "fresh: {message}\n" }
}

test "a scenario that can't be used is refused before anything runs" with scenarios {
  with_tool(() => {
    expect run_command("absent") == refusal("\"absent\": no such file or folder")
    expect run_command("-", input: "") == refusal("a scenario needs at least one writer")
    expect run_command("-", input: [0xff]) == refusal("the scenario isn't UTF-8")
    expect run_command("-", input: "writer lab\nat 0s edit lab a b\nat 1s crash moon for 1s")
      == refusal("line 3: no site above this line is called moon")
    expect run_command("-", input: "writer lab\nset patience 1s\n\nset patience 2s\n")
      == refusal("line 4: patience is already set")
  })
}

test "a reader can't write at a mirror" with scenarios {
  with_tool(() => {
    result = run_command("-", input: """
      writer lab
      mirror home
      link lab home 100ms
      reader ana at home wants steady any
      at 1s write ana home quartz mounted
      """)
    expect result == refusal("line 5: home is a mirror, which takes no edits")
  })
}

test "the hint for a bad wish shows that it may be steady" with scenarios {
  with_tool(() => {
    expect run_command("-", input: "writer lab\nreader ana at lab wants stedy any\n")
      == refusal("line 2: expected a wish: [steady] any|under TIME [within TIME]")
  })
}

test "a script can't retire every writer, or a mirror" with scenarios {
  with_tool(() => {
    everyone = "writer lab\nwriter osaka\nmirror home\nat 1s retire osaka\nat 2h retire lab\n"
    expect run_command("-", input: everyone) == refusal("at least one writer must remain")
    expect run_command("-", input: "writer lab\nmirror home\nat 1s retire home\n")
      == refusal("line 3: home is a mirror, which takes no edits")
  })
}
