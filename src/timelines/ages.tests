// Ages that are unknown, or that a wrong clock has spoiled.
import server/scenarios
import ../main { expect_timeline }
import ./setups { scripted_pulls }

with scenarios

test "no note is an answer only if its age is known" {
  scenario = """
    writer lab
    mirror home
    reader ana at home wants any within 500ms
    reader bo at lab wants any within 500ms
    at 1s edit lab quartz do not thaw
    at 2s read ana quartz
    at 3s read bo mica
    """
  expect_timeline(scenario, """
    00:01.000  lab        saves quartz: "do not thaw"
    00:02.000  ana #1     reads quartz
    00:02.000  ana #1       asks home, expecting wish 1 (age unknown, delay 2ms)
    00:02.002  ana #1       is disappointed by home: no wish (age unknown, delay 2ms)
    00:02.500  ana #1     FAILED after 500ms: the freshest reply met no wish (age unknown)
    00:03.000  bo #1      reads mica
    00:03.000  bo #1        asks lab, expecting wish 1 (age 1ms, delay 2ms)
    00:03.002  bo #1      MET wish 1, any notes within 500ms, from lab (age 1ms, delay 2ms): no note

    reader  promise met                reads  slowest
    ana     1. any notes within 500ms      0        -
    ana     none: the read failed          1    500ms
    bo      1. any notes within 500ms      1      2ms
    bo      none: the read failed          0        -

    network: 0 of 8 messages lost
    audit: 0 of 1 labels false
    """)
}

test "a note of unknown age replaces a reply that had neither" {
  scenario = """
    writer lab
    writer osaka
    mirror home
    link lab home 100ms
    {scripted_pulls}
    reader ana at home wants under 1m within 500ms, any
    at 1s edit lab quartz do not thaw
    at 2s read ana quartz
    """
  expect_timeline(scenario, """
    00:01.000  lab        saves quartz: "do not thaw"
    00:02.000  ana #1     reads quartz
    00:02.000  ana #1       asks home, expecting wish 2 (age unknown, delay 2ms)
    00:02.002  ana #1       is disappointed by home: no wish (age unknown, delay 2ms)
    00:02.002  ana #1       asks lab, expecting wish 2 (age unknown, delay 200ms)
    00:02.202  ana #1     MET wish 2, any notes within 10s, from lab (age unknown, delay 202ms): "do not thaw"

    reader  promise met                         reads  slowest
    ana     1. notes under 1m old within 500ms      0        -
    ana     2. any notes within 10s                 1    202ms
    ana     none: the read failed                   0        -

    network: 0 of 8 messages lost
    audit: 0 of 1 labels false
    """)
}

test "an age below zero is unknown, and doesn't count as fresh" {
  scenario = """
    writer lab
    mirror home
    link lab home 100ms
    set jitter 0%
    clock lab ahead 1h
    reader ana at home wants under 1m within 500ms, any
    at 1s edit lab quartz safe to open
    at 20s cut lab home for 20m
    at 30s edit lab quartz do not open
    at 10m read ana quartz
    """
  expect_timeline(scenario, """
    00:01.000  lab        saves quartz: "safe to open"
    00:20.000  network    cuts the link between lab and home for 20m
    00:30.000  lab        saves quartz: "do not open"
    10:00.000  ana #1     reads quartz
    10:00.000  ana #1       asks home, expecting wish 2 (age unknown, delay 2ms)
    10:00.002  ana #1     MET wish 2, any notes within 10s, from home (age unknown, delay 2ms): "safe to open" [audit: lacks an edit made 9m30.002s ago]

    reader  promise met                         reads  slowest
    ana     1. notes under 1m old within 500ms      0        -
    ana     2. any notes within 10s                 1      2ms
    ana     none: the read failed                   0        -

    network: 291 of 435 messages lost
    audit: 0 of 1 labels false
    """)
}

test "an age of exactly zero is known, and one that was below zero stays unknown" {
  scenario = """
    writer lab
    set skew 2s
    clock lab ahead 2s
    reader ana at lab wants under 1m within 500ms, any
    reader bo at lab wants under 1m within 500ms, any
    reader cy at lab wants under 1m within 500ms
    clock ana behind 1ms
    clock bo behind 2ms
    clock cy behind 2ms
    at 1s edit lab quartz mounted
    at 2s read ana quartz
    at 3s read bo quartz
    at 4s read cy quartz
    """
  expect_timeline(scenario, """
    00:01.000  lab        saves quartz: "mounted"
    00:02.000  ana #1     reads quartz
    00:02.000  ana #1       asks lab, expecting wish 1 (age 0ms, delay 2ms)
    00:02.002  ana #1     MET wish 1, notes under 1m old within 500ms, from lab (age 0ms, delay 2ms): "mounted"
    00:03.000  bo #1      reads quartz
    00:03.000  bo #1        asks lab, expecting wish 2 (age unknown, delay 2ms)
    00:03.002  bo #1      MET wish 2, any notes within 10s, from lab (age unknown, delay 2ms): "mounted"
    00:04.000  cy #1      reads quartz
    00:04.000  cy #1        asks lab, expecting no wish (age unknown, delay 2ms)
    00:04.002  cy #1        is disappointed by lab: no wish (age unknown, delay 2ms)
    00:04.500  cy #1      FAILED after 500ms: the freshest reply met no wish (age unknown)

    reader  promise met                         reads  slowest
    ana     1. notes under 1m old within 500ms      1      2ms
    ana     2. any notes within 10s                 0        -
    ana     none: the read failed                   0        -
    bo      1. notes under 1m old within 500ms      0        -
    bo      2. any notes within 10s                 1      2ms
    bo      none: the read failed                   0        -
    cy      1. notes under 1m old within 500ms      0        -
    cy      none: the read failed                   1    500ms

    network: 0 of 12 messages lost
    audit: 0 of 2 labels false
    """)
}
