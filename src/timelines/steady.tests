// Steady wishes, and the marks that they go by.
import server/scenarios
import ../main { expect_timeline }
import ./setups { expect_with_stale_home, scripted_pulls }

with scenarios

test "a reader's write beats her last one, though that was saved by a clock that's ahead" {
  scenario = """
    writer lab
    writer home
    link lab home 100ms
    {scripted_pulls}
    set save 24h
    set skew 5s
    clock lab ahead 5s
    reader ana at home wants any
    at 1s write ana lab quartz thaw it
    at 2s write ana home quartz do not thaw
    at 3s crash home for 1s
    at 11s read ana quartz
    """
  expect_timeline(scenario, """
    00:01.000  lab        saves quartz for ana: "thaw it"
    00:02.000  home       saves quartz for ana: "do not thaw"
    00:03.000  home       crashes for 1s
    00:04.000  home       restarts from its last save
    00:11.000  ana #1     reads quartz
    00:11.000  ana #1       asks home, expecting wish 1 (age 5.902s, delay 2ms)
    00:11.002  ana #1     MET wish 1, any notes within 10s, from home (age 6.902s, delay 2ms): "do not thaw"

    reader  promise met              reads  slowest
    ana     1. any notes within 10s      1      2ms
    ana     none: the read failed        0        -

    network: 0 of 12 messages lost
    audit: 0 of 1 labels false
    """)
}

test "a steady reader gets her own edit, and a reader with no steady wish is never behind" {
  lines = """
    reader ana at home wants steady under 1m within 500ms, any
    reader bo at home wants under 1m within 500ms, any
    at 11s write bo lab quartz annealed
    at 12s write ana lab quartz do not thaw
    at 13s read ana quartz
    at 14s read bo quartz
    at 15s read ana topaz
    """
  expect_with_stale_home("100ms", lines, """
    00:11.000  lab        saves quartz for bo: "annealed"
    00:12.000  lab        saves quartz for ana: "do not thaw"
    00:13.000  ana #1     reads quartz
    00:13.000  ana #1       asks home, expecting wish 1 (age 6.902s, delay 2ms)
    00:13.002  ana #1       is disappointed by home: wish 2 (age 9.902s, delay 2ms, behind)
    00:13.002  ana #1       asks lab, expecting wish 1 (age 100ms, delay 200ms)
    00:13.202  ana #1     MET wish 1, steady notes under 1m old within 500ms, from lab (age 100ms, delay 202ms): "do not thaw"
    00:14.000  bo #1      reads quartz
    00:14.000  bo #1        asks home, expecting wish 1 (age 6.902s, delay 2ms)
    00:14.002  bo #1      MET wish 1, notes under 1m old within 500ms, from home (age 10.902s, delay 2ms): "mounted" [audit: lacks an edit made 3.002s ago]
    00:15.000  ana #2     reads topaz
    00:15.000  ana #2       asks home, expecting wish 1 (age 9.902s, delay 2ms)
    00:15.002  ana #2     MET wish 1, steady notes under 1m old within 500ms, from home (age 11.902s, delay 2ms): no note

    reader  promise met                                reads  slowest
    ana     1. steady notes under 1m old within 500ms      2    202ms
    ana     2. any notes within 10s                        0        -
    ana     none: the read failed                          0        -
    bo      1. notes under 1m old within 500ms             1      2ms
    bo      2. any notes within 10s                        0        -
    bo      none: the read failed                          0        -

    network: 0 of 26 messages lost
    audit: 0 of 3 labels false
    """)
}

test "a reply that's behind meets a lower wish or none, and a refused write leaves no mark" {
  lines = """
    reader ana at home wants steady any within 500ms, any
    reader bo at home wants steady any within 500ms
    at 11s write ana lab quartz cracked
    at 11s write bo lab topaz do not thaw
    at 12s crash lab for 1m
    at 13s write ana lab beryl mounted
    at 14s read ana quartz
    at 15s read bo topaz
    at 16s read ana beryl
    """
  expect_with_stale_home("100ms", lines, """
    00:11.000  lab        saves quartz for ana: "cracked"
    00:11.000  lab        saves topaz for bo: "do not thaw"
    00:12.000  lab        crashes for 1m
    00:13.000  lab        is down, so an edit to beryl is REFUSED
    00:14.000  ana #1     reads quartz
    00:14.000  ana #1       asks home, expecting wish 1 (age 6.902s, delay 2ms)
    00:14.002  ana #1       is disappointed by home: wish 2 (age 10.902s, delay 2ms, behind)
    00:14.002  ana #1       asks lab, expecting wish 1 (age 100ms, delay 200ms)
    00:14.360  ana #1       has no reply from lab in time
    00:14.360  ana #1     MET wish 2, any notes within 10s, from home (age 11.26s, delay 360ms, behind): "mounted" [audit: lacks an edit made 3.36s ago]
    00:15.000  bo #1      reads topaz
    00:15.000  bo #1        asks home, expecting wish 1 (age 6.902s, delay 2ms)
    00:15.002  bo #1        is disappointed by home: no wish (age 11.902s, delay 2ms, behind)
    00:15.002  bo #1        asks lab, expecting wish 1 (age 100ms, delay 200ms)
    00:15.360  bo #1        has no reply from lab in time
    00:15.360  bo #1        asks lab, expecting no wish (age 100ms, delay 200ms)
    00:15.500  bo #1      FAILED after 500ms: the freshest reply met no wish (age 12.4s, behind)
    00:16.000  ana #2     reads beryl
    00:16.000  ana #2       asks home, expecting wish 1 (age 10.902s, delay 2ms)
    00:16.002  ana #2     MET wish 1, any steady notes within 500ms, from home (age 12.902s, delay 2ms): no note

    reader  promise met                       reads  slowest
    ana     1. any steady notes within 500ms      1      2ms
    ana     2. any notes within 10s               1    360ms
    ana     none: the read failed                 0        -
    bo      1. any steady notes within 500ms      0        -
    bo      none: the read failed                 1    500ms

    network: 0 of 27 messages lost
    audit: 0 of 2 labels false
    """)
}

test "a note that's older than one she was handed is behind, and doesn't lower her mark" {
  lines = """
    reader ana at lab wants steady under 1m within 500ms, under 1m
    at 11s edit lab quartz do not thaw
    at 12s read ana quartz
    at 13s crash lab for 1m
    at 14s read ana quartz
    at 15s read ana quartz
    """
  expect_with_stale_home("100ms", lines, """
    00:11.000  lab        saves quartz: "do not thaw"
    00:12.000  ana #1     reads quartz
    00:12.000  ana #1       asks lab, expecting wish 1 (age 1ms, delay 2ms)
    00:12.002  ana #1     MET wish 1, steady notes under 1m old within 500ms, from lab (age 1ms, delay 2ms): "do not thaw"
    00:13.000  lab        crashes for 1m
    00:14.000  ana #2     reads quartz
    00:14.000  ana #2       asks lab, expecting wish 1 (age 1ms, delay 2ms)
    00:14.012  ana #2       has no reply from lab in time
    00:14.012  ana #2       asks home, expecting wish 1 (age 7.1s, delay 200ms)
    00:14.212  ana #2       is disappointed by home: wish 2 (age 11.112s, delay 212ms, behind)
    00:14.212  ana #2       asks lab, expecting wish 1 (age 1ms, delay 2ms)
    00:14.224  ana #2       has no reply from lab in time
    00:14.224  ana #2     MET wish 2, notes under 1m old within 10s, from home (age 11.124s, delay 224ms, behind): "mounted" [audit: lacks an edit made 3.224s ago]
    00:15.000  ana #3     reads quartz
    00:15.000  ana #3       asks home, expecting wish 1 (age 11.112s, delay 200ms)
    00:15.200  ana #3       is disappointed by home: wish 2 (age 12.1s, delay 200ms, behind)
    00:15.200  ana #3     MET wish 2, notes under 1m old within 10s, from home (age 12.1s, delay 200ms, behind): "mounted" [audit: lacks an edit made 4.2s ago]

    reader  promise met                                reads  slowest
    ana     1. steady notes under 1m old within 500ms      1      2ms
    ana     2. notes under 1m old within 10s               2    224ms
    ana     none: the read failed                          0        -

    network: 0 of 18 messages lost
    audit: 0 of 3 labels false
    """)
}

test "a steady reply of unknown age outranks a fresher one that's behind" {
  scenario = """
    writer lab
    writer home
    link lab home 100ms
    {scripted_pulls}
    set save 24h
    reader ana at home wants steady under 1m within 1s, steady any within 1s, under 1m
    at 1s edit lab quartz mounted
    at 2s crash home for 1s
    at 11s write ana lab quartz cracked
    at 12s read ana quartz
    """
  expect_timeline(scenario, """
    00:01.000  lab        saves quartz: "mounted"
    00:02.000  home       crashes for 1s
    00:03.000  home       restarts from its last save
    00:11.000  lab        saves quartz for ana: "cracked"
    00:12.000  ana #1     reads quartz
    00:12.000  ana #1       asks home, expecting wish 1 (age 6.902s, delay 2ms)
    00:12.002  ana #1       is disappointed by home: wish 3 (age 8.902s, delay 2ms, behind)
    00:12.002  ana #1       asks lab, expecting wish 2 (age unknown, delay 200ms)
    00:12.202  ana #1     MET wish 2, any steady notes within 1s, from lab (age unknown, delay 202ms): "cracked"

    reader  promise met                             reads  slowest
    ana     1. steady notes under 1m old within 1s      0        -
    ana     2. any steady notes within 1s               1    202ms
    ana     3. notes under 1m old within 10s            0        -
    ana     none: the read failed                       0        -

    network: 0 of 14 messages lost
    audit: 0 of 1 labels false
    """)
}

test "a read goes by the mark as it was when the read began" {
  scenario = """
    writer lab
    mirror home
    link lab home 100ms
    {scripted_pulls}
    set save 24h
    reader ana at home wants steady any within 500ms, any
    at 2s crash home for 1s
    at 11s write ana lab quartz mounted
    at 12s read ana quartz
    at 12.15s write ana lab quartz cracked
    """
  expect_timeline(scenario, """
    00:02.000  home       crashes for 1s
    00:03.000  home       restarts from its last save
    00:11.000  lab        saves quartz for ana: "mounted"
    00:12.000  ana #1     reads quartz
    00:12.000  ana #1       asks home, expecting wish 1 (age 6.902s, delay 2ms)
    00:12.002  ana #1       is disappointed by home: wish 2 (age 8.902s, delay 2ms, behind)
    00:12.002  ana #1       asks lab, expecting wish 1 (age 100ms, delay 200ms)
    00:12.150  lab        saves quartz for ana: "cracked"
    00:12.202  ana #1     MET wish 1, any steady notes within 500ms, from lab (age 100ms, delay 202ms): "mounted" [audit: lacks an edit made 52ms ago]

    reader  promise met                       reads  slowest
    ana     1. any steady notes within 500ms      1    202ms
    ana     2. any notes within 10s               0        -
    ana     none: the read failed                 0        -

    network: 0 of 14 messages lost
    audit: 0 of 1 labels false
    """)
}

test "after a reply that's behind, the mark's site is asked before a quicker mirror" {
  lines = """
    mirror cloud
    link home cloud 100ms
    link lab cloud 50ms
    reader ana at home wants steady under 1m within 500ms, any
    at 4s crash cloud for 1s
    at 11s write ana lab quartz cracked
    at 12s read ana quartz
    """
  expect_with_stale_home("200ms", lines, """
    00:04.000  cloud      crashes for 1s
    00:05.000  cloud      restarts from its last save
    00:11.000  lab        saves quartz for ana: "cracked"
    00:12.000  ana #1     reads quartz
    00:12.000  ana #1       asks home, expecting wish 1 (age 6.802s, delay 2ms)
    00:12.002  ana #1       is disappointed by home: wish 2 (age 8.802s, delay 2ms, behind)
    00:12.002  ana #1       asks lab, expecting wish 1 (age 200ms, delay 400ms)
    00:12.402  ana #1     MET wish 1, steady notes under 1m old within 500ms, from lab (age 200ms, delay 402ms): "cracked"

    reader  promise met                                reads  slowest
    ana     1. steady notes under 1m old within 500ms      1    402ms
    ana     2. any notes within 10s                        0        -
    ana     none: the read failed                          0        -

    network: 0 of 24 messages lost
    audit: 0 of 1 labels false
    """)
}
