// Replies that reach a read in the same millisecond.
import server/scenarios
import ../main { expect_timeline }
import ./setups { scripted_pulls }

with scenarios

// Home is down, and the cloud's reply, which is behind, comes just before the lab's, after 400ms.
fn tied_replies(wanted: Str, read_at: Str) -> Text {
  """
    mirror cloud
    writer lab
    mirror home
    link home lab 200ms
    link home cloud 200ms
    link lab cloud 10ms
    {scripted_pulls}
    reader ana at home wants {wanted}
    at 1s crash home for 1h
    at 2s crash cloud for 1s
    at 1m write ana lab quartz do not thaw
    at {read_at} read ana quartz
    """
}

test "a reply on the fallback's deadline doesn't shut out a better one" {
  scenario = tied_replies("steady any within 500ms, any within 400ms", read_at: "1m")
  expect_timeline(scenario, """
    00:01.000  home       crashes for 1h
    00:02.000  cloud      crashes for 1s
    00:03.000  cloud      restarts from its last save
    01:00.000  lab        saves quartz for ana: "do not thaw"
    01:00.000  ana #1     reads quartz
    01:00.000  ana #1       asks cloud, expecting wish 1 (age 47.39s, delay 400ms)
    01:00.000  ana #1       asks lab, expecting wish 1 (age 200ms, delay 400ms)
    01:00.250  ana #1       asks home, though it has been silent
    01:00.262  ana #1       has no reply from home in time
    01:00.375  ana #1       asks home, though it has been silent
    01:00.387  ana #1       has no reply from home in time
    01:00.400  ana #1       is disappointed by cloud: wish 2 (age 57.39s, delay 400ms, behind)
    01:00.400  ana #1     MET wish 1, any steady notes within 500ms, from lab (age 200ms, delay 400ms): "do not thaw"

    reader  promise met                       reads  slowest
    ana     1. any steady notes within 500ms      1    400ms
    ana     2. any notes within 400ms             0        -
    ana     none: the read failed                 0        -

    network: 0 of 45 messages lost
    audit: 0 of 1 labels false
    """)
}

test "a reply that's about to be too old doesn't shut out a better one" {
  scenario = tied_replies("steady any within 405ms, under 58391ms within 405ms", read_at: "61s")
  expect_timeline(scenario, """
    00:01.000  home       crashes for 1h
    00:02.000  cloud      crashes for 1s
    00:03.000  cloud      restarts from its last save
    01:00.000  lab        saves quartz for ana: "do not thaw"
    01:01.000  ana #1     reads quartz
    01:01.000  ana #1       asks cloud, expecting wish 1 (age 57.39s, delay 400ms)
    01:01.000  ana #1       asks lab, expecting wish 1 (age 200ms, delay 400ms)
    01:01.202  ana #1       asks home, though it has been silent
    01:01.214  ana #1       has no reply from home in time
    01:01.303  ana #1       asks home, though it has been silent
    01:01.315  ana #1       has no reply from home in time
    01:01.400  ana #1       is disappointed by cloud: wish 2 (age 58.39s, delay 400ms, behind)
    01:01.400  ana #1     MET wish 1, any steady notes within 405ms, from lab (age 200ms, delay 400ms): "do not thaw"

    reader  promise met                              reads  slowest
    ana     1. any steady notes within 405ms             1    400ms
    ana     2. notes under 58.391s old within 405ms      0        -
    ana     none: the read failed                        0        -

    network: 0 of 45 messages lost
    audit: 0 of 1 labels false
    """)
}

test "a useless reply on the first wish's deadline doesn't shut out a good one" {
  scenario = """
    writer lab
    mirror home
    mirror cloud
    link lab home 50ms
    link home cloud 99ms
    {scripted_pulls}
    set save 24h
    reader ana at home wants under 1m within 382ms, any
    at 1s edit lab quartz mounted
    at 12s slow lab home by 200ms for 5ms
    at 12s slow lab home by 82ms for 5ms
    at 12s read ana quartz
    """
  expect_timeline(scenario, """
    00:01.000  lab        saves quartz: "mounted"
    00:12.000  network    slows the link between lab and home by 200ms for 5ms
    00:12.000  network    slows the link between lab and home by 82ms for 5ms
    00:12.000  ana #1     reads quartz
    00:12.000  ana #1       asks lab, expecting wish 1 (age 50ms, delay 100ms)
    00:12.182  ana #1       has no reply from lab in time
    00:12.182  ana #1       asks home, expecting wish 2 (age unknown, delay 2ms)
    00:12.184  ana #1       is disappointed by home: no wish (age unknown, delay 184ms)
    00:12.184  ana #1       asks cloud, expecting wish 2 (age unknown, delay 198ms)
    00:12.382  ana #1       is disappointed by cloud: no wish (age unknown, delay 382ms)
    00:12.382  ana #1     MET wish 1, notes under 1m old within 382ms, from lab (age 50ms, delay 382ms): "mounted"

    reader  promise met                         reads  slowest
    ana     1. notes under 1m old within 382ms      1    382ms
    ana     2. any notes within 10s                 0        -
    ana     none: the read failed                   0        -

    network: 0 of 18 messages lost
    audit: 0 of 1 labels false
    """)
}
