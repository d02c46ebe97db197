// When a read with nothing in hand asks a stand-in.
import server/scenarios
import ../main { expect_timeline }
import ./setups { expect_with_stale_home, scripted_pulls }

with scenarios

test "a reader asks her own replica at once, if her short wish leaves no margin" {
  scenario = """
    writer lab
    writer home
    link lab home 200ms
    {scripted_pulls}
    reader ana at home wants under 1m within 5s, any within 10ms
    at 1s edit home quartz mounted
    at 2s crash lab for 1s
    at 11s cut lab home for 1m
    at 12s read ana quartz
    """
  expect_timeline(scenario, """
    00:01.000  home       saves quartz: "mounted"
    00:02.000  lab        crashes for 1s
    00:03.000  lab        restarts from its last save
    00:11.000  network    cuts the link between lab and home for 1m
    00:12.000  ana #1     reads quartz
    00:12.000  ana #1       asks lab, expecting wish 1 (age 7.2s, delay 400ms)
    00:12.000  ana #1       asks home, expecting wish 2 (age unknown, delay 2ms)
    00:12.010  ana #1     MET wish 2, any notes within 10ms, from home (age unknown, delay 10ms): "mounted"

    reader  promise met                      reads  slowest
    ana     1. notes under 1m old within 5s      0        -
    ana     2. any notes within 10ms             1     10ms
    ana     none: the read failed                0        -

    network: 1 of 13 messages lost
    audit: 0 of 1 labels false
    """)
}

test "a reader asks a farther stand-in at once, if her short wish leaves no margin" {
  scenario = """
    writer lab
    mirror home
    mirror cloud
    link lab home 200ms
    link home cloud 46ms
    set jitter 0%
    set sync 10m
    reader ana at home wants under 1m within 5s, any within 100ms
    at 0s edit lab quartz mounted
    at 25m crash home for 1h
    at 30m1s cut lab home for 1m
    at 30m2s read ana quartz
    """
  expect_timeline(scenario, """
    00:00.000  lab        saves quartz: "mounted"
    25:00.000  home       crashes for 1h
    30:01.000  network    cuts the link between lab and home for 1m
    30:02.000  ana #1     reads quartz
    30:02.000  ana #1       asks lab, expecting wish 1 (age 200ms, delay 400ms)
    30:02.000  ana #1       asks cloud, expecting wish 2 (age 21m1.344s, delay 92ms)
    30:02.100  ana #1     MET wish 2, any notes within 100ms, from cloud (age 21m3.352s, delay 100ms): "mounted"

    reader  promise met                      reads  slowest
    ana     1. notes under 1m old within 5s      0        -
    ana     2. any notes within 100ms            1    100ms
    ana     none: the read failed                0        -

    network: 1 of 1,077 messages lost
    audit: 0 of 1 labels false
    """)
}

test "a stand-in is asked with its margin, while every message is lost" {
  lines = """
    reader ana at home wants under 5s within 1s, any within 300ms
    at 11s lose 100% for 5s
    at 12s read ana quartz
    """
  expect_with_stale_home("200ms", lines, """
    00:11.000  network    loses 100% of messages for 5s
    00:12.000  ana #1     reads quartz
    00:12.000  ana #1       asks lab, expecting wish 1 (age 200ms, delay 400ms)
    00:12.288  ana #1       asks home, expecting wish 2 (age 6.802s, delay 2ms)
    00:12.300  ana #1     MET wish 2, any notes within 300ms, from home (age 9.1s, delay 300ms): "mounted"

    reader  promise met                      reads  slowest
    ana     1. notes under 5s old within 1s      0        -
    ana     2. any notes within 300ms            1    300ms
    ana     none: the read failed                0        -

    network: 1 of 13 messages lost
    audit: 0 of 1 labels false
    """)
}

test "a stand-in that a probe finds during the read is asked with its margin" {
  scenario = """
    writer lab
    writer home
    link lab home 200ms
    {scripted_pulls}
    set save 24h
    reader ana at home wants under 1m within 5s, any within 100ms
    at 1s edit home quartz mounted
    at 2s crash lab for 1s
    at 5s crash home for 34s
    at 35s cut lab home for 1m
    at 40s read ana quartz
    """
  expect_timeline(scenario, """
    00:01.000  home       saves quartz: "mounted"
    00:02.000  lab        crashes for 1s
    00:03.000  lab        restarts from its last save
    00:05.000  home       crashes for 34s
    00:35.000  network    cuts the link between lab and home for 1m
    00:39.000  home       restarts from its last save
    00:40.000  ana #1     reads quartz
    00:40.000  ana #1       asks lab, expecting wish 1 (age 27.2s, delay 400ms)
    00:40.088  ana #1       asks home, expecting wish 2 (age unknown, delay 2ms)
    00:40.100  ana #1     MET wish 2, any notes within 100ms, from home (age unknown, delay 100ms): "mounted"

    reader  promise met                      reads  slowest
    ana     1. notes under 1m old within 5s      0        -
    ana     2. any notes within 100ms            1    100ms
    ana     none: the read failed                0        -

    network: 3 of 22 messages lost
    audit: 0 of 1 labels false
    """)
}
