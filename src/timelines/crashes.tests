// What a replica keeps through a crash, and what it forgets.
import server/scenarios
import ../main { expect_timeline }
import ./setups { scripted_pulls }

with scenarios

test "a replica that has forgotten everything sends the reader to another" {
  scenario = """
    writer lab
    mirror home
    link lab home 100ms
    set jitter 0%
    reader ana at home wants any
    at 1s edit lab quartz do not thaw
    at 15s read ana quartz
    at 16s crash home for 1s
    at 17s read ana quartz
    """
  expect_timeline(scenario, """
    00:01.000  lab        saves quartz: "do not thaw"
    00:15.000  ana #1     reads quartz
    00:15.000  ana #1       asks home, expecting wish 1 (age 415ms, delay 2ms)
    00:15.002  ana #1     MET wish 1, any notes within 10s, from home (age 415ms, delay 2ms): "do not thaw"
    00:16.000  home       crashes for 1s
    00:17.000  home       restarts from its last save
    00:17.000  ana #2     reads quartz
    00:17.000  ana #2       asks home, expecting wish 1 (age 415ms, delay 2ms)
    00:17.002  ana #2       is disappointed by home: no wish (age unknown, delay 2ms)
    00:17.002  ana #2       asks lab, expecting wish 1 (age 100ms, delay 200ms)
    00:17.202  ana #2     MET wish 1, any notes within 10s, from lab (age 100ms, delay 202ms): "do not thaw"

    reader  promise met              reads  slowest
    ana     1. any notes within 10s      2    202ms
    ana     none: the read failed        0        -

    network: 0 of 29 messages lost
    audit: 0 of 2 labels false
    """)
}

test "a replica that was down for a save makes it up after its first news" {
  scenario = """
    writer lab
    mirror home
    link lab home 100ms
    {scripted_pulls}
    reader ana at home wants any within 50ms
    at 1s edit lab quartz mounted
    at 2s crash home for 30s
    at 32201ms crash home for 1s
    at 33s cut lab home for 1h
    at 41s read ana quartz
    """
  expect_timeline(scenario, """
    00:01.000  lab        saves quartz: "mounted"
    00:02.000  home       crashes for 30s
    00:32.000  home       restarts from its last save
    00:32.201  home       crashes for 1s
    00:33.000  network    cuts the link between lab and home for 1h
    00:33.201  home       restarts from its last save
    00:41.000  ana #1     reads quartz
    00:41.000  ana #1       asks home, expecting wish 1 (age 7.902s, delay 2ms)
    00:41.002  ana #1     MET wish 1, any notes within 50ms, from home (age 8.902s, delay 2ms): "mounted"

    reader  promise met               reads  slowest
    ana     1. any notes within 50ms      1      2ms
    ana     none: the read failed         0        -

    network: 2 of 21 messages lost
    audit: 0 of 1 labels false
    """)
}

test "overlapping crashes end with the last, and a tie goes to the writer declared later" {
  scenario = """
    writer lab
    writer home
    link lab home 100ms
    {scripted_pulls}
    set save 24h
    reader ana at lab wants any within 1s
    at 1s edit home quartz do  not   thaw
    at 1s edit lab quartz thaw it
    at 2s crash lab for 2s
    at 3s crash lab for 2s
    at 4.5s edit lab quartz thawed
    at 11s read ana quartz
    """
  expect_timeline(scenario, """
    00:01.000  home       saves quartz: "do not thaw"
    00:01.000  lab        saves quartz: "thaw it"
    00:02.000  lab        crashes for 2s
    00:03.000  lab        crashes for 2s
    00:04.500  lab        is down, so an edit to quartz is REFUSED
    00:05.000  lab        restarts from its last save
    00:11.000  ana #1     reads quartz
    00:11.000  ana #1       asks lab, expecting wish 1 (age 4.902s, delay 2ms)
    00:11.002  ana #1     MET wish 1, any notes within 1s, from lab (age 5.902s, delay 2ms): "do not thaw"

    reader  promise met             reads  slowest
    ana     1. any notes within 1s      1      2ms
    ana     none: the read failed       0        -

    network: 0 of 12 messages lost
    audit: 0 of 1 labels false
    """)
}
