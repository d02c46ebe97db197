// Writers that retire.
import server/scenarios
import ../main { expect_timeline }
import ./setups { scripted_pulls }

with scenarios

test "a writer that retires while it's down stops aging the notes, as replies then show" {
  scenario = """
    writer lab
    writer osaka
    link lab osaka 100ms
    {scripted_pulls}
    reader ana at lab wants under 10s within 500ms, any
    at 1s edit osaka quartz mounted
    at 2s crash lab for 1s
    at 5s crash osaka for 1h
    at 31s read ana quartz
    at 32s retire osaka
    at 33s read ana quartz
    at 41s read ana quartz
    """
  expect_timeline(scenario, """
    00:01.000  osaka      saves quartz: "mounted"
    00:02.000  lab        crashes for 1s
    00:03.000  lab        restarts from its last save
    00:05.000  osaka      crashes for 1h
    00:31.000  ana #1     reads quartz
    00:31.000  ana #1       asks lab, expecting wish 2 (age 26.902s, delay 2ms)
    00:31.002  ana #1     MET wish 2, any notes within 10s, from lab (age 27.902s, delay 2ms): "mounted"
    00:32.000  osaka      retires as a writer
    00:33.000  ana #2     reads quartz
    00:33.000  ana #2       asks lab, expecting wish 2 (age 27.902s, delay 2ms)
    00:33.002  ana #2     MET wish 1, notes under 10s old within 500ms, from lab (age 1ms, delay 2ms): "mounted"
    00:41.000  ana #3     reads quartz
    00:41.000  ana #3       asks lab, expecting wish 1 (age 1ms, delay 2ms)
    00:41.002  ana #3     MET wish 1, notes under 10s old within 500ms, from lab (age 1ms, delay 2ms): "mounted"

    reader  promise met                          reads  slowest
    ana     1. notes under 10s old within 500ms      2      2ms
    ana     2. any notes within 10s                  1      2ms
    ana     none: the read failed                    0        -

    network: 0 of 24 messages lost
    audit: 0 of 3 labels false
    """)
}

test "a replica that's cut off knows of a retirement, and goes by the writers that remain" {
  scenario = """
    writer lab
    writer osaka
    mirror home
    link lab home 100ms
    {scripted_pulls}
    reader ana at home wants under 20s within 50ms, any within 50ms
    at 1s edit lab quartz mounted
    at 2s crash home for 1s
    at 11s cut lab home for 1m
    at 12s read ana quartz
    at 13s retire osaka
    at 14s read ana quartz
    at 15s read ana opal
    at 31s read ana quartz
    """
  expect_timeline(scenario, """
    00:01.000  lab        saves quartz: "mounted"
    00:02.000  home       crashes for 1s
    00:03.000  home       restarts from its last save
    00:11.000  network    cuts the link between lab and home for 1m
    00:12.000  ana #1     reads quartz
    00:12.000  ana #1       asks home, expecting wish 2 (age unknown, delay 2ms)
    00:12.002  ana #1     MET wish 2, any notes within 50ms, from home (age unknown, delay 2ms): "mounted"
    00:13.000  osaka      retires as a writer
    00:14.000  ana #2     reads quartz
    00:14.000  ana #2       asks home, expecting wish 2 (age unknown, delay 2ms)
    00:14.002  ana #2     MET wish 1, notes under 20s old within 50ms, from home (age 10.902s, delay 2ms): "mounted"
    00:15.000  ana #3     reads opal
    00:15.000  ana #3       asks home, expecting wish 1 (age 10.902s, delay 2ms)
    00:15.002  ana #3     MET wish 1, notes under 20s old within 50ms, from home (age 11.902s, delay 2ms): no note
    00:31.000  ana #4     reads quartz
    00:31.000  ana #4       asks home, expecting wish 2 (age 26.902s, delay 2ms)
    00:31.002  ana #4     MET wish 2, any notes within 50ms, from home (age 27.902s, delay 2ms): "mounted"

    reader  promise met                         reads  slowest
    ana     1. notes under 20s old within 50ms      2      2ms
    ana     2. any notes within 50ms                2      2ms
    ana     none: the read failed                   0        -

    network: 2 of 24 messages lost
    audit: 0 of 4 labels false
    """)
}

test "a retired site refuses edits and writes, up or down, and retiring it again changes nothing" {
  scenario = """
    writer lab
    writer osaka
    {scripted_pulls}
    reader ana at osaka wants steady any
    at 1s write ana osaka quartz mounted
    at 1s retire osaka
    at 1s edit osaka quartz thawed
    at 2s crash osaka for 2s
    at 3s write ana osaka quartz cracked
    at 5s edit osaka opal dry
    at 6s retire osaka
    at 7s edit lab opal dry
    at 8s read ana quartz
    """
  expect_timeline(scenario, """
    00:01.000  osaka      saves quartz for ana: "mounted"
    00:01.000  osaka      retires as a writer
    00:01.000  osaka      has retired, so an edit to quartz is REFUSED
    00:02.000  osaka      crashes for 2s
    00:03.000  osaka      has retired, so an edit to quartz is REFUSED
    00:04.000  osaka      restarts from its last save
    00:05.000  osaka      has retired, so an edit to opal is REFUSED
    00:06.000  osaka      retires as a writer
    00:07.000  lab        saves opal: "dry"
    00:08.000  ana #1     reads quartz
    00:08.000  ana #1       asks osaka, expecting wish 1 (age unknown, delay 2ms)
    00:08.002  ana #1     MET wish 1, any steady notes within 10s, from osaka (age unknown, delay 2ms): "mounted"

    reader  promise met                     reads  slowest
    ana     1. any steady notes within 10s      1      2ms
    ana     none: the read failed               0        -

    network: 0 of 4 messages lost
    audit: 0 of 1 labels false
    """)
}

test "a retired site passes news on, and its notes still win" {
  scenario = """
    writer lab
    writer osaka
    mirror home
    link lab osaka 100ms
    link osaka home 20ms
    {scripted_pulls}
    reader bo at home wants under 1m within 500ms
    at 1s edit lab quartz mounted
    at 1s edit osaka quartz cracked
    at 1s edit lab opal dry
    at 2s crash home for 1s
    at 4s retire osaka
    at 5s crash osaka for 1s
    at 7s crash home for 1s
    at 12s read bo quartz
    at 13s read bo opal
    """
  expect_timeline(scenario, """
    00:01.000  lab        saves quartz: "mounted"
    00:01.000  osaka      saves quartz: "cracked"
    00:01.000  lab        saves opal: "dry"
    00:02.000  home       crashes for 1s
    00:03.000  home       restarts from its last save
    00:04.000  osaka      retires as a writer
    00:05.000  osaka      crashes for 1s
    00:06.000  osaka      restarts from its last save
    00:07.000  home       crashes for 1s
    00:08.000  home       restarts from its last save
    00:12.000  bo #1      reads quartz
    00:12.000  bo #1        asks home, expecting wish 1 (age 3.902s, delay 2ms)
    00:12.002  bo #1      MET wish 1, notes under 1m old within 500ms, from home (age 5.902s, delay 2ms): "cracked"
    00:13.000  bo #2      reads opal
    00:13.000  bo #2        asks home, expecting wish 1 (age 5.902s, delay 2ms)
    00:13.002  bo #2      MET wish 1, notes under 1m old within 500ms, from home (age 6.902s, delay 2ms): "dry"

    reader  promise met                         reads  slowest
    bo      1. notes under 1m old within 500ms      2      2ms
    bo      none: the read failed                   0        -

    network: 0 of 20 messages lost
    audit: 0 of 2 labels false
    """)
}

test "a replica that's down knows of a retirement, and a crash doesn't undo it" {
  scenario = """
    writer lab
    writer osaka
    writer lund
    link lab osaka 100ms
    {scripted_pulls}
    reader ana at lab wants under 1m within 100ms, any within 100ms
    at 1s edit lab quartz mounted
    at 2s crash osaka for 1h
    at 3s crash lab for 2s
    at 4s retire osaka
    at 12s read ana quartz
    at 13s retire lund
    at 14s crash lab for 1s
    at 22s read ana quartz
    """
  expect_timeline(scenario, """
    00:01.000  lab        saves quartz: "mounted"
    00:02.000  osaka      crashes for 1h
    00:03.000  lab        crashes for 2s
    00:04.000  osaka      retires as a writer
    00:05.000  lab        restarts from its last save
    00:12.000  ana #1     reads quartz
    00:12.000  ana #1       asks lab, expecting wish 2 (age unknown, delay 2ms)
    00:12.002  ana #1     MET wish 2, any notes within 100ms, from lab (age unknown, delay 2ms): "mounted"
    00:13.000  lund       retires as a writer
    00:14.000  lab        crashes for 1s
    00:15.000  lab        restarts from its last save
    00:22.000  ana #2     reads quartz
    00:22.000  ana #2       asks lab, expecting wish 1 (age 1ms, delay 2ms)
    00:22.002  ana #2     MET wish 1, notes under 1m old within 100ms, from lab (age 1ms, delay 2ms): "mounted"

    reader  promise met                         reads  slowest
    ana     1. notes under 1m old within 100ms      1      2ms
    ana     2. any notes within 100ms               1      2ms
    ana     none: the read failed                   0        -

    network: 0 of 16 messages lost
    audit: 0 of 2 labels false
    """)
}

test "a retired writer ages a replica that lacks its last edit, until that's pulled" {
  scenario = """
    writer lab
    writer osaka
    link lab osaka 100ms
    {scripted_pulls}
    set save 24h
    reader ana at lab wants under 10s within 50ms, any within 50ms
    at 1s edit osaka quartz mounted
    at 2s crash lab for 1s
    at 4s edit osaka quartz do not thaw
    at 5s retire osaka
    at 21s read ana quartz
    at 22s crash lab for 1s
    at 41s read ana quartz
    """
  expect_timeline(scenario, """
    00:01.000  osaka      saves quartz: "mounted"
    00:02.000  lab        crashes for 1s
    00:03.000  lab        restarts from its last save
    00:04.000  osaka      saves quartz: "do not thaw"
    00:05.000  osaka      retires as a writer
    00:21.000  ana #1     reads quartz
    00:21.000  ana #1       asks lab, expecting wish 2 (age 16.902s, delay 2ms)
    00:21.002  ana #1     MET wish 2, any notes within 50ms, from lab (age 17.902s, delay 2ms): "mounted" [audit: lacks an edit made 17.002s ago]
    00:22.000  lab        crashes for 1s
    00:23.000  lab        restarts from its last save
    00:41.000  ana #2     reads quartz
    00:41.000  ana #2       asks lab, expecting wish 1 (age 1ms, delay 2ms)
    00:41.002  ana #2     MET wish 1, notes under 10s old within 50ms, from lab (age 1ms, delay 2ms): "do not thaw"

    reader  promise met                         reads  slowest
    ana     1. notes under 10s old within 50ms      1      2ms
    ana     2. any notes within 50ms                1      2ms
    ana     none: the read failed                   0        -

    network: 0 of 28 messages lost
    audit: 0 of 2 labels false
    """)
}
