// Asking a replica again, with an answer in hand.
import server/scenarios
import ./setups { expect_with_stale_home }

with scenarios

test "with an answer in hand, a late replica is asked again, and its first reply still counts" {
  lines = """
    reader ana at home wants steady any within 5s, any
    at 11s write ana lab quartz do not thaw
    at 12s slow lab home by 200ms for 5ms
    at 12s read ana quartz
    """
  expect_with_stale_home("100ms", lines, """
    00:11.000  lab        saves quartz for ana: "do not thaw"
    00:12.000  network    slows the link between lab and home by 200ms for 5ms
    00:12.000  ana #1     reads quartz
    00:12.000  ana #1       asks home, expecting wish 1 (age 6.902s, delay 2ms)
    00:12.002  ana #1       is disappointed by home: wish 2 (age 8.902s, delay 2ms, behind)
    00:12.002  ana #1       asks lab, expecting wish 1 (age 100ms, delay 200ms)
    00:12.360  ana #1       has no reply from lab in time
    00:12.360  ana #1       asks lab, expecting wish 1 (age 100ms, delay 200ms)
    00:12.402  ana #1     MET wish 1, any steady notes within 5s, from lab (age 100ms, delay 402ms): "do not thaw"

    reader  promise met                    reads  slowest
    ana     1. any steady notes within 5s      1    402ms
    ana     2. any notes within 10s            0        -
    ana     none: the read failed              0        -

    network: 0 of 15 messages lost
    audit: 0 of 1 labels false
    """)
}

test "with an answer in hand, a read waits through a pause to repeat a lost request" {
  lines = """
    reader ana at home wants steady any within 5s, any
    at 11s write ana lab quartz do not thaw
    at 12s cut lab home for 5ms
    at 12s read ana quartz
    """
  expect_with_stale_home("20ms", lines, """
    00:11.000  lab        saves quartz for ana: "do not thaw"
    00:12.000  network    cuts the link between lab and home for 5ms
    00:12.000  ana #1     reads quartz
    00:12.000  ana #1       asks home, expecting wish 1 (age 6.982s, delay 2ms)
    00:12.002  ana #1       is disappointed by home: wish 2 (age 8.982s, delay 2ms, behind)
    00:12.002  ana #1       asks lab, expecting wish 1 (age 20ms, delay 40ms)
    00:12.080  ana #1       has no reply from lab in time
    00:12.102  ana #1       asks lab, expecting wish 1 (age 20ms, delay 40ms)
    00:12.142  ana #1     MET wish 1, any steady notes within 5s, from lab (age 20ms, delay 142ms): "do not thaw"

    reader  promise met                    reads  slowest
    ana     1. any steady notes within 5s      1    142ms
    ana     2. any notes within 10s            0        -
    ana     none: the read failed              0        -

    network: 1 of 15 messages lost
    audit: 0 of 1 labels false
    """)
}

test "with an answer in hand, a read gives up on a replica that has missed twice" {
  lines = """
    reader ana at home wants steady any within 5s, any
    at 11s write ana lab quartz do not thaw
    at 12s crash lab for 1h
    at 12s read ana quartz
    at 13s read ana quartz
    """
  expect_with_stale_home("20ms", lines, """
    00:11.000  lab        saves quartz for ana: "do not thaw"
    00:12.000  lab        crashes for 1h
    00:12.000  ana #1     reads quartz
    00:12.000  ana #1       asks home, expecting wish 1 (age 6.982s, delay 2ms)
    00:12.002  ana #1       is disappointed by home: wish 2 (age 8.982s, delay 2ms, behind)
    00:12.002  ana #1       asks lab, expecting wish 1 (age 20ms, delay 40ms)
    00:12.080  ana #1       has no reply from lab in time
    00:12.102  ana #1       asks lab, expecting wish 1 (age 20ms, delay 40ms)
    00:12.180  ana #1       has no reply from lab in time
    00:12.180  ana #1     MET wish 2, any notes within 10s, from home (age 9.16s, delay 180ms, behind): "mounted" [audit: lacks an edit made 1.18s ago]
    00:13.000  ana #2     reads quartz
    00:13.000  ana #2       asks home, expecting wish 1 (age 8.982s, delay 2ms)
    00:13.002  ana #2       is disappointed by home: wish 2 (age 9.982s, delay 2ms, behind)
    00:13.002  ana #2     MET wish 2, any notes within 10s, from home (age 9.982s, delay 2ms, behind): "mounted" [audit: lacks an edit made 2.002s ago]

    reader  promise met                    reads  slowest
    ana     1. any steady notes within 5s      0        -
    ana     2. any notes within 10s            2    180ms
    ana     none: the read failed              0        -

    network: 0 of 16 messages lost
    audit: 0 of 2 labels false
    """)
}

test "the answer in hand is handed over before it lapses, though a replica was asked again" {
  lines = """
    reader ana at home wants steady any within 5s, any within 120ms
    at 11s write ana lab quartz do not thaw
    at 12s cut lab home for 5ms
    at 12s read ana quartz
    """
  expect_with_stale_home("20ms", lines, """
    00:11.000  lab        saves quartz for ana: "do not thaw"
    00:12.000  network    cuts the link between lab and home for 5ms
    00:12.000  ana #1     reads quartz
    00:12.000  ana #1       asks home, expecting wish 1 (age 6.982s, delay 2ms)
    00:12.002  ana #1       is disappointed by home: wish 2 (age 8.982s, delay 2ms, behind)
    00:12.002  ana #1       asks lab, expecting wish 1 (age 20ms, delay 40ms)
    00:12.080  ana #1       has no reply from lab in time
    00:12.102  ana #1       asks lab, expecting wish 1 (age 20ms, delay 40ms)
    00:12.120  ana #1     MET wish 2, any notes within 120ms, from home (age 9.1s, delay 120ms, behind): "mounted" [audit: lacks an edit made 1.12s ago]

    reader  promise met                    reads  slowest
    ana     1. any steady notes within 5s      0        -
    ana     2. any notes within 120ms          1    120ms
    ana     none: the read failed              0        -

    network: 1 of 14 messages lost
    audit: 0 of 1 labels false
    """)
}
