00:00.000  lab        saves quartz: "mounted"
00:00.000  ana #1     reads opal
00:00.000  ana #1       asks home, which it hasn't heard from yet
00:00.002  ana #1       is disappointed by home: no wish (age unknown, delay 2ms)
00:00.002  ana #1       asks lab, which it hasn't heard from yet
00:00.202  ana #1     MET wish 1, notes under 1s old within 500ms, from lab (age 100ms, delay 202ms): no note
00:01.000  ana #2     reads quartz
00:01.000  ana #2       asks lab, expecting wish 1 (age 100ms, delay 200ms)
00:01.000  network    cuts the link between lab and home for 2s
00:01.300  ana #2       asks home, expecting wish 2 (age unknown, delay 2ms)
00:01.302  ana #2     MET wish 1, notes under 1s old within 500ms, from home (age 303ms, delay 302ms): "mounted"
00:01.500  lab        saves quartz: "cracked"
00:02.500  ana #3     reads quartz
00:02.500  ana #3       asks home, expecting wish 1 (age 303ms, delay 2ms)
00:02.502  ana #3       is disappointed by home: wish 2 (age 1.503s, delay 2ms)
00:02.502  ana #3       asks lab, expecting wish 1 (age 100ms, delay 200ms)
00:02.600  lab        crashes for 100ms
00:02.600  lab        is down, so an edit to quartz is REFUSED
00:02.700  lab        restarts from its last save
00:02.860  ana #3       has no reply from lab in time
00:02.860  ana #3     MET wish 2, any notes within 600ms, from home (age 1.861s, delay 360ms): "mounted" [audit: lacks an edit made 1.36s ago]
00:03.000  network    slows the link between lab and home by 1s for 1s
00:03.000  network    loses 100% of messages for 1s
00:03.000  home       crashes for 1m
00:03.000  ana #4     reads quartz
00:03.000  ana #4       asks lab, expecting wish 1 (age 100ms, delay 200ms)
00:03.300  ana #4       asks home, expecting wish 2 (age 1.503s, delay 2ms)
00:03.312  ana #4       has no reply from home in time
00:03.358  ana #4       has no reply from lab in time
00:03.358  ana #4       asks lab, though it has been silent
00:03.450  ana #4       asks home, expecting wish 2 (age 1.503s, delay 2ms)
00:03.462  ana #4       has no reply from home in time
00:03.600  ana #4     FAILED after 600ms: no replica replied

reader  promise met                         reads  slowest
ana     1. notes under 1s old within 500ms      2    302ms
ana     2. any notes within 600ms               1    360ms
ana     none: the read failed                   1    600ms

network: 4,705 of 8,520 messages lost
audit: 0 of 3 labels false
