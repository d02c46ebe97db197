# Reviews

## 2027-01-07, at 0884992

Two bugs, both of which make a run of seconds take minutes. No wrong label, lost note or panic was
found.

**What was tried.** The 23 given cases match. 6,000 random scenarios (300,000 reads, with writes,
steady wishes, retirements, faults and wrong clocks) were judged from the printed timeline by a
separate checker: labels, missing edits, steadiness, refusals and agreement at the end. In 5,000 more,
with one silent replica and exact estimates, no read failed that another replica could have met. Also
tried: odd and huge times, control characters, CRLF, a BOM, bad files and options, the program's
output as its input, and day-long runs with repeated or long faults.

### Bugs

Below, `day` is the twelve-site scenario that test/large.sh writes. Alone it takes 1.5s and 150 MB.

**1. A replica that crashes every 30s makes a day take minutes.**

    writer lab
    mirror home
    link lab home 100ms
    reader ana at home wants under 1m within 500ms, any
    every 100ms from 0s to 24h edit lab quartz measured
    every 30s from 0s to 24h crash home for 15s
    at 24h1m read ana quartz

- Right: seconds. README.md says that the time grows with the time simulated, that a day at twelve
  sites takes a few seconds, and that crashes don't get slower as edits pile up. With `every 31s` this
  takes 0.6s.
- Seen: about 250s with `--quiet`, for seeds 1 and 4. `day` plus `every 30s from 0s to 24h crash site0
  for 15s` takes about 158s for seeds 2 and 4, and under 2s for seeds 1, 3 and 5, or with `every 31s`.
  These were timed four at a time, on four cores.

**2. One very slow link takes a minute and 9 GB.**

    (cat day; echo "at 1h slow site0 site1 by 3h for 20h") | tmp/main - --quiet

- Right: a few seconds, as README.md says of a day at twelve sites. Cutting the same link for those
  20 hours takes 1.5s and 150 MB.
- Seen: 69s and 9.2 GB, which a smaller machine wouldn't survive. With `by 1h`, 15s and 1.2 GB.

### For the owner to decide

Each of these follows README.md or NOTES.md, was seen, and could hurt a user. The first three use:

    writer lab
    writer osaka
    link lab osaka 100ms
    reader ana at lab wants under 1m within 500ms, any

1. **Retiring may never help,** which is the open question in NOTES.md. Take `at 1m edit osaka quartz
   x`, `at 1m crash osaka for 9h` and `at 2m retire osaka`. At 8h, a read of another sample gets wish
   2, aged 7h59m, and the `retires` line gave no warning. If the edit and the crash are at 0s, lab's
   age stays unknown, so a read of a sample with no note fails. And a retirement that worked can stop
   working. With the edit at 1m, and the crash and `retire` at 66s, Ana gets "x" under wish 1 at 67s.
   But after `at 68s crash lab for 1s`, she gets "no note" under wish 2 at 8h.
2. **A later write loses without a word, with clocks within `skew`.** Take `set skew 2s`, `clock osaka
   ahead 2s`, `at 10s edit osaka quartz thaw it` and `at 11s write ana lab quartz do not thaw`. At 2m
   Ana is handed "thaw it" under wish 1, and the audit says nothing.
3. **A clock that's ahead hides a cut.** Take `clock osaka ahead 5m`, `at 1m cut lab osaka for 1h` and
   an edit at osaka at 61s. At 4m Ana is told "no note", aged 1ms. Only the audit can tell.
4. **A replica that's up half of the time may keep nothing.** In bug 1's scenario, make just one edit,
   at 1s, end the crashes at 1h and cut the link then. A read of it fails a minute later, though home
   had an hour to save it. With `every 31s` it's answered.
5. **One lost message costs a wish that had plenty of time.** With `under 1m within 5s, any`, a stale
   replica nearby and a 5ms cut on the way to a fresh one, wish 2 is handed over after 263ms. With
   `any within 10ms` as the fallback, it's handed over at 10ms with nothing wrong at all.
6. **A read fails though its replica is back.** With one site, `any` and a crash of 8s as the read
   begins, the last try is at 7.7s, and the read fails at 10s with "no replica replied".
7. **A stand-in that's behind, or has neither age nor note, uses up a short wish.** With `steady any
   within 210ms`, home down, such a stand-in 10ms away and the writer 100ms away, the read fails,
   though the writer could have met it. The same goes for `any within 210ms` in the second case.
8. **A clock that's 5ms ahead fails reads under the default `skew`.** With one writer, `clock lab ahead
   5ms` and a reader beside it who wants `any`, a read of a sample with no note fails after 10s. The
   line says "age unknown", and nothing points to the clock.

## 2027-01-07, second review, at 501a5e9

Two more bugs: a label that's too low, and another run that takes minutes. The code hasn't changed
since the review above, so its two bugs stand.

**What was tried.** 2,000 random scenarios (56,000 reads) were each compared with runs that should
print the same: a second run, the program from before `retire` (9df19e9), `every` written out as `at`,
all clocks moved by 100 hours either way, `--loss` as a setting, the totals of `--quiet`, and retiring
again. None differed, and the totals matched the timelines. 20,000 more, with no jitter, were searched
for a good reply that came in time and didn't count. Three had one, all of them bug 1. Also tried:
replies that come minutes late, days with no fault at all, long wishes, overlapping faults, 400,000
lines, 5,000 readers, 100 writers, 200 mirrors, a 1 MB note, a week, notes that look like comments or
verdicts, and a full disk.

### Bugs

**1. A reply on the fallback's deadline shuts out a better one in the same millisecond.**

    mirror cloud
    writer lab
    mirror home
    link home lab 200ms
    link home cloud 200ms
    link lab cloud 10ms
    set jitter 0%
    reader ana at home wants steady any within 500ms, any within 400ms
    at 1s crash home for 1h
    at 1m write ana lab quartz do not thaw
    at 1m read ana quartz

- Right: wish 1, from lab, "do not thaw". The client asks cloud and lab at once, expecting wish 1 of
  each, and both replies reach it at 400ms. Rule 4 says that the label is the highest wish that any
  reply meets, in whatever order they came. README.md says of a reply that's just on a wish's deadline
  that "other replies in the same millisecond still count".
- Seen, on seeds 1 to 5: `MET wish 2, any notes within 400ms, from cloud (..., behind): no note`, so
  Ana is told that the sample she just wrote to has no note. She gets wish 1, at the same 400ms, if the
  first two lines are swapped, if the fallback is `within 401ms` or is left out, or if wish 1 is made
  *stricter*, with `within 400ms`.

**2. A link that gets steadily slower makes a day take minutes.** `day` is as in the review above.

    (cat day; echo "every 1s from 0s to 24h slow site0 site1 by 1ms for 24h") | tmp/main - --quiet

- Right: a few seconds, as README.md says of a day at twelve sites. NOTES.md says that slowdowns add
  up, and the link's delay only reaches 86s. With the whole 86s from the start, the day takes 1.8s,
  and with steps of 60ms every minute, 3.9s. All three send 3.2 million messages.
- Seen: 212s, run alone, in 160 MB.

### For the owner to decide

Each of these was seen, and could hurt a user, though no rule forbids it. The first two begin with
`writer lab`, `mirror home` and `link lab home 100ms`.

1. **With no fault at all, a reader sometimes gets a note from before her own write.** Take `reader ana
   at home wants steady any within 5s, any`, `every 7s from 1m to 24h write ana lab quartz y`, and the
   same for `read ana quartz`. No message is lost, yet 20 of 12,335 reads fall to wish 2. Read 321 gives
   up on lab at 237ms of its 5s, over ordinary jitter. README.md's advice, to give the wishes more time,
   doesn't help.
2. **One late reply can stop a read from trying again.** Take `set jitter 0%`, a reader at home who wants
   `any`, an edit at 1s, `at 1m slow lab home by 1m for 1s`, `at 2m crash home for 1h` and `at 2m21s cut
   lab home for 5ms`. A read at 2m21s asks lab just once, and fails after 10s with "no replica replied".
   Without the slowdown, which ended 80s before, it's answered in 422ms.
3. **A wrong clock picks the winner between two right ones, even after it retires.** Declare writers lab,
   lund and osaka, with lab linked to the others by 15ms and 100ms. Take `clock osaka ahead 1h`, an edit
   at osaka at 1s, `at 30s retire osaka`, `at 10m edit lund quartz thaw` and `at 10m1s edit lab quartz do
   not thaw`. At 12m a reader at lab is handed "thaw" under wish 1, and the audit says nothing. With
   osaka's clock right, she gets "do not thaw".
4. **Patient readers make a day slow while a writer is down.** Add `at 1h crash site0 for 20h` to `day`,
   and give each reader the one wish `under 1m`. That takes 9s. With `within 1h` it takes 42s, and with
   `within 8h`, 85s, though README.md says "a few seconds".
