# Fresh Enough or Fast Enough

Scientists edit sample notes at a synchrotron and at their home institutes, and each site has a
replica that lags behind the others. A reader ranks wishes, such as notes under a minute old within
half a second, and then any notes at all. The reader's client estimates each replica's lag and
response time, asks the most promising one, and falls back when it's disappointed. Each answer is
labeled with the highest wish that it really met, and a read that meets none fails.

`fresh` runs those rules on a simulated network, and prints every choice and every promise.

## Running it

Build the program, and give it a scenario. In this one, Ana reads a note three times, and the link to
the lab is cut for the first two:

    stet build -o tmp/fresh
    tmp/fresh - <<'END'
    writer lab
    mirror home
    link lab home 100ms
    reader ana at home wants under 1m within 500ms, any
    at 1s edit lab quartz mounted at 100 K
    at 20s cut lab home for 2m
    every 1m from 30s to 3m read ana quartz
    END

It prints a timeline, and then the totals:

    00:01.000  lab        saves quartz: "mounted at 100 K"
    00:20.000  network    cuts the link between lab and home for 2m
    00:30.000  ana #1     reads quartz
    00:30.000  ana #1       asks home, expecting wish 1 (age 401ms, delay 2ms)
    00:30.002  ana #1     MET wish 1, notes under 1m old within 500ms, from home (age 10.401s, delay 2ms): "mounted at 100 K"
    01:30.000  ana #2     reads quartz
    01:30.000  ana #2       asks home, expecting wish 2 (age 1m401ms, delay 2ms)
    01:30.002  ana #2     MET wish 2, any notes within 10s, from home (age 1m10.401s, delay 2ms): "mounted at 100 K"
    02:30.000  ana #3     reads quartz
    02:30.000  ana #3       asks lab, expecting wish 1 (age 102ms, delay 210ms)
    02:30.219  ana #3     MET wish 1, notes under 1m old within 500ms, from lab (age 101ms, delay 219ms): "mounted at 100 K"

    reader  promise met                         reads  slowest
    ana     1. notes under 1m old within 500ms      2    219ms
    ana     2. any notes within 10s                 1      2ms
    ana     none: the read failed                   0        -

    network: 60 of 130 messages lost
    audit: 0 of 3 labels false

### Reading a timeline

Each line begins with the simulated time since the run began, in minutes, seconds and milliseconds. So
`01:30.002` is 90 seconds and 2ms in. There's no column for hours, and two hours is `120:00.000`. This
is the true time, even if a site's or a reader's clock is wrong. `ana #2` is Ana's second read.

An *age* is the most that the notes can be out of date: no older edit is missing from them. A *delay*
is the whole wait, with every failed attempt. On an `asks` line, both are the client's estimates. On a
`MET` line, both are measured as the answer is handed over, so they include any time that it was held
while the client tried for a better one.

The simulator also audits each answer against the edits that were really made, and says in brackets if
it lacked one. A label is false if its wish wasn't met, or if an edit older than its printed age was
missing. An edit that lost to another edit of the same note doesn't count as missing.

### Options

Name a scenario's file, or `-` for standard input. With neither, the program runs a night shift at a
synchrotron, which is also in examples/beamtime.txt.

    tmp/fresh
    tmp/fresh examples/beamtime.txt --loss 30 --crashes 8 --seed 5 --quiet

| Option | What it does |
|-|-|
| `--seed N` | It chooses the random losses, delays and crashes, and is 1 by default. The same scenario and seed always print the same run. |
| `--loss N` | It loses N percent of the messages between sites, in place of the scenario's `loss` setting. |
| `--crashes N` | It adds N crashes at random sites and times. Each lasts from 1s to 1m. |
| `--quiet` or `-q` | It prints only the totals. |

The exit code is 0 if every label was true, even if some reads failed. It's 1 if the audit found a
false label, which takes clocks that differ by more than the `skew` setting, and 2 for a bad scenario
or option.

## Writing a scenario

Each line is one statement, or a comment that starts with `#`. Declare a name before you use it, and
have at least one writer. A TIME is written as `500ms`, `1.5s` or `2m30s`, and a PERCENT as `5%`.

| Statement | Meaning |
|-|-|
| `writer SITE` | A site with a replica that takes edits |
| `mirror SITE` | A site with a replica that only passes them on |
| `link SITE SITE TIME` | A link, with its delay in one direction |
| `reader NAME at SITE wants WISH, WISH...` | A reader, who can ask that site and those linked to it |
| `clock NAME ahead TIME`, or `behind` | A site's or a reader's clock is wrong by this much |
| `set NAME VALUE` | One of the settings below |
| `at TIME ACTION` | Something happens once |
| `every TIME from TIME to TIME ACTION` | It happens repeatedly |

A WISH is `under TIME` or `any`, which says how old the notes may be. It may be followed by `within
TIME`, and otherwise it waits for `patience`. `under` leaves out the limit itself, and `within` includes
it. Any wish may begin with `steady`, which is explained below.

| Action | Meaning |
|-|-|
| `edit SITE SAMPLE TEXT` | A writer replaces the note on a sample, unless it's down or retired |
| `write READER SITE SAMPLE TEXT` | A reader makes that edit, at any writer, linked to her site or not |
| `read READER SAMPLE` | A reader asks for the note on a sample |
| `crash SITE for TIME` | A site's replica goes down, though its readers and links keep working |
| `cut SITE SITE for TIME` | A link loses every message |
| `slow SITE SITE by TIME for TIME` | A link's delay grows by this much |
| `lose PERCENT for TIME` | Every link loses this share of its messages |
| `retire SITE` | A writer stops taking edits for good, as explained below |

| Setting | Default | Meaning |
|-|-|-|
| `sync` | 5s | How often a replica pulls news from those linked to it. It also pulls as it restarts |
| `save` | 30s | How often it saves that news. A crash loses the rest. If it's down for a save, it saves after its next news |
| `probe` | 10s | How often a reader measures each replica |
| `patience` | 10s | The delay of a wish that has no `within` |
| `skew` | 0s | How far apart readers assume that two clocks may be. They add it to every age |
| `loss`, `duplicates` | 0% | The share of messages between sites that are lost, or arrive twice |
| `jitter` | 20% | How much longer than its link's delay a message may take |

## Steady notes

A note can be under a minute old, and still be older than one that you've just saved or read. A
`steady` wish rules that out:

    tmp/fresh - <<'END'
    writer lab
    mirror home
    link lab home 100ms
    reader ana at home wants steady under 1m within 500ms, any
    at 1s edit lab quartz mounted
    at 11s write ana lab quartz do not thaw
    at 12s read ana quartz
    END

    00:01.000  lab        saves quartz: "mounted"
    00:11.000  lab        saves quartz for ana: "do not thaw"
    00:12.000  ana #1     reads quartz
    00:12.000  ana #1       asks home, expecting wish 1 (age 407ms, delay 2ms)
    00:12.002  ana #1       is disappointed by home: wish 2 (age 2.407s, delay 2ms, behind)
    00:12.002  ana #1       asks lab, expecting wish 1 (age 104ms, delay 213ms)
    00:12.218  ana #1     MET wish 1, steady notes under 1m old within 500ms, from lab (age 110ms, delay 218ms): "do not thaw"

Each reader has her own *mark* for a sample, which no crash loses. It's the winner among the notes that
she has saved by `write` or been handed, under any wish. A reply is *behind* if the mark that she had
when the read began beats its note, or if she had a mark and it has no note. It can then only meet a
wish that isn't steady, and her client counts the site that saved the mark as the quickest. Her writes
always beat her mark, whatever the clocks say, and even if she has no steady wish.

## Retiring a writer

A writer that's switched off or cut off ages everybody's notes, since it might have made an edit. If
its work is over, `retire` it:

    tmp/fresh - <<'END'
    writer lab
    writer osaka
    link lab osaka 100ms
    reader ana at lab wants under 1m within 500ms, any
    at 1s edit osaka quartz mounted
    at 1m crash osaka for 6h
    at 3m read ana quartz
    at 4m retire osaka
    at 5m read ana quartz
    at 6m edit osaka quartz thawed
    END

    00:01.000  osaka      saves quartz: "mounted"
    01:00.000  osaka      crashes for 6h
    03:00.000  ana #1     reads quartz
    03:00.000  ana #1       asks lab, expecting wish 2 (age 1m53.525s, delay 2ms)
    03:00.002  ana #1     MET wish 2, any notes within 10s, from lab (age 2m3.525s, delay 2ms): "mounted"
    04:00.000  osaka      retires as a writer
    05:00.000  ana #2     reads quartz
    05:00.000  ana #2       asks lab, expecting wish 1 (age 1ms, delay 2ms)
    05:00.002  ana #2     MET wish 1, notes under 1m old within 500ms, from lab (age 1ms, delay 2ms): "mounted"
    06:00.000  osaka      has retired, so an edit to quartz is REFUSED

Every replica is told at once, even one that's down or cut off, and no crash undoes it. A replica that
holds all of the retired site's edits leaves it out of its age. The site refuses every later `edit`
and `write`, and carries on as a mirror. Only a writer can retire, and a script has to leave at least
one that never does.

## Limits

A client goes by estimates, so a read can get less than it might have. Its *answer in hand* is a reply
that meets a lower wish, which it holds while it tries for a higher one. A *stand-in* is a replica that
it has measured, hasn't yet asked and expects to meet a wish.

- If its first choice is silent, a client asks a stand-in while it still expects one to be in time. A
  short wish can be missed when those estimates are wrong.
- A very short fallback can lower a label when nothing is wrong. With `under 1m within 5s, any within
  10ms`, a stale answer from nearby is handed over at 10ms, though a healthy replica 400ms away would
  have met wish 1. A longer `within` avoids that.
- A client can't tell that a replica is behind until it replies. So give a steady wish enough time to
  ask another after that.
- With an answer in hand, a client asks again after one late or lost message, if there's time. After
  two misses in a row it gives up on that replica, however long the higher wish has left.
- With an answer in hand, a replica that has replied isn't asked again. So a steady wish can be missed
  that would be met without the fallback.
- A read can fail though its replica came back late in the wait, or because one very late reply taught
  the client to wait too long.

Ages and winners depend on clocks.

- An age that's below zero on arrival, with `skew` added, gives a wrong clock away, and counts as
  unknown. So a writer's clock that's a few milliseconds ahead, beyond `skew`, can fail reads of a
  sample with no note.
- A wrong clock that leaves the age at zero or more can give a false label, which the audit reports.
- Of two edits to a note, one wins whole, and nobody is told of the other. The writers' clocks decide
  which, so a clock that's ahead, even within `skew`, can make the earlier edit win.
- A clock that's far ahead can decide between two later edits by right clocks.

A replica can be left without news that it needs.

- A replica whose saves always fall between a restart and its first news keeps none of that news
  through a crash. Only a save that falls due while it's down is made up.
- A replica that lacks any of a retired site's edits, or loses one in a crash, counts that site in its
  age until it hears the edit. So leave the site on until another has heard its last edit and saved it.

The time that a run takes grows with the time that it simulates. A day at twelve sites, with 200,000
reads, takes a few seconds, even with one very slow link.

- Long wishes slow a run while a writer is down. That day takes about 45s with `within 1h`.
- A run can take minutes if thousands of `lose` actions overlap, or if a replica keeps crashing before
  it has saved any news.

## What's proved

The proofs are about the rules that one client or one replica follows, in the calls that return. They
show that a label is the best that the replies support. Except where it's said, they don't cover the
simulator that makes those calls. `stet prove` checks them.

This is proved of a reader's client (src/reader.stet, src/reads.stet, src/search.stet and
src/fallback.stet):

- A read weighs every reply that reaches it before it ends. It keeps the freshest, and the freshest
  that isn't behind, so no reply takes away a wish that another met. Of two of unknown age, it
  prefers one with a note. A reply changes no other read.
- A reply whose age is below zero on arrival counts as one of unknown age, however long it's held.
  Any other keeps its age.
- A reader is never handed "no note" with an unknown age. Such a reply meets no wish.
- A label is the highest wish that a kept reply meets, after the whole wait. The note and age that
  are handed over are that reply's. A read fails only if no reply meets a wish, and then only once
  its longest wish has run out.
- A mark is the winner among the notes that the client has handed over or been told were saved.
  Nothing else changes it, and it's never lost or lowered.
- A note that's labeled steady is the same as, or wins over, the reader's mark when the read began.
  So it isn't "no note" if she had a mark. This assumes nothing about clocks or replicas. For a reader
  with no steady wish, no reply is behind.
- A read that hasn't ended always has a timer set. That's due no later than its longest wish allows,
  and before the answer in hand would lose its label. A read that has ended stays ended.
- A reply only ever ends a read with its first wish. Any other ending is left to a timer.
- With no answer in hand, a read plans to wait into the second half of its longest wish only once it
  has asked every replica, and then only until one is due another try.
- With no answer in hand, a read never waits until it's too late for every stand-in. This goes by the
  client's estimates, right or wrong.
- A read doesn't settle for an answer that would keep, while a higher wish has time left and a replica
  that it has measured is expected to meet one, if asked when its pause is over. That leaves out the
  replicas that it has noted as having replied to this read.

This is proved of a replica (src/replica.stet and src/feeds.stet):

- It answers with the winner among the edits that it holds to the sample that was asked for. There's
  no note only if it holds no such edit.
- It's as fresh as its oldest news from any writer, and its age is unknown until it has heard from
  them all. It leaves a retired writer out just when it holds as many edits as that writer was
  announced to have made.
- A writer can *vouch* that it has made no other edits so far. That brings its news of itself up to
  the time on its clock.
- It sends a peer all that the peer lacks, and takes in all that it hears, unless that would leave a
  gap. So one pull that gets through, with no crash in between, leaves it lacking nothing that its
  peer had.
- An edit is saved as it's made. It wins over the note that its site was showing, and over the mark
  that comes with it, if any. It counts as made at the time on its writer's clock, or just late
  enough to win over those.
- A save keeps all the news that it holds, and a crash goes back to exactly that. Nothing that a
  replica does loses a saved edit, or leaves it unsaved.
- Once it's told that it missed a save, it saves all that it holds right after its next news. No crash
  or regular save in between cancels that.
- Once it's told of a retirement, nothing that it does undoes that, not even a crash. Being told
  changes no note.
- Once it's told of its own retirement, it never makes another edit. This one is proved of the
  simulator's calls too.

News on its way through the simulated network (src/parcels.stet) arrives as it was sent, provided that
the simulator keeps each writer's edits in order.

The next three proofs assume that news comes from other replicas unaltered, though it may be lost,
late or repeated. They also assume that a retirement is announced with the true number of edits, and
that clocks never run backward.

- A replica never says that it's up to date as of some time while it lacks an edit from before then.
  Nor does it show a note that nobody wrote.
- So a note that's labeled "under a minute old" is the same as, or wins over, every edit to it from
  a minute ago or more. The same goes for every edit older than the age that it's given, under any
  wish. This also assumes that clocks are within `skew`.
- Two replicas that hold as many edits from each writer show the same notes. This also assumes that
  a writer's edits to one note never count as made at the same time.

## What's only tested

`stet test --scripts` runs the tests. Some of them generate scripts of losses, crashes, slow links and
wrong clocks, and judge each read by the replies that reached it and the edits that were really made.

These things are only tested of a client:

- It asks the right replicas at the right times, by its estimates, its order and its pauses. The mark's
  site counts as the quickest once a reply has been behind.
- It asks for the right sample, sends the requests that it plans, and wakes when it planned to ask
  another. It keeps track of which replicas have replied.
- A read can't fail if a replica can meet its longest wish in half of the time. Nor can it fail because
  of one silent first choice, when the other estimates are right and no stand-in is behind or lacks
  both age and note.
- A probe's impossible age counts as unknown, and a stand-in that a probe finds is passed on to the
  reads that are waiting.

These things are only tested of the simulator:

- It delivers each reply, and wakes each read on time. A timer comes after the replies of its
  millisecond, so that they all count.
- It saves on time, tells a replica of a save that it missed, and makes a crash forget what wasn't
  saved. It keeps each writer's edits in order, and all sites agree once the trouble is over.
- It gives a reader's mark to the writer, tells her client what was saved, and leaves marks alone in a
  crash or a refused write.
- It tells every replica of a retirement, with the true number of edits.
- Crashes don't get slower as edits pile up, and nor do messages as cuts, slowdowns or late news do.
- The same scenario and seed give the same run.
- The scenario's syntax, the network, the audit and what's printed are as described here.

## What's checked as it runs

Every run audits each answer against the true time and edits: its wish's age and delay, and the age
that's printed. It checks a steady label against its own record of what that reader had saved or been
handed. Every age that a client works out is checked not to be negative, and every retirement to
leave a writer. Those checks would stop the program, as would those on overflow and indexes.
