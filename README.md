# Fresh Enough or Fast Enough

Scientists edit sample notes at a synchrotron and at their home institutes, and each site has a
replica that lags behind the others. A reader ranks wishes, such as notes under a minute old within
half a second, and then any notes at all. The reader's client estimates each replica's lag and
response time, asks the most promising one, and falls back when it's disappointed. Each answer is
labeled with the highest wish that it really met, and a read that meets none fails.

`fresh` runs those rules on a simulated network, and prints every choice and every promise.

## Running it

    stet build -o tmp/fresh
    tmp/fresh                                     # the built-in night shift, examples/beamtime.txt
    tmp/fresh --loss 30 --crashes 8 --seed 5      # the same night, with more going wrong
    tmp/fresh examples/beamtime.txt --quiet       # just the totals

Here the replica beside Ana has crashed, and her client doesn't know yet:

    00:53.000  ana #2     reads lysozyme-7
    00:53.000  ana #2       asks beamline, expecting wish 1 (age 3.827s, delay 2ms)
    00:53.012  ana #2       has no reply from beamline in time
    00:53.012  ana #2       asks cloud, expecting wish 1 (age 4.745s, delay 22ms)
    00:53.036  ana #2     MET wish 1, notes under 1m old within 500ms, from cloud (age 2.76s, delay 36ms): "ice rings in the test shot, please anneal"

An *age* is the most that the notes can be out of date: no older edit is missing from them. A *delay*
is the whole wait, with every failed attempt. The simulator also audits each answer against the edits
that were really made, and says in brackets if it lacked one.

The exit code is 0 if every label was true, even if some reads failed. It's 1 if the audit found a
false label, which takes clocks that differ by more than `skew`, and 2 for a bad scenario or option.
A label is false if its wish wasn't met, or if an edit older than its printed age was missing. An
edit that lost to another edit of the same note doesn't count as missing.

## Steady notes

A note can be under a minute old, and still be older than one that you've just saved or read. A
`steady` wish rules that out:

    tmp/fresh - <<'END'
    writer lab
    mirror home
    link lab home 100ms
    reader ana at home wants steady under 1m within 500ms, any
    at 1s edit lab quartz mounted
    at 11s write ana lab quartz do not thaw
    at 12s read ana quartz
    END

    00:01.000  lab        saves quartz: "mounted"
    00:11.000  lab        saves quartz for ana: "do not thaw"
    00:12.000  ana #1     reads quartz
    00:12.000  ana #1       asks home, expecting wish 1 (age 407ms, delay 2ms)
    00:12.002  ana #1       is disappointed by home: wish 2 (age 2.407s, delay 2ms, behind)
    00:12.002  ana #1       asks lab, expecting wish 1 (age 104ms, delay 213ms)
    00:12.218  ana #1     MET wish 1, steady notes under 1m old within 500ms, from lab (age 110ms, delay 218ms): "do not thaw"

Ana's *mark* for a sample is the winner among the notes that she has saved by `write` or been handed.
A reply is *behind* if the mark that she had when the read began beats its note, or if she had a mark
and it has no note. It can then only meet a wish that isn't steady, and her client counts the site
that saved the mark as the quickest. Her writes always beat her mark, whatever the clocks say.

## Retiring a writer

A writer that's switched off ages everybody's notes, since it might have made an edit. If its work is
over, `retire` it:

    tmp/fresh - <<'END'
    writer lab
    writer osaka
    link lab osaka 100ms
    reader ana at lab wants under 1m within 500ms, any
    at 1s edit osaka quartz mounted
    at 1m crash osaka for 6h
    at 3m read ana quartz
    at 4m retire osaka
    at 5m read ana quartz
    at 6m edit osaka quartz thawed
    END

    00:01.000  osaka      saves quartz: "mounted"
    01:00.000  osaka      crashes for 6h
    03:00.000  ana #1     reads quartz
    03:00.000  ana #1       asks lab, expecting wish 2 (age 1m53.525s, delay 2ms)
    03:00.002  ana #1     MET wish 2, any notes within 10s, from lab (age 2m3.525s, delay 2ms): "mounted"
    04:00.000  osaka      retires as a writer
    05:00.000  ana #2     reads quartz
    05:00.000  ana #2       asks lab, expecting wish 1 (age 1ms, delay 2ms)
    05:00.002  ana #2     MET wish 1, notes under 1m old within 500ms, from lab (age 1ms, delay 2ms): "mounted"
    06:00.000  osaka      has retired, so an edit to quartz is REFUSED

Every site is told at once, even one that's down or cut off, and no crash undoes it. A replica that
holds all of the retired site's edits leaves it out of its age. The site refuses every later `edit`
and `write`, and carries on as a mirror. At least one writer must remain.

## Limits

- A replica that lacks one of a retired site's edits still counts that site in its age, as its notes
  may be out of date. So leave the site on until another has heard its last edit and saved it.
- An age that's below zero on arrival, with `skew` added, gives a wrong clock away, and counts as
  unknown. A wrong clock that leaves the age at zero or more can still give a false label, which the
  audit reports.
- A client asks a stand-in while it still expects one to meet a wish. That goes by estimates, so a
  short wish can still be missed when they're wrong.
- A very short fallback can lower a label when nothing is wrong. With `under 1m within 5s, any within
  10ms`, a stale answer from nearby is handed over at 10ms, though a healthy replica 400ms away would
  have met wish 1. A longer `within` avoids that.
- A client can't tell that a replica is behind until it replies. So give a steady wish enough time to
  ask another after that.
- With an answer in hand, a client asks again after one late or lost message, if there's time. After
  two misses in a row it gives up on that replica, however long the higher wish has left.
- Of two edits to a note, one wins whole, and nobody is told of the other. The writers' clocks decide
  which, so a clock that's ahead, even within `skew`, can make the earlier edit win.
- A replica whose saves always fall between a restart and its first news keeps none of that news
  through a crash. Only a save that falls due while it's down is made up.

## Writing a scenario

Name a file, or `-` for standard input:

    tmp/fresh - <<'END'
    writer lab
    mirror home
    link lab home 100ms
    reader ana at home wants under 1m within 500ms, any
    at 1s edit lab quartz mounted at 100 K
    at 20s cut lab home for 2m
    every 1m from 30s to 3m read ana quartz
    END

Each line is one statement, or a comment that starts with `#`. Declare a name before you use it. A
TIME is written as `500ms`, `1.5s` or `2m30s`, and a PERCENT as `5%`.

| Statement | Meaning |
|-|-|
| `writer SITE` | A site with a replica that takes edits |
| `mirror SITE` | A site with a replica that only passes them on |
| `link SITE SITE TIME` | A link, with its delay in one direction |
| `reader NAME at SITE wants WISH, WISH...` | A reader, who can ask that site and those linked to it |
| `clock NAME ahead TIME`, or `behind` | A site's or a reader's clock is wrong by this much |
| `set NAME VALUE` | One of the settings below |
| `at TIME ACTION` | Something happens once |
| `every TIME from TIME to TIME ACTION` | It happens repeatedly |

A WISH is `under TIME` or `any`, which may be followed by `within TIME`. Without that, it waits for
`patience`. Any wish may begin with `steady`. An ACTION is one of:

    edit SITE SAMPLE TEXT
    write READER SITE SAMPLE TEXT
    read READER SAMPLE
    crash SITE for TIME
    cut SITE SITE for TIME
    slow SITE SITE by TIME for TIME
    lose PERCENT for TIME
    retire SITE

| Setting | Default | Meaning |
|-|-|-|
| `sync` | 5s | How often a replica pulls news from those linked to it |
| `save` | 30s | How often it saves that news. A crash loses the rest. If it's down for a save, it saves after its next news |
| `probe` | 10s | How often a reader measures each replica |
| `patience` | 10s | The delay of a wish that has no `within` |
| `skew` | 0s | How far apart readers assume that two clocks may be |
| `loss`, `duplicates` | 0% | The share of messages between sites that are lost, or arrive twice |
| `jitter` | 20% | How much longer than its link's delay a message may take |

The time that a run takes grows with the time that it simulates. A day at twelve sites, with 200,000
reads, takes a few seconds, even with one very slow link. It can take minutes if thousands of `lose`
actions overlap, or if a replica keeps crashing before it has saved any news.

## What's proved

The proofs are about the rules that one client or one replica follows, in the calls that return. They
don't cover the simulator that makes those calls. They show that a label is the best that the replies
support. That a client asks the right replicas, at the right times, is only tested.

A reader's client (src/reader.stet, src/search.stet and src/reads.stet):

- A read weighs every reply that reaches it before it ends. It keeps the freshest, and the freshest
  that isn't behind, so no reply takes away a wish that another met. Of two of unknown age, it
  prefers one with a note. A reply changes no other read.
- A reply whose age is below zero on arrival counts as one of unknown age, however long it's held.
  Any other keeps its age.
- A reader is never handed "no note" with an unknown age. Such a reply meets no wish.
- A label is the highest wish that a kept reply meets, after the whole wait. The note and age that
  are handed over are that reply's. A read fails only if no reply meets a wish, and then only once
  its longest wish has run out.
- A mark is the winner among the notes that the client has handed over or been told were saved.
  Nothing else changes it, and it's never lost or lowered.
- A note that's labeled steady is the same as, or wins over, the reader's mark when the read began.
  So it isn't "no note" if she had a mark. This assumes nothing about clocks or replicas. For a reader
  with no steady wish, no reply is behind.
- A read that hasn't ended always has a timer set. That's due no later than its longest wish allows,
  and before the answer in hand would lose its label. A read that has ended stays ended.
- A reply only ever ends a read with its first wish. Any other ending is left to a timer. That the
  timer comes after the other replies of its millisecond, so that they count too, is only tested.
- With no answer in hand, a read plans to wait into the second half of its longest wish only once it
  has asked every replica, and then only until one is due another try.
- With no answer in hand, a read never waits until it's too late for every *stand-in*. That's a
  replica that it has measured, hasn't asked and expects to meet a wish. This goes by the client's
  estimates, right or wrong.
- A read doesn't settle for an answer that would keep, while a higher wish has time left and a replica
  that it has measured is expected to meet one, if asked when its pause is over. That leaves out the
  replicas that have replied to this read. Keeping track of those is only tested.

A replica (src/replica.stet and src/feeds.stet):

- It answers with the winner among the edits that it holds to the sample that was asked for. There's
  no note only if it holds no such edit.
- It's as fresh as its oldest news from any writer, and its age is unknown until it has heard from
  them all. It leaves a retired writer out just when it holds as many edits as that writer was
  announced to have made.
- A writer can *vouch* that it has made no other edits so far. That brings its news of itself up to
  the time on its clock.
- It sends a peer all that the peer lacks, and takes in all that it hears, unless that would leave a
  gap. So one pull that gets through, with no crash in between, leaves it lacking nothing that its
  peer had.
- An edit is saved as it's made. It wins over the note that its site was showing, and over the mark
  that comes with it, if any. It counts as made at the time on its writer's clock, or just late
  enough to win over those.
- A save keeps all the news that it holds, and a crash goes back to exactly that. Nothing that a
  replica does loses a saved edit, or leaves it unsaved.
- Once it's told of a retirement, nothing that it does undoes that, not even a crash. Being told
  changes no note.
- Once it's told of its own retirement, it never makes another edit. This one is proved of the
  simulator's calls too.

These last ones assume that news comes from other replicas unaltered, though it may be lost, late or
repeated, that a retirement is announced with the true number of edits, and that clocks never run
backward:

- A replica never says that it's up to date as of some time while it lacks an edit from before then.
  Nor does it show a note that nobody wrote.
- So a note that's labeled "under a minute old" is the same as, or wins over, every edit to it from
  a minute ago or more. The same goes for every edit older than the age that it's given, under any
  wish. This also assumes that clocks are within `skew`.
- Two replicas that hold as many edits from each writer show the same notes. This also assumes that
  a writer's edits to one note never count as made at the same time.

## What's only tested

- That the simulator connects the nodes properly: it delivers each reply, wakes each read on time,
  saves on time, makes up a missed save, and makes a crash forget the rest. Also that a client asks
  for the right sample, and that all sites agree once the trouble is over. src/simulation.tests checks
  these on generated scripts of losses, crashes, slow links and wrong clocks. It judges each read by
  the replies that reached it and the edits that were really made.
- That the simulator keeps each writer's edits in order. News on its way only refers to those, and
  given that, it's proved to arrive as it was sent (src/parcels.stet).
- That the simulator gives a reader's mark to the writer, tells her client what was saved, and leaves
  marks alone in a crash or a refused write. The generated scripts judge each steady label and each
  write by all that its reader had saved or been handed.
- That the simulator tells every replica of a retirement, with the true number of edits. Generated
  scripts retire writers that are down with edits that nobody else has.
- That the mark's site counts as the quickest once a reply has been behind.
- That a client sends the requests that it plans, and wakes when it planned to ask another. Also whom
  it asks and when: the estimates, the order and the pauses. So it's only tested that a read can't
  fail if a replica can meet its longest wish in half of the time, or because of one silent first
  choice when the other estimates are right and no stand-in is behind or lacks both age and note.
- That a probe's impossible age counts as unknown, and that a stand-in which a probe finds is passed
  on to the reads that are waiting.
- That crashes don't get slower as edits pile up, nor messages as cuts, slowdowns or late news do.
- That the same scenario and seed give the same run.
- The scenario's syntax, the network, the audit and what's printed.

## What's checked as it runs

Every run audits each answer against the true time and edits: its wish's age and delay, and the age
that's printed. It checks a steady label against its own record of what that reader had saved or been
handed. Every age that a client works out is checked not to be negative, and every retirement to
leave a writer. Those checks would stop the program, as would those on overflow and indexes.
