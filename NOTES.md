# Notes

## Rules that must always hold

1. My answer is labeled with the highest wish on my list that its evidence and my whole wait
   satisfy, never a higher one and never a lower one.
2. If I'm told that notes are under a minute old, no edit that was made a minute ago or more, at any
   site, is missing from them. Nor is any edit older than the age that I'm told, under any wish. A
   replica is only as fresh as its oldest news from any writer, apart from a retired one whose edits
   it holds in full.
3. If none of my wishes is met, I'm told that the read failed, and I get no notes. Every read ends
   once, no later than my longest wish allows.
4. An answer that meets one of my wishes is never lost or downgraded while my client tries for a
   better one, whether by asking again or by a fresher reply that's behind. My label is the highest
   wish met by any reply that reached me by the end of my read's last millisecond, in whatever order
   they came.
5. An edit that was saved is never lost, whatever crashes, and once the network works again every
   replica shows the same notes.
6. The same scenario and seed always print the same run.
7. I'm never handed "no note" with an unknown age. Such a reply is no evidence for any wish.
8. No age that I'm shown is negative. If a reply's or a probe's age, with `skew` added, is below zero
   when it reaches me, it's unknown, however long it's held. An age of exactly zero is known.
9. If my client's estimates of a stand-in are right, and it can meet one of my wishes, one silent
   first choice doesn't make my read fail. A stand-in is relied on to be steady, so if it turns out
   to be behind, a short steady wish can run out though the mark's site could have met it.
10. A note that's labeled steady is the same as, or wins over, every note of that sample that I saved
    or was handed before my read began, whatever is lost or crashes, and however wrong the clocks are.
11. My write never loses to a note that I saved or was handed before it.
12. A retired site never saves another edit, whatever crashes.

## Other rules that a user would notice

- "Under" leaves out the limit itself, and "within" includes it.
- Each node has its own clock, which never runs backward. Readers are told `skew`, and add it to
  every age.
- Age and delay are measured when the answer is handed over, so they include any time that it was
  held while the client tried for a better one.
- A writer that's down or cut off makes every replica age, even if it has edited nothing, until
  it retires.
- Every replica knows of a retirement at once, with no message, even one that's down or cut off, and
  no crash undoes it. Clients only learn the new ages from probes and replies.
- A replica that lacks any edit of a retired writer's, to any sample, counts that writer in its age as
  before. So a crash that loses one of those edits brings the writer back into that replica's age,
  until it has heard the edit again.
- A retired site refuses an `edit` or a `write` as retired, even while it's down. It carries on as a
  mirror, and the notes that it saved win or lose as before. Retiring it again prints the same line,
  and changes nothing.
- A script can't retire a mirror, or every writer, however far apart the times are.
- A replica that has never heard from some writer that it counts has an unknown age, and can only meet
  `any`. It's expected to, but does so only if it has the note. "No note" with a known age is an answer.
- Of the replies that meet the label's wish, the freshest is handed over, and any known age beats an
  unknown one. Of two of unknown age, one with a note beats one without. Otherwise it's the first.
  A failed read tells of the freshest of all its replies.
- A read ends on the first reply that meets wish 1. Any other ending waits for the rest of that
  millisecond's replies, and then the read looks at the estimates again.
- Of two edits to a note, the later by its writer's clock wins, and a tie goes to the writer that
  was declared later. But an edit always beats the note that its own site was showing, and if
  that note's time wasn't earlier, the edit counts as made 1ms after it.
- An edit is made at its own site, with no message. If that replica is down, it's refused and isn't
  tried again. Runs of spaces in its text become one space.
- A `write` is an edit that a reader makes, at any writer, linked to her site or not. It beats her mark
  as well as its site's note, in the same way, even if she has no steady wish.
- A reader's mark for a sample is the winner among the notes that she has saved or been handed, under
  any wish. Refused writes, and replies that aren't handed over, don't count. No crash loses a mark,
  and readers don't share them.
- A read goes by the mark as it was when it began. A reply is behind if that mark beats its note, or
  if there's a mark and it has no note. It then meets no steady wish, but can meet the others. For a
  reader with no steady wish, no reply is behind.
- Only a save that falls due while the replica is down is made up. That happens right after its next
  news, even if it crashes again or has a regular save before that. Any reply to a pull is news, even
  one that adds nothing. This prints nothing, and regular saves keep their times.
- Only replicas crash. A site's readers and links keep working while its replica is down.
- A message between a reader and its own site takes 1ms, and is never lost.
- A client asks the replica that it expects to meet the highest wish, then the one with the fewest
  missed replies, and then the quickest. After two misses in a row, a replica is a last resort.
- A replica is expected to meet a steady wish whenever it's expected to meet the rest of it. Once any
  reply to a read has been behind, the site where the mark was saved counts as the quickest in that
  order, if the reader can ask it. Its timing still goes by its real estimate.
- With nothing in hand, a client keeps trying all the replicas, with growing pauses, until its longest
  wish runs out. So a replica that returns late in the wait may be missed.
- With an answer in hand, it only asks replicas that have sent this read no reply, and that it expects
  to meet a higher wish, in the same order and with the same pauses. One that has missed twice in a
  row is expected to meet nothing, and one that it has never heard from to meet any wish with time left.
- It waits through a pause if that replica, asked when the pause ends, would be expected to meet a
  higher wish. A late reply counts meanwhile, so it waits even if the answer in hand won't last until
  then. That answer is handed over before it lapses.
- Once half of its longest wish has gone, a client no longer waits for one replica before it asks
  the next. So with nothing in hand, it has asked them all by then.
- A stand-in is a replica that the client has measured, hasn't asked and expects to meet a wish. With
  nothing in hand, a client never waits for one replica until no stand-in is left. If its usual wait
  would, it asks one in time for its safety margin, or at once if there's no room for that.
  A read looks at the estimates again on its own replies and timers, and on each reply to a probe.
- A stand-in's answer is handed over before its wish runs out, even if a healthy first choice would
  have met a higher wish later.
- If a stand-in hasn't answered, the next is asked at its last moment. If the first isn't expected by
  then, the next is asked as it would be for a first choice, which can end the read sooner with a
  lower wish.
- A stand-in of unknown age is relied on to meet `any`, so a client may keep it for last. If it then
  has no note, it can be too late for a slower replica that had one.
- In one read, a replica isn't asked again until its last request is overdue and at least 100ms
  old, or for 1s after it has replied.
- A cut, a slowdown or a loss affects the messages that are sent while it lasts. Slowdowns add up.
- Actions at the same time happen in the order of their lines, and before any note that's handed over
  in that millisecond. A run ends when the last action has begun and the last read has ended.
- Each crash that `--crashes` adds lasts from 1s to 1m.
