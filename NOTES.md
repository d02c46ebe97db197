# Notes

## Open questions about the spec

- **Is a short fallback worth a lower label when nothing is wrong?** With `under 1m within 5s, any
  within 10ms`, the stand-in is asked at once, and its answer has to be handed over at 10ms. So the
  reader gets wish 2, though a healthy replica 400ms away would have met wish 1.
- **Does a stand-in need a stand-in of its own?** A client mustn't wait away its last unasked
  replica, and yet a read that already asks a stand-in in time keeps its timing. So the next is asked
  at its last moment, if the first hasn't answered by then. If the first isn't expected by then, the
  next is asked as it would be for a first choice, which can end the read sooner with a lower wish.
- **Should a stand-in of unknown age be relied on?** It's expected to meet `any`, so a client may keep
  it for last. If it then has no note, it can be too late for a slower replica that had one.

## Rules that must always hold

1. My answer is labeled with the highest wish on my list that its evidence and my whole wait
   satisfy, never a higher one and never a lower one.
2. If I'm told that notes are under a minute old, no edit that was made a minute ago or more, at any
   site, is missing from them. Nor is any edit older than the age that I'm told, under any wish. A
   replica is only as fresh as its oldest news from any writer.
3. If none of my wishes is met, I'm told that the read failed, and I get no notes. Every read ends
   once, no later than my longest wish allows.
4. An answer that meets one of my wishes is never lost or downgraded while my client tries for a
   better one.
5. An edit that was saved is never lost, whatever crashes, and once the network works again every
   replica shows the same notes.
6. The same scenario and seed always print the same run.
7. I'm never handed "no note" with an unknown age. Such a reply is no evidence for any wish.
8. No age that I'm shown is negative. If a reply's or a probe's age, with `skew` added, is below zero
   when it reaches me, it's unknown, however long it's held. An age of exactly zero is known.
9. If my client's estimates of a stand-in are right, and it can meet one of my wishes, one silent
   first choice doesn't make my read fail.

## Other rules that a user would notice

- "Under" leaves out the limit itself, and "within" includes it.
- Each node has its own clock, which never runs backward. Readers are told `skew`, and add it to
  every age.
- Age and delay are measured when the answer is handed over, so they include any time that it was
  held while the client tried for a better one.
- A writer that's down or cut off makes every replica age, even if it has edited nothing.
- A replica that has never heard from some writer has an unknown age, and can only meet `any`.
  It's expected to, but does so only if it has the note. "No note" with a known age is an answer.
- Of two replies, the fresher is kept, and any known age beats an unknown one. Of two of unknown age,
  one with a note beats one without. Otherwise the first is kept.
- Of two edits to a note, the later by its writer's clock wins, and a tie goes to the writer that
  was declared later. But an edit always beats the note that its own site was showing, and if
  that note's time wasn't earlier, the edit counts as made 1ms after it.
- An edit is made at its own site, with no message. If that replica is down, it's refused and isn't
  tried again. Runs of spaces in its text become one space.
- Only replicas crash. A site's readers and links keep working while its replica is down.
- A message between a reader and its own site takes 1ms, and is never lost.
- A client asks the replica that it expects to meet the highest wish, then the one with the fewest
  missed replies, and then the quickest. After two misses in a row, a replica is a last resort.
- With an answer in hand, a client only asks replicas that it hasn't asked and expects to do better.
  With none, it keeps trying them all, with growing pauses, until its longest wish runs out. So a
  replica that returns late in the wait may be missed.
- Once half of its longest wish has gone, a client no longer waits for one replica before it asks
  the next. So with nothing in hand, it has asked them all by then.
- A stand-in is a replica that the client has measured, hasn't asked and expects to meet a wish. With
  nothing in hand, a client never waits for one replica until no stand-in is left. If its usual wait
  would, it asks one in time for its safety margin, or at once if there's no room for that.
  A read looks at the estimates again on its own replies and timers, and on each reply to a probe.
- In one read, a replica isn't asked again until its last request is overdue and at least 100ms
  old, or for 1s after it has replied.
- A cut, a slowdown or a loss affects the messages that are sent while it lasts. Slowdowns add up.
- Actions at the same time happen in the order of their lines. A run ends when the last action has
  begun and the last read has ended.
- Each crash that `--crashes` adds lasts from 1s to 1m.
