# Notes

README.md explains the terms here, such as mark, behind, answer in hand and stand-in.

## Rules that must always hold

1. My answer is labeled with the highest wish on my list that its evidence and my whole wait satisfy,
   never a higher one and never a lower one. That's the highest wish met by any reply that reached me
   by the end of my read's last millisecond, in whatever order they came. So no answer is lost or
   downgraded while my client tries for a better one, by asking again or by a fresher reply that's
   behind.
2. If I'm told that notes are under a minute old, no edit that was made a minute ago or more, at any
   site, is missing from them. Nor is any edit older than the age that I'm told, under any wish. A
   replica is only as fresh as its oldest news from any writer, apart from a retired one whose edits
   it holds in full.
3. If none of my wishes is met, I'm told that the read failed, and I get no notes. Every read ends
   once, no later than my longest wish allows.
4. No age that I'm shown is negative. If a reply's or a probe's age, with `skew` added, is below zero
   when it reaches me, it's unknown, however long it's held. An age of exactly zero is known.
5. I'm never handed "no note" with an unknown age. Such a reply is no evidence for any wish.
6. If my client's estimates of a stand-in are right, and it can meet one of my wishes, one silent
   first choice doesn't make my read fail. A stand-in is relied on to be steady, and to meet `any` if
   its age is unknown. So if it turns out to be behind, or to have neither age nor note, a short wish
   can run out though a slower replica could have met it.
7. A note that's labeled steady is the same as, or wins over, every note of that sample that I saved
   or was handed before my read began, whatever is lost or crashes, and however wrong the clocks are.
   Nor does my write ever lose to a note that I saved or was handed before it.
8. An edit that was saved is never lost, whatever crashes, and once the network works again every
   replica shows the same notes.
9. A retired site never saves another edit, whatever crashes.
10. The same scenario and seed always print the same run.

## Other rules that a user would notice

### Answers

- A reply of unknown age can only meet `any`, and only if it has the note. "No note" with a known age
  is an answer.
- Of the replies that meet the label's wish, the freshest is handed over, and any known age beats an
  unknown one. Of two of unknown age, one with a note beats one without. Otherwise it's the first.
  A failed read tells of the freshest of all its replies.
- A read ends on the first reply that meets wish 1. Any other ending waits for the rest of that
  millisecond's replies, and then the read looks at the estimates again.

### Whom a client asks, and when

- A client only learns from probes and replies, even of a retirement. A read looks at the estimates
  again on its own replies and timers, and on each reply to a probe.
- A replica is expected to meet a steady wish whenever it's expected to meet the rest of it, and to
  meet `any` if its age is unknown. One that has missed twice in a row is expected to meet nothing,
  and one that has never been heard from to meet any wish with time left.
- A client asks the replica that it expects to meet the highest wish, then the one with the fewest
  missed replies, and then the quickest. Counting the mark's site as the quickest only changes that
  order, and not how long the client waits for it.
- In one read, a replica isn't asked again until its last request is overdue and at least 100ms old,
  or for 1s after it has replied. The pauses grow as the read goes on.
- With nothing in hand, a client keeps trying all the replicas until its longest wish runs out. Once
  half of that time has gone, it no longer waits for one before it asks the next.
- With an answer in hand, it only asks replicas that have sent this read no reply, and that it expects
  to meet a higher wish. It waits through a pause if that would be so when the pause ends. A late reply
  counts meanwhile, so it waits even if the answer in hand won't last until then. That answer is handed
  over before it lapses.
- With nothing in hand, if the usual wait for one replica would leave no stand-in, the client asks one
  in time for its safety margin, or at once if there's no room for that. If that one hasn't answered,
  the next is asked at its last moment. But if the first isn't expected by then, the next is asked with
  its margin too, which can end the read sooner with a lower wish.

### Edits and saves

- Of two edits to a note, the later by its writer's clock wins, and a tie goes to the writer that was
  declared later. An edit that has to beat its site's note or its author's mark, and isn't later,
  counts as made 1ms after it.
- An edit is made at its own site, with no message, and one that's refused isn't tried again. Runs of
  spaces in its text become one space.
- A retired site gives that as its reason for refusing, even while it's down. Retiring it again prints
  the same line, and changes nothing.
- A save that fell due while the replica was down is made up right after its next news, even if it
  crashes again or has a regular save before that. Any reply to a pull is news, even one that adds
  nothing.

### Time and the network

- Each node has its own clock, which never runs backward.
- A message between a reader and its own site takes 1ms, and is never lost.
- A cut, a slowdown or a loss affects the messages that are sent while it lasts. Slowdowns add up.
- Actions at the same time happen in the order of their lines, and before any note that's handed over
  in that millisecond. A run ends when the last action has begun and the last read has ended.
