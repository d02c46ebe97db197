# Notes

## Open questions about the spec

- **How long does "any notes at all" wait?** The spec gives that wish no delay, but a read has to
  end. A wish that names no delay gets the scenario's `patience`, which is 10s unless it's set.
- **Whose clock says how old notes are?** Each node has its own. Readers are told how far apart two
  clocks may be (`skew`, 0 unless it's set), and add that to every age. Clocks never run backward.
- **Is "there's no note on that sample" an answer?** It's taken to be one, and is labeled like any
  other. So a replica that has heard nothing yet can meet "any notes at all" with it.
- **What if two sites edit one note?** An edit replaces the whole note, and one of the two wins
  everywhere. Texts aren't merged.

## Rules that must always hold

1. My answer is labeled with the highest wish on my list that its evidence and my whole wait
   satisfy, never a higher one and never a lower one.
2. If I'm told that notes are under a minute old, no edit that was made a minute ago or more, at any
   site, is missing from them. A replica is only as fresh as its oldest news from any writer.
3. If none of my wishes is met, I'm told that the read failed, and I get no notes. Every read ends
   once, no later than my longest wish allows.
4. An answer that meets one of my wishes is never lost or downgraded while my client tries for a
   better one.
5. An edit that was saved is never lost, whatever crashes, and once the network works again every
   replica shows the same notes.
6. The same scenario and seed always print the same run.
