// What one replica knows of one writer's edits.
//
// The claims here speak of a writer's `history`, which is every edit that it has made or will make,
// in order. They say that a feed never vouches for a time unless it has all the edits before it.
import ./millis { Millis }

// A position in the list of all writers, which every replica knows.
pub type Writer = Size

// Replaces the whole note on one sample.
pub data Edit {
  sample: Text,
  text: Text,
  writer: Writer,
  made_at: Millis,  // by the writer's clock
  version: Int,     // Of two edits to a note, the higher version wins.
}

pub fn Edit.beats(self, other: Edit) -> Bool {
  // The claims about winners lean on this, so it's pinned down here.
  claim result == ((@version, @writer) > (other.version, other.writer))

  @version > other.version or (@version == other.version and @writer > other.writer)
}

// A writer's edits from position `first` on. Together with the earlier ones, they include all that
// it made before its clock read `through`.
pub data Batch { first: Size, edits: [Edit], through: Millis? }

pub type Feed {
  pub readonly edits: List<Edit> = [],
  pub readonly through: Millis? = none,  // It's none until there has been news from the writer.
  pub readonly saved_count: Size = 0,
  pub readonly saved_through: Millis? = none,

  // These are by sample. They're kept apart so that a crash needn't go through the saved edits.
  saved_winners: Map<Text, Edit> = Map(),
  unsaved_winners: Map<Text, Edit> = Map(),
}
  claim @saved_count <= @edits.size
  claim are_winners(@saved_winners, @edits[..@saved_count])
  claim are_winners(@unsaved_winners, @edits[@saved_count..])
  claim are_drawn_from(@saved_winners, @edits[..@saved_count])
  claim are_drawn_from(@unsaved_winners, @edits)
  claim every method { @keeps_saved_edits_of(old self) }

// Whether every edit that `before` had saved is still here, in its place, and still saved.
pub spec fn Feed.keeps_saved_edits_of(self, before: Feed) -> Bool {
  @saved_count >= before.saved_count
    and every i in 0..before.saved_count { @edits[i] == before.edits[i] }
}

pub spec fn are_winners(winners: Map<Text, Edit>, edits: [Edit]) -> Bool {
  every change in edits {
    winners.get(change.sample) is some(winner) and not change.beats(winner)
  }
}

// Whether each winner is one of the edits, and is filed under its own sample.
pub spec fn are_drawn_from(winners: Map<Text, Edit>, edits: [Edit]) -> Bool {
  every sample, winner in winners { winner.sample == sample and edits.has(winner) }
}

// Whether the first `count` edits include all those that were made before `through`.
pub spec fn reaches(history: [Edit], count: Int, through: Millis?) -> Bool {
  if count < 0 or count > history.size { return false }
  time = through else return true
  every i in count..history.size { history[i].made_at >= time }
}

pub spec fn Feed.is_true_to(self, history: [Edit]) -> Bool {
  reaches(history, @edits.size, @through)
    and reaches(history, @saved_count, @saved_through)
    and every i in 0..@edits.size { @edits[i] == history[i] }
}

pub spec fn Batch.is_true_to(self, history: [Edit]) -> Bool {
  reaches(history, @first + @edits.size, @through)
    and every i in 0..@edits.size { @edits[i] == history[@first + i] }
}

// Whether this holds what `before` held, and all that `batch` can add to that, saved or not.
pub spec fn Feed.has_taken_in(self, before: Feed, batch: Batch) -> Bool {
  if batch.first > before.edits.size {
    return @edits == before.edits and @through == before.through
  }

  @edits.size == max(before.edits.size, batch.first + batch.edits.size)
    and (every i in 0..before.edits.size { @edits[i] == before.edits[i] })
    and (every i in before.edits.size..@edits.size { @edits[i] == batch.edits[i - batch.first] })
    and is_later_of(@through, before.through, batch.through)
}

// Whether this is `before` with all that `batch` can add to it, and no other change.
pub spec fn Feed.has_heard(self, before: Feed, batch: Batch) -> Bool {
  if batch.first > before.edits.size { return identical(self, before) }

  @has_taken_in(before, batch)
    and @saved_count == before.saved_count
    and @saved_through == before.saved_through
}

// Having no time at all counts as earlier than any time.
pub spec fn is_later_of(later: Millis?, a: Millis?, b: Millis?) -> Bool {
  match (a, b) {
    (none, _) => later == b
    (_, none) => later == a
    (some(x), some(y)) => later is some(time) and time == max(x, y)
  }
}

pub spec fn Feed.is_all_saved(self) -> Bool {
  @saved_count == @edits.size and @saved_through == @through
}

// Whether this holds the edits and the time that `before` held, and has saved them all.
pub spec fn Feed.has_saved(self, before: Feed) -> Bool {
  @edits == before.edits and @through == before.through and @is_all_saved()
}

// Whether this holds just what `before` had saved, and still has it saved.
pub spec fn Feed.is_last_save_of(self, before: Feed) -> Bool {
  @edits == before.edits[..before.saved_count]
    and @through == before.saved_through
    and @saved_count == before.saved_count
    and @saved_through == before.saved_through
}

// Whether this has every edit of `feed` from position `count` on, and its time.
pub spec fn Batch.is_rest_of(self, feed: Feed, count: Int) -> Bool {
  @first == min(count, feed.edits.size)
    and @edits == feed.edits[@first..]
    and @through == feed.through
}

pub fn Feed.new() -> Feed {
  claim every history: List<Edit> { result.is_true_to(history) }
  claim result.edits.is_empty() and result.through is none

  Feed {}
}

// Returns the winner among this writer's edits to `sample`, or none if there are none.
pub fn Feed.winner(self, sample: Str) -> Edit? {
  claim if result is some(winner) { winner.sample == sample and @edits.has(winner) }
  claim every change in @edits {
    if change.sample == sample { result is some(winner) and not change.beats(winner) }
  }

  saved = @saved_winners.get(sample) else return @unsaved_winners.get(sample)
  if @unsaved_winners.get(sample) is some(unsaved) and unsaved.beats(saved) {
    unsaved
  } else {
    saved
  }
}

// Returns what a peer lacks if it holds `count` of this writer's edits.
pub fn Feed.batch_after(self, count: Size) -> Batch {
  claim every history: List<Edit> {
    if @is_true_to(history) { result.is_true_to(history) }
  }

  claim result.is_rest_of(self, count)

  // A pull that comes hours late asks for hours of edits, so they mustn't be copied.
  claim never allocates

  first = min(count, @edits.size)
  Batch { first, edits: @edits[first..], through: @through }
}

// Batches may be lost, repeated or reordered. One that would leave a gap is ignored, along with its
// time, which happens if this replica has crashed since it asked.
pub fn Feed.add(edit self, batch: Batch) {
  claim every history: List<Edit> {
    if (old self).is_true_to(history) and batch.is_true_to(history) { @is_true_to(history) }
  }

  claim if batch.first == (old @edits).size { @edits == old @edits + batch.edits }
  claim @has_heard(old self, batch)

  if batch.first > @edits.size { return }

  held = @edits.size - batch.first
  for change in batch.edits[min(held, batch.edits.size)..] {
    keep_if_winner(edit @unsaved_winners, change)
    @edits.push(change)
  }

  if batch.through is some(time) { @through = max(time, @through else time) }
}

pub fn keep_if_winner(edit winners: Map<Text, Edit>, change: Edit) {
  if winners.get(change.sample) is some(winner) and not change.beats(winner) { return }
  winners[change.sample] = change
}

pub fn Feed.save(edit self) {
  claim every history: List<Edit> {
    if (old self).is_true_to(history) { @is_true_to(history) }
  }

  claim @has_saved(old self)

  for change in @edits[@saved_count..] { keep_if_winner(edit @saved_winners, change) }
  @unsaved_winners = Map()
  @saved_count = @edits.size
  @saved_through = @through
}

// Goes back to the last save. The time goes back with the edits, or it would vouch for lost ones.
pub fn Feed.crash(edit self) {
  claim every history: List<Edit> {
    if (old self).is_true_to(history) { @is_true_to(history) }
  }

  claim @is_last_save_of(old self)

  @edits.truncate(@saved_count)
  @through = @saved_through
  @unsaved_winners = Map()
}
