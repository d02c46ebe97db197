// What one replica knows of one writer's edits.
//
// The claims here speak of a writer's `history`, which is every edit that it has made or will make,
// in order. They say that a feed never vouches for a time unless it has all the edits before it.
import ./millis { Millis }

// A position in the list of all writers, which every replica knows.
pub type Writer = Size

// Replaces the whole note on one sample.
pub data Edit {
  sample: Text,
  text: Text,
  writer: Writer,
  made_at: Millis,  // by the writer's clock
  version: Int,     // Of two edits to a note, the higher version wins.
}

pub fn Edit.beats(self, other: Edit) -> Bool {
  // The claims about winners lean on this, so it's pinned down here.
  claim result == ((@version, @writer) > (other.version, other.writer))

  @version > other.version or (@version == other.version and @writer > other.writer)
}

// A writer's edits from position `first` on. Together with the earlier ones, they include all that
// it made before its clock read `through`.
pub data Batch { first: Size, edits: List<Edit>, through: Millis? }

pub type Feed {
  pub readonly edits: List<Edit> = [],
  pub readonly through: Millis? = none,  // It's none until there has been news from the writer.
  pub readonly winners: Map<Text, Edit> = Map(),  // by sample
  pub readonly saved_count: Size = 0,
  pub readonly saved_through: Millis? = none,
}
  claim @saved_count <= @edits.size
  claim are_winners(@winners, @edits)
  claim are_drawn_from(@winners, @edits)

pub spec fn are_winners(winners: Map<Text, Edit>, edits: [Edit]) -> Bool {
  every change in edits {
    winners.get(change.sample) is some(winner) and not change.beats(winner)
  }
}

// Whether each winner is one of the edits, and is filed under its own sample.
pub spec fn are_drawn_from(winners: Map<Text, Edit>, edits: [Edit]) -> Bool {
  every sample, winner in winners { winner.sample == sample and edits.has(winner) }
}

// Whether the first `count` edits include all those that were made before `through`.
pub spec fn reaches(history: [Edit], count: Int, through: Millis?) -> Bool {
  if count < 0 or count > history.size { return false }
  time = through else return true
  every i in count..history.size { history[i].made_at >= time }
}

pub spec fn Feed.is_true_to(self, history: [Edit]) -> Bool {
  reaches(history, @edits.size, @through)
    and reaches(history, @saved_count, @saved_through)
    and every i in 0..@edits.size { @edits[i] == history[i] }
}

pub spec fn Batch.is_true_to(self, history: [Edit]) -> Bool {
  reaches(history, @first + @edits.size, @through)
    and every i in 0..@edits.size { @edits[i] == history[@first + i] }
}

pub fn Feed.new() -> Feed {
  claim every history: List<Edit> { result.is_true_to(history) }
  claim result.edits.is_empty() and result.through is none

  Feed {}
}

// Returns what a peer lacks if it holds `count` of this writer's edits.
pub fn Feed.batch_after(self, count: Size) -> Batch {
  claim every history: List<Edit> {
    if @is_true_to(history) { result.is_true_to(history) }
  }

  first = min(count, @edits.size)
  Batch { first, edits: copy @edits[first..], through: @through }
}

// Batches may be lost, repeated or reordered. One that would leave a gap is ignored, along with its
// time, which happens if this replica has crashed since it asked.
pub fn Feed.add(edit self, batch: Batch) {
  claim every history: List<Edit> {
    if (old self).is_true_to(history) and batch.is_true_to(history) { @is_true_to(history) }
  }

  claim if batch.first == (old @edits).size { @edits == old @edits + batch.edits }

  if batch.first > @edits.size { return }

  held = @edits.size - batch.first
  for change in batch.edits[min(held, batch.edits.size)..] {
    keep_if_winner(edit @winners, change)
    @edits.push(change)
  }

  if batch.through is some(time) { @through = max(time, @through else time) }
}

fn keep_if_winner(edit winners: Map<Text, Edit>, change: Edit) {
  if winners.get(change.sample) is some(winner) and not change.beats(winner) { return }
  winners[change.sample] = change
}

pub fn Feed.save(edit self) {
  claim every history: List<Edit> {
    if (old self).is_true_to(history) { @is_true_to(history) }
  }

  claim @edits == old @edits and @saved_count == @edits.size

  @saved_count = @edits.size
  @saved_through = @through
}

// Goes back to the last save. The time goes back with the edits, or it would vouch for lost ones.
pub fn Feed.crash(edit self) {
  claim every history: List<Edit> {
    if (old self).is_true_to(history) { @is_true_to(history) }
  }

  claim @edits == (old @edits)[..old @saved_count]

  @edits.truncate(@saved_count)
  @through = @saved_through
  @winners.clear()
  for change in @edits { keep_if_winner(edit @winners, change) }
}
