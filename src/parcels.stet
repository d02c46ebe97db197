// News on its way through the simulated network. A slow link carries the same edits thousands of
// times at once, so a parcel only says where they are in their writer's history.
import ./feeds { Batch, Edit }
import ./millis { Millis }

pub type Parcel { first: Size, count: Size, through: Millis? }

pub fn Parcel.new(batch: Batch) -> Parcel {
  Parcel { first: batch.first, count: batch.edits.size, through: batch.through }
}

// `history` has every edit that the writer has made so far.
pub fn Parcel.open(self, history: [Edit]) -> Batch {
  from history
  claim never allocates

  Batch { first: @first, edits: history[@first..@first + @count], through: @through }
}

pub proof fn news_arrives_as_it_was_sent(batch: Batch, history: List<Edit>) {
  require batch.is_true_to(history)

  claim Parcel(batch).open(history) == batch
}
