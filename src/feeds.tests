fn edit_at(made_at: Millis) -> Edit {
  Edit { sample: "quartz", text: "at {made_at}", writer: 0, made_at, version: made_at }
}

fn edits_at(times: [Millis]) -> List<Edit> { times.map(edit_at) }

fn batch(first: Size, edits: [Edit], through: Millis) -> Batch { Batch { first, edits, through } }

fn Feed.times(self) -> List<Millis> { @edits.map(change => change.made_at) }

test "repeated, overlapping and late batches add each edit once" {
  var feed = Feed.new()
  feed.add(batch(0, edits_at([1, 2]), 5))
  feed.add(batch(1, edits_at([2, 7]), 9))
  feed.add(batch(0, edits_at([1, 2]), 5))
  expect feed.times() == [1, 2, 7] and feed.through == 9
  expect feed.winner("quartz") == edit_at(7)
}

test "a batch that leaves a gap brings neither edits nor freshness" {
  var feed = Feed.new()
  feed.add(batch(1, edits_at([2]), 5))
  expect feed.edits.is_empty() and feed.through is none
}

test "a peer is sent only what it lacks" {
  var feed = Feed.new()
  feed.add(batch(0, edits_at([1, 2]), 5))
  expect feed.batch_after(1) == batch(1, edits_at([2]), 5)
  expect feed.batch_after(9) == batch(2, edits_at([]), 5)
}

test "a crash takes the edits, the note and the freshness back to the last save" {
  var feed = Feed.new()
  feed.add(batch(0, edits_at([1]), 2))
  feed.save()
  feed.add(batch(1, edits_at([3]), 4))
  feed.crash()
  expect feed.times() == [1] and feed.through == 2
  expect feed.winner("quartz") == edit_at(1)
}
