// The rules that a replica follows. It's given its clock's reading, and never touches a network.
//
// Replicas pull news from each other, and pass on what they've heard from any writer. A writer's
// silence says nothing, so each one also vouches for the times when it made no edits. That
// stops mattering once it has retired, to a replica that holds all the edits that it made.
import ./feeds { Batch, Edit, Feed, Writer }
import ./millis { Millis }

pub type Replica {
  pub readonly own: Writer?,       // It's none for a mirror, which takes no edits.
  pub readonly feeds: List<Feed>,  // one for each writer

  // How many edits each writer made in all, or none until it retires. A crash doesn't lose these.
  pub readonly final_counts: List<Size?>,

  // Whether it was down when a save fell due, and has heard no news since.
  pub readonly owes_save: Bool = false,
}
  claim @final_counts.size == @feeds.size
  claim any count in @final_counts { count is none }  // At least one writer remains.
  claim every method { @own == old @own and @feeds.size == (old @feeds).size }

  // Nothing that a replica does can lose a saved edit, or leave it unsaved.
  claim every method {
    every writer, feed in old @feeds { @feeds[writer].keeps_saved_edits_of(feed) }
  }

  // Nor can it undo a retirement.
  claim every method {
    every writer, count in old @final_counts { count is none or @final_counts[writer] == count }
  }

// A note, or none if the sample has none, which reflects every edit made before `as_of`.
pub data Answer { note: Edit?, as_of: Millis? }

// `histories` has, for each writer, every edit that it has made or will make.
pub spec fn Replica.is_true_to(self, histories: [List<Edit>]) -> Bool {
  histories.size == @feeds.size
    and every writer in 0..@feeds.size { @feeds[writer].is_true_to(histories[writer]) }
    and every writer, count in @final_counts { count is none or count == histories[writer].size }
}

// Whether `writer` has retired, and this replica holds as many edits as it was said to have made.
pub spec fn Replica.is_done_with(self, writer: Size) -> Bool {
  @final_counts[writer] is some(count) and @feeds[writer].edits.size >= count
}

pub spec fn Replica.is_retired_writer(self) -> Bool {
  @own is some(own) and own < @final_counts.size and @final_counts[own] is not none
}

pub spec fn news_is_true_to(news: [Batch], histories: [List<Edit>]) -> Bool {
  histories.size == news.size
    and every writer in 0..news.size { news[writer].is_true_to(histories[writer]) }
}

pub spec fn Replica.holds(self, change: Edit) -> Bool {
  any feed in @feeds { feed.edits.has(change) }
}

// Whether this has taken in `news`, and saved it just if `before` owed a save.
pub spec fn Replica.has_heard(self, before: Replica, news: [Batch]) -> Bool {
  @feeds.size == before.feeds.size
    and news.size == before.feeds.size
    and every writer, feed in before.feeds {
      if before.owes_save {
        @feeds[writer].has_taken_in(feed, news[writer]) and @feeds[writer].is_all_saved()
      } else {
        @feeds[writer].has_heard(feed, news[writer])
      }
    }
}

// Whether this differs from `before` only in what it has of its own edits.
pub spec fn Replica.has_same_news_as(self, before: Replica) -> Bool {
  every writer, feed in before.feeds { @own == writer or identical(@feeds[writer], feed) }
}

pub fn Replica.new(writer_count: Size, own: Writer?) -> Replica {
  require writer_count > 0
  claim every histories: List<List<Edit>> {
    if histories.size == writer_count { result.is_true_to(histories) }
  }

  claim result.own == own and result.feeds.size == writer_count and not result.owes_save
  claim every feed in result.feeds { feed.edits.is_empty() and feed.through is none }
  claim every count in result.final_counts { count is none }

  Replica {
    own,
    feeds: List.filled(writer_count, Feed.new()),
    final_counts: List.filled(writer_count, none),
  }
}

// Records the announcement that `writer` has retired, having made `final_count` edits in all.
pub fn Replica.note_retired(edit self, writer: Writer, final_count: Size) {
  require any other, count in @final_counts { other != writer and count is none }
  claim every histories: List<List<Edit>> {
    if (old self).is_true_to(histories) and histories[writer].size == final_count {
      @is_true_to(histories)
    }
  }

  // The first announcement stands, and no other writer, note or news is touched.
  claim @final_counts[writer] == ((old @final_counts)[writer] else final_count)
  claim every other, count in old @final_counts { other == writer or @final_counts[other] == count }
  claim identical(@feeds, old @feeds) and @owes_save == old @owes_save

  if @final_counts[writer] is none { @final_counts[writer] = final_count }
}

pub fn Replica.has_retired(self) -> Bool {
  claim result == @is_retired_writer()

  @own is some(own) and @final_counts[own] is not none
}

// Whether `writer` counts toward this replica's age. A retired one does for as long as any of its
// edits is missing here, or the notes would be called fresh without that edit.
fn Replica.awaits(self, writer: Writer) -> Bool {
  final_count = @final_counts[writer] else return true
  @feeds[writer].edits.size < final_count
}

// Returns the time of the oldest news from any writer that it awaits, or none if one of those has
// never been heard from.
pub fn Replica.as_of(self) -> Millis? {
  require @feeds.size > 0
  claim (result is none)
    == any writer, feed in @feeds { not @is_done_with(writer) and feed.through is none }
  claim if result is some(oldest) {
    every writer, feed in @feeds {
      @is_done_with(writer) or (feed.through is some(time) and oldest <= time)
    }
  }

  claim if result is some(oldest) {
    any writer, feed in @feeds { not @is_done_with(writer) and feed.through == oldest }
  }

  var oldest: Millis? = none
  for writer, feed in @feeds {
    invariant every earlier in 0..writer {
      @is_done_with(earlier)
        or (@feeds[earlier].through is some(heard) and oldest is some(least) and least <= heard)
    }

    if not @awaits(writer) { continue }
    time = try feed.through
    oldest = min(time, oldest else time)
  }

  oldest else panic("at least one writer remains")
}

// Returns the winning edit among those that this replica holds.
fn Replica.note(self, sample: Str) -> Edit? {
  claim every feed in @feeds {
    if feed.winner(sample) is some(winner) { result is some(note) and not winner.beats(note) }
  }

  claim if result is some(note) { note.sample == sample and @holds(note) }

  var note: Edit? = none
  for feed in @feeds {
    winner = feed.winner(sample) else continue
    if note is some(best) and not winner.beats(best) { continue }
    note = winner
  }

  note
}

// Call `vouch` first, or a writer will seem no fresher than its own last edit.
pub fn Replica.answer(self, sample: Str) -> Answer {
  claim result.as_of == @as_of()

  // The note is an edit that this replica holds, to the sample that was asked for.
  claim if result.note is some(note) { note.sample == sample and @holds(note) }

  // It's the winner among those, and there's no note only if there are none.
  claim every feed in @feeds {
    every change in feed.edits {
      if change.sample == sample { result.note is some(note) and not change.beats(note) }
    }
  }

  // Somebody wrote it.
  claim every histories: List<List<Edit>> {
    if @is_true_to(histories) and result.note is some(note) {
      any history in histories { history.has(note) }
    }
  }

  // No edit from before `as_of`, by any writer, retired or not, is missing from the note.
  claim every histories: List<List<Edit>> {
    if @is_true_to(histories) and result.as_of is some(as_of) {
      every history in histories {
        every change in history {
          if change.sample == sample and change.made_at < as_of {
            result.note is some(note) and not change.beats(note)
          }
        }
      }
    }
  }

  Answer { note: @note(sample), as_of: @as_of() }
}

// Records that this replica has all of its own edits so far. That stays true as long as its clock
// never runs backward, which is what `reaches` says below.
pub fn Replica.vouch(edit self, now: Millis) {
  claim every histories: List<List<Edit>> {
    if (old self).is_true_to(histories)
        and @own is some(own)
        and feeds.reaches(histories[own], (old @feeds)[own].edits.size, now) {
      @is_true_to(histories)
    }
  }

  // A writer's own news is then at least as late as `now`, and nothing else changes.
  claim if @own is some(own) {
    feeds.is_later_of(@feeds[own].through, (old @feeds)[own].through, now)
      and @feeds[own].edits == (old @feeds)[own].edits
  }

  claim @has_same_news_as(old self) and @final_counts == old @final_counts
  claim @owes_save == old @owes_save

  // A mirror has nothing to vouch for.
  claim if @own is none { identical(self, old self) }

  own = @own else return
  @feeds[own].add(Batch { first: @feeds[own].edits.size, edits: [], through: now })
}

// Makes an edit, and saves it before anyone can hear of it. Its version is normally the time, but
// always beats the note that it replaces and its author's `mark`, even if those came from a clock
// that's ahead.
pub fn Replica.write(edit self, sample: Str, text: Str, now: Millis, mark: Edit? = none) -> Edit {
  // Every caller has to prove this, so a retired site never saves another edit.
  proved require not @is_retired_writer()
  claim @final_counts == old @final_counts and @owes_save == old @owes_save
  claim if (old self).note(sample) is some(replaced) { result.beats(replaced) }
  claim if mark is some(seen) { result.beats(seen) }

  // The later edit wins, so a version runs ahead of the clock no further than it has to.
  claim result.version == now
    or ((old self).note(sample) is some(replaced) and now < result.version == replaced.version + 1)
    or (mark is some(seen) and now < result.version == seen.version + 1)
  claim result.sample == sample and result.text == text and result.made_at == now
  claim @own == result.writer and @has_same_news_as(old self)
  claim @feeds[result.writer].edits == (old @feeds)[result.writer].edits + [result]
  claim @feeds[result.writer].saved_count == @feeds[result.writer].edits.size
  claim every histories: List<List<Edit>> {
    if (old self).is_true_to(histories)
        and histories[result.writer].get((old @feeds)[result.writer].edits.size) == result {
      @is_true_to(histories)
    }
  }

  writer = @own else panic("a mirror takes no edits")
  var version = now
  if @note(sample) is some(replaced) { version = max(version, replaced.version + 1) }
  if mark is some(seen) { version = max(version, seen.version + 1) }
  change = Edit { sample, text, writer, made_at: now, version }
  edit feed = @feeds[writer]
  feed.add(Batch { first: feed.edits.size, edits: [change], through: none })
  feed.save()
  change
}

// Returns how many edits this replica holds from each writer, to ask a peer for the rest.
pub fn Replica.counts(self) -> List<Size> {
  claim result.size == @feeds.size
  claim every writer, feed in @feeds { result[writer] == feed.edits.size }

  @feeds.map(feed => feed.edits.size)
}

pub fn Replica.news_after(self, counts: [Size]) -> List<Batch> {
  require counts.size == @feeds.size
  claim every histories: List<List<Edit>> {
    if @is_true_to(histories) { news_is_true_to(result, histories) }
  }

  claim result.size == @feeds.size
  claim every writer, feed in @feeds { result[writer].is_rest_of(feed, counts[writer]) }

  List.filled_by(@feeds.size, writer => @feeds[writer].batch_after(counts[writer]))
}

// News stays in memory until the next `save`, unless a missed one has to be made up.
pub fn Replica.hear(edit self, news: [Batch]) {
  require news.size == @feeds.size
  claim every histories: List<List<Edit>> {
    if (old self).is_true_to(histories) and news_is_true_to(news, histories) {
      @is_true_to(histories)
    }
  }

  claim @has_heard(old self, news) and @final_counts == old @final_counts
  claim not @owes_save

  for writer, batch in news { @feeds[writer].add(batch) }
  if @owes_save {
    @save()
    @owes_save = false
  }
}

// Call this in place of `save` while the replica is down. A save at its restart would have nothing
// new to keep, so this one is made up after its next news, whatever saves or crashes come first.
pub fn Replica.note_missed_save(edit self) {
  claim @owes_save and identical(@feeds, old @feeds) and @final_counts == old @final_counts

  @owes_save = true
}

pub fn Replica.save(edit self) {
  claim every histories: List<List<Edit>> {
    if (old self).is_true_to(histories) { @is_true_to(histories) }
  }

  claim every writer, feed in old @feeds { @feeds[writer].has_saved(feed) }
  claim @final_counts == old @final_counts and @owes_save == old @owes_save

  for edit feed in @feeds { feed.save() }
}

// Forgets whatever hasn't been saved.
pub fn Replica.crash(edit self) {
  claim every histories: List<List<Edit>> {
    if (old self).is_true_to(histories) { @is_true_to(histories) }
  }

  claim every writer, feed in old @feeds { @feeds[writer].is_last_save_of(feed) }
  claim @final_counts == old @final_counts and @owes_save == old @owes_save

  for edit feed in @feeds { feed.crash() }
}

// One pull that gets through brings a replica level with its peer, in edits and in freshness.
pub proof fn a_pull_catches_up(before: Replica, peer: Replica, after: Replica, writer: Size) {
  require peer.feeds.size == before.feeds.size, writer < peer.feeds.size
  require after.has_heard(before, peer.news_after(before.counts()))

  claim after.feeds[writer].edits.size
    == max(before.feeds[writer].edits.size, peer.feeds[writer].edits.size)
  claim feeds.is_later_of(
    after.feeds[writer].through,
    before.feeds[writer].through,
    peer.feeds[writer].through,
  )
}

// Whether, of any two different edits to a sample, one beats the other.
pub spec fn has_no_ties(histories: [List<Edit>]) -> Bool {
  every history in histories {
    every other_history in histories {
      every change in history {
        every other in other_history {
          change.sample != other.sample
            or change == other
            or change.beats(other)
            or other.beats(change)
        }
      }
    }
  }
}

// Replicas that have caught up with each other show the same notes, whatever order news came in.
pub proof fn level_replicas_agree(
  a: Replica,
  b: Replica,
  histories: List<List<Edit>>,
  sample: Text,
) {
  require a.is_true_to(histories), b.is_true_to(histories), has_no_ties(histories)
  require histories.size > 0, a.counts() == b.counts()

  claim a.answer(sample).note == b.answer(sample).note

  prove every writer in 0..histories.size { a.feeds[writer].edits == b.feeds[writer].edits }
}
