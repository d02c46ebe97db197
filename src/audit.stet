// Checks a label against what really happened, which no node can know. It uses the true time and
// every edit that was made, and shares none of the nodes' rules.
import ./feeds { Edit }
import ./millis { Millis }
import ./scenario { ReaderId }
import ./wishes { Wish }

pub type Audit {
  by_sample: Map<Text, List<Made>> = Map(),
  seen: Map<(ReaderId, Text), Standing> = Map(),
}

// `best` is the standing of the winner among this edit and the earlier ones, so it never falls.
type Made { at: Millis, best: Standing }
pub type Standing = (Int, Int)

pub data Finding {
  // The age of the oldest edit that should have replaced the note, or none if the note is current.
  missed_age: Millis?,
  is_kept: Bool,
}

pub fn Audit.new() -> Audit { Audit {} }

fn standing(change: Edit) -> Standing { (change.version, change.writer) }

pub fn Audit.record(edit self, change: Edit, now: Millis) {
  edit made = @by_sample.get_or_insert(change.sample, [])
  var best = standing(change)
  if made.last() is some(previous) and previous.best > best { best = previous.best }
  made.push(Made { at: now, best })
}

// Records a note that a reader has saved or been handed.
pub fn Audit.record_seen(edit self, reader: ReaderId, note: Edit) {
  edit best = @seen.get_or_insert((reader, note.sample), standing(note))
  if standing(note) > best { best = standing(note) }
}

// Returns the standing of the best note of `sample` that a reader has saved or been handed so far.
pub fn Audit.best_seen(self, reader: ReaderId, sample: Str) -> Standing? {
  @seen.get((reader, sample))
}

// Judges a note that was handed over at `now` as meeting `wish`, and as lacking no edit older than
// `told_age`. That age is a promise too, even under a wish that sets no limit. `seen_before` is
// what `best_seen` returned when the read began.
pub fn Audit.judge(
  self,
  sample: Str,
  note: Edit?,
  told_age: Millis?,
  wish: Wish,
  seen_before: Standing?,
  started_at: Millis,
  now: Millis,
) -> Finding {
  missed_age = @first_missed(sample, note).map(at => now - at)
  is_too_old = missed_age is some(age) and wish.under is some(limit) and age >= limit
  is_older_than_told = missed_age is some(age) and told_age is some(told) and age > told
  is_late = now - started_at > wish.within
  is_unsteady = wish.is_steady
    and seen_before is some(seen)
    and not (note is some(shown) and standing(shown) >= seen)
  Finding { missed_age, is_kept: not (is_too_old or is_older_than_told or is_late or is_unsteady) }
}

fn Audit.first_missed(self, sample: Str, note: Edit?) -> Millis? {
  made = try @by_sample.get(sample)
  shown = note else return made.first()?.at
  made.get(made.partition_point(each => each.best <= standing(shown)))?.at
}
