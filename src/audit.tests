fn version(number: Int) -> Edit {
  Edit { sample: "quartz", text: "", writer: 0, made_at: 0, version: number }
}

// Judges a note at time 1000, after versions 1, 5, 3 and 7 were made at 100, 200, 300 and 400.
fn judged(shown: Int?, under: Millis?, within: Millis, told_age: Millis? = none) -> Finding {
  var audit = Audit.new()
  for index, number in [1, 5, 3, 7] { audit.record(version(number), 100 * (index + 1)) }
  audit.judge("quartz", shown.map(version), told_age, Wish { under, within }, none, 950, 1000)
}

test judged {
  7, 1, 50       => Finding { missed_age: none, is_kept: true }
  7, 1, 49       => Finding { missed_age: none, is_kept: false }
  5, 601, 50     => Finding { missed_age: 600, is_kept: true }
  5, 600, 50     => Finding { missed_age: 600, is_kept: false }
  3, 601, 50     => Finding { missed_age: 800, is_kept: false }
  none, 900, 50  => Finding { missed_age: 900, is_kept: false }
  none, none, 50 => Finding { missed_age: 900, is_kept: true }
}

test "having no note is current if the sample was never edited" {
  expect Audit.new().judge("opal", none, 0, Wish { under: 1, within: 1 }, none, 0, 1)
    == Finding { missed_age: none, is_kept: true }
}

test "an edit that's older than the printed age mustn't be missing, whatever the wish" {
  under: Millis? = each(none, 60_000)
  expect judged(5, under, 50, told_age: 600).is_kept
  expect judged(5, under, 50, told_age: 599) == Finding { missed_age: 600, is_kept: false }
  expect judged(7, under, 50, told_age: 0).is_kept
}

type Small = Int where 0 <= it <= 5
type Sample = quartz | opal
data Drawn { sample: Sample, version: Small, writer: Small }

fn Drawn.as_edit(self) -> Edit {
  Edit { ..version(@version), sample: @sample.name, writer: @writer }
}

// One edit is made in each millisecond.
test "the audit finds the same missing edit as a look at every one" (
  history: List<Drawn>,
  shown: Drawn?,
) {
  var audit = Audit.new()
  for at, drawn in history { audit.record(drawn.as_edit(), at) }

  sample = shown?.sample else :quartz
  first_missed = history.find_where(
    drawn => drawn.sample == sample
      and (shown is none
        or (shown is some(note) and (drawn.version, drawn.writer) > (note.version, note.writer)))
  )

  note = shown.map(drawn => drawn.as_edit())
  now = history.size
  expect audit.judge(
    sample.name,
    note,
    none,
    Wish { under: none, within: 0 },
    none,
    now,
    now,
  ).missed_age == first_missed.map(at => now - at)
}

// Reader 0 has seen versions 1, 5 and 3 of quartz.
fn is_label_true(reader: ReaderId, sample: Str, shown: Int?, is_steady: Bool) -> Bool {
  var audit = Audit.new()
  for number in [1, 5, 3] { audit.record_seen(0, version(number)) }
  wish = Wish { under: none, within: 1, is_steady }
  audit.judge(sample, shown.map(version), none, wish, audit.best_seen(reader, sample), 0, 1).is_kept
}

test is_label_true {
  0, "quartz", 6, true    => true
  0, "quartz", 5, true    => true
  0, "quartz", 4, true    => false
  0, "quartz", none, true => false
  0, "quartz", 4, false   => true
  1, "quartz", 4, true    => true
  0, "opal", none, true   => true
}
