fn version(number: Int) -> Edit {
  Edit { sample: "quartz", text: "", writer: 0, made_at: 0, version: number }
}

// Judges a note at time 1000, after versions 1, 5, 3 and 7 were made at 100, 200, 300 and 400.
fn judged(shown: Int?, under: Millis?, within: Millis) -> Finding {
  var audit = Audit.new()
  for index, number in [1, 5, 3, 7] { audit.record(version(number), 100 * (index + 1)) }
  audit.judge("quartz", shown.map(version), Wish { under, within }, 950, 1000)
}

test judged {
  7, 1, 50       => Finding { missed_age: none, is_kept: true }
  7, 1, 49       => Finding { missed_age: none, is_kept: false }
  5, 601, 50     => Finding { missed_age: 600, is_kept: true }
  5, 600, 50     => Finding { missed_age: 600, is_kept: false }
  3, 601, 50     => Finding { missed_age: 800, is_kept: false }
  none, 900, 50  => Finding { missed_age: 900, is_kept: false }
  none, none, 50 => Finding { missed_age: 900, is_kept: true }
}

test "having no note is current if the sample was never edited" {
  expect Audit.new().judge("opal", none, Wish { under: 1, within: 1 }, 0, 1)
    == Finding { missed_age: none, is_kept: true }
}
