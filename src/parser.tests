import ./scenario { Settings }

const every_statement = """
  # A comment.
  writer lab
  mirror cloud

  reader ana at lab wants under 1m within 500ms, under 5m,any within 2s, any
  link cloud lab 40ms
  clock lab ahead 1s
  clock ana behind 20ms
  set sync 1s
  set save 2s
  set probe 3s
  set skew 4s
  set loss 5%
  set duplicates 6%
  set jitter 7%
  set patience 8s
  at 0s edit lab quartz puck #3, at 100 K
  every 10s from 5s to 1m read ana quartz
  at 1m crash cloud for 5s
  at 2m cut lab cloud for 6s
  at 3m slow lab cloud by 1s for 7s
  at 4m lose 50% for 8s
  at 5m write ana lab quartz do  not thaw
  """

test "each kind of statement is read" {
  parsed = parse(every_statement)
  expect parsed.settings == Settings {
    sync: 1000,
    save: 2000,
    probe: 3000,
    skew: 4000,
    loss: 5,
    duplicates: 6,
    jitter: 7,
  }

  expect parsed.sites == [
    Site { name: "lab", is_writer: true, clock_offset: 1000 },
    Site { name: "cloud", is_writer: false },
  ]
  expect parsed.readers is [ana] and ana.name == "ana" and ana.site == 0 and ana.clock_offset == -20
  expect parsed.readers[0].wishes == [
    Wish { under: 60_000, within: 500 },
    Wish { under: 300_000, within: 8000 },
    Wish { under: none, within: 2000 },
    Wish { under: none, within: 8000 },
  ]
  expect parsed.links.get(Link(0, 1)) == 40 and parsed.neighbors(1) == [0]
  expect parsed.script == [
    Cue { at: 0, deed: :site_edit(0, "quartz", "puck #3, at 100 K") },
    Cue { at: 5000, repeat: Repeat { period: 10_000, last: 60_000 }, deed: :look_up(0, "quartz") },
    Cue { at: 60_000, deed: :crash(1, 5000) },
    Cue { at: 120_000, deed: :disturb(:cut(Link(0, 1)), 6000) },
    Cue { at: 180_000, deed: :disturb(:slow(Link(0, 1), 1000), 7000) },
    Cue { at: 240_000, deed: :disturb(:lose(50), 8000) },
    Cue { at: 300_000, deed: :reader_write(0, 0, "quartz", "do not thaw") },
  ]
}

// Returns what's wrong with these lines, which follow two sites and so begin at line 3.
fn mistake_in(lines: Str) -> Text {
  _ = parse("writer lab\nmirror cloud\n{lines}") catch mistake {
    return "{mistake.line else 0}: {mistake.message}"
  }

  "nothing"
}

test mistake_in {
  ""                                      => "nothing"
  "hello"                                 => "3: expected one of: writer, mirror, reader, link, clock, set, at, every"
  "at 1s"                                 => "3: expected one of: edit, write, read, crash, cut, slow, lose, retire"
  "at 1s crash lab"                       => "3: expected: crash SITE for TIME"
  "reader ana at lab wants"               => "3: expected: reader NAME at SITE wants WISH, WISH..."
  "reader ana at lab wants any,"          => "3: expected a wish: [steady] any|under TIME [within TIME]"
  "reader lab at lab wants any"           => "3: the name lab is already in use"
  "reader ana at home wants any"          => "3: no site above this line is called home"
  "at 1s read ana quartz"                 => "3: no reader above this line is called ana"
  "at 1s edit cloud quartz hi"            => "3: cloud is a mirror, which takes no edits"
  "at 1s cut lab cloud for 1s"            => "3: no link above this line joins lab and cloud"
  "link lab lab 1ms"                      => "3: a link needs two different sites"
  "link lab cloud 1s\nlink cloud lab 2s"  => "4: cloud and lab are already linked"
  "set sync 0s"                           => "3: this time has to be at least 1ms"
  "set sync 5"                            => "3: 5 isn't a time in whole milliseconds, such as 500ms or 1m30s"
  "set loss 101%"                         => "3: 101% isn't a whole percentage from 0% to 100%"
  "set loss 1%\nset loss 2%"              => "4: loss is already set"
  "every 1s from 2m to 1m lose 1% for 1s" => "3: 1m is before 2m"
}

fn mistake_in_write(words: Str) -> Text {
  mistake_in("reader ana at cloud wants any\nat 1s write {words}")
}

test mistake_in_write {
  "ana lab quartz hi"   => "nothing"
  "ana lab quartz"      => "4: expected: write READER SITE SAMPLE TEXT"
  "ana cloud quartz hi" => "4: cloud is a mirror, which takes no edits"
  "ana moon quartz hi"  => "4: no site above this line is called moon"
  "bo lab quartz hi"    => "4: no reader above this line is called bo"
}

fn mistake_with_two_writers(lines: Str) -> Text { mistake_in("writer osaka\n{lines}") }

test mistake_with_two_writers {
  "at 1s retire osaka\nat 2s retire osaka"            => "nothing"
  "every 1s from 1s to 1m retire lab"                 => "nothing"
  "at 1s retire lab\nat 1s retire osaka\nwriter lund" => "nothing"
  "at 1s retire lab\nevery 1s from 1h to 2h retire osaka" => "0: at least one writer must remain"
  "at 1s retire cloud"                                => "4: cloud is a mirror, which takes no edits"
  "at 1s retire moon"                                 => "4: no site above this line is called moon"
  "at 1s retire"                                      => "4: expected: retire SITE"
  "at 1s retire osaka for 1s"                         => "4: expected: retire SITE"
}

expect parse("mirror cloud") fails Mistake { line: none, .. }

test "what isn't set has the default that README.md gives" {
  parsed = parse("writer lab\nreader ana at lab wants any")
  expect parsed.readers[0].wishes == [Wish { under: none, within: 10_000 }]
  expect parsed.settings == Settings {
    sync: 5000,
    save: 30_000,
    probe: 10_000,
    skew: 0,
    loss: 0,
    duplicates: 0,
    jitter: 20,
  }
}

test "any wish may be steady, and the new words can still be names" {
  parsed = parse("writer write\nreader steady at write wants steady under 1m within 1s, steady any")
  expect parsed.readers[0].wishes == [
    Wish { under: 60_000, within: 1000, is_steady: true },
    Wish { under: none, within: 10_000, is_steady: true },
  ]
}

test "steady has to be followed by a wish" {
  expect mistake_in("reader ana at lab wants {each("steady", "steady steady any")}")
    == "3: expected a wish: [steady] any|under TIME [within TIME]"
}
