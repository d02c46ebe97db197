// Reads a scenario from text, which has one statement on each line. README.md lists them.
import ./millis { Millis }
import ./scenario { Cue, Deed, Link, Percent, Person, ReaderId, Repeat, Scenario, Site, SiteId }
import ./wishes { Wish }

pub data Mistake { line: Int?, message: Text }

// What's wrong with the line that's being read.
type Problem { message: Text }

type Parser {
  built: Scenario = Scenario {},
  patience: Millis = 10_000,
  already_set: Set<Text> = Set(),
  wanted: List<List<Wanted>> = [],  // by ReaderId
}

// A wish as it was written, which may leave its delay to `patience`.
type Wanted { under: Millis?, within: Millis?, is_steady: Bool }

pub fn parse(text: Str) -> Scenario {
  var parser = Parser {}
  parser.read_lines(text)
  check_writers(parser.built)
  parser.fill_in_wishes()
  parser.built
}

fn Parser.read_lines(edit self, text: Str) {
  for index, line in text.lines() {
    if line.is_blank() or line.trim().starts_with("#") { continue }
    @statement(line.words().list()) catch problem {
      fail Mistake { line: index + 1, message: problem.message }
    }
  }
}

// No one line is to blame for these mistakes, so they're looked for once all have been read.
fn check_writers(plan: Scenario) {
  writer_count = plan.sites.count(site => site.is_writer)
  if writer_count == 0 {
    fail Mistake { line: none, message: "a scenario needs at least one writer" }
  }

  var retiring = Set<SiteId>()
  for cue in plan.script {
    if cue.deed is :retire(site) { _ = retiring.add(site) }
  }

  if retiring.size == writer_count {
    fail Mistake { line: none, message: "at least one writer must remain" }
  }
}

// This comes last, as `set patience` may be below the readers that it applies to.
fn Parser.fill_in_wishes(edit self) {
  for id, wanted in @wanted {
    @built.readers[id].wishes = wanted.map(wish => Wish {
      under: wish.under,
      within: wish.within else @patience,
      is_steady: wish.is_steady,
    })
  }
}

fn Parser.statement(edit self, words: [Str]) {
  match words {
    ["writer", name] => @built.sites.push(Site { name: @new_name(name), is_writer: true })
    ["mirror", name] => @built.sites.push(Site { name: @new_name(name), is_writer: false })
    ["reader", name, "at", site, "wants", _, ..] => {
      @built.readers.push(Person { name: @new_name(name), site: @site(site), wishes: [] })
      @wanted.push(words[5..].join(" ").split(',').map(wish => parse_wish(wish)))
    }
    ["link", a, b, delay] => {
      link = Link(@site(a), @site(b))
      if a == b { fail Problem { message: "a link needs two different sites" } }
      if @built.links.has(link) { fail Problem { message: "{a} and {b} are already linked" } }
      @built.links[link] = positive_length(delay)
    }
    ["clock", name, "ahead", offset] => @set_clock(name, length(offset))
    ["clock", name, "behind", offset] => @set_clock(name, -length(offset))
    ["set", name, value] => @set(name, value)
    ["at", time, ..] => @built.script.push(Cue { at: length(time), deed: @deed(words[2..]) })
    ["every", period, "from", first, "to", last, ..] => {
      at = length(first)
      repeat = Repeat { period: positive_length(period), last: length(last) }
      if repeat.last < at { fail Problem { message: "{last} is before {first}" } }
      @built.script.push(Cue { at, repeat, deed: @deed(words[6..]) })
    }
    else => fail misshapen(words, statement_forms)
  }
}

const statement_forms: List<Text> = [
  "writer SITE",
  "mirror SITE",
  "reader NAME at SITE wants WISH, WISH...",
  "link SITE SITE TIME",
  "clock NAME ahead|behind TIME",
  "set NAME VALUE",
  "at TIME ACTION",
  "every TIME from TIME to TIME ACTION",
]

fn Parser.deed(self, words: [Str]) -> Deed {
  match words {
    ["edit", site, sample, _, ..] => :site_edit(@writer(site), sample, words[3..].join(" "))
    ["write", name, site, sample, _, ..] => {
      :reader_write(@reader(name), @writer(site), sample, words[4..].join(" "))
    }
    ["read", name, sample] => :look_up(@reader(name), sample)
    ["crash", name, "for", time] => :crash(@site(name), positive_length(time))
    ["cut", a, b, "for", time] => :disturb(:cut(@link(a, b)), positive_length(time))
    ["slow", a, b, "by", extra, "for", time] => {
      :disturb(:slow(@link(a, b), positive_length(extra)), positive_length(time))
    }
    ["lose", share, "for", time] => :disturb(:lose(percent(share)), positive_length(time))
    ["retire", site] => :retire(@writer(site))
    else => fail misshapen(words, deed_forms)
  }
}

const deed_forms: List<Text> = [
  "edit SITE SAMPLE TEXT",
  "write READER SITE SAMPLE TEXT",
  "read READER SAMPLE",
  "crash SITE for TIME",
  "cut SITE SITE for TIME",
  "slow SITE SITE by TIME for TIME",
  "lose PERCENT for TIME",
  "retire SITE",
]

// Shows the form that starts with the same word, or else the words that a form can start with.
fn misshapen(words: [Str], forms: [Text]) -> Problem {
  if words.first() is some(word)
      and forms.first_where(form => form.cut(' ').0 == word) is some(form) {
    return Problem { message: "expected: {form}" }
  }

  Problem { message: "expected one of: {forms.map(form => form.cut(' ').0).join(", ")}" }
}

fn parse_wish(text: Str) -> Wanted {
  words = text.words().list()
  is_steady = words is ["steady", ..]
  (under, within): (Millis?, Millis?) = match words[(if is_steady { 1 } else { 0 })..] {
    ["any"] => (none, none)
    ["any", "within", delay] => (none, positive_length(delay))
    ["under", age] => (positive_length(age), none)
    ["under", age, "within", delay] => (positive_length(age), positive_length(delay))
    else => fail Problem { message: "expected a wish: [steady] any|under TIME [within TIME]" }
  }

  Wanted { under, within, is_steady }
}

fn Parser.set(edit self, name: Str, value: Str) {
  edit settings = @built.settings
  match name {
    "sync" => settings.sync = positive_length(value)
    "save" => settings.save = positive_length(value)
    "probe" => settings.probe = positive_length(value)
    "skew" => settings.skew = length(value)
    "loss" => settings.loss = percent(value)
    "duplicates" => settings.duplicates = percent(value)
    "jitter" => settings.jitter = percent(value)
    "patience" => @patience = positive_length(value)
    else => fail Problem {
      message: "expected one of: sync, save, probe, skew, loss, duplicates, jitter, patience",
    }
  }

  @set_once(name)
}

fn Parser.set_clock(edit self, name: Str, offset: Millis) {
  if @built.readers.find_where(reader => reader.name == name) is some(id) {
    @built.readers[id].clock_offset = offset
  } else {
    @built.sites[@site(name)].clock_offset = offset
  }

  @set_once("the clock of {name}")
}

fn Parser.set_once(edit self, what: Str) {
  if not @already_set.add(what) { fail Problem { message: "{what} is already set" } }
}

fn Parser.new_name(self, name: Str) -> Text {
  if @built.sites.any(site => site.name == name)
      or @built.readers.any(reader => reader.name == name) {
    fail Problem { message: "the name {name} is already in use" }
  }

  name
}

fn Parser.site(self, name: Str) -> SiteId {
  @built.sites.find_where(site => site.name == name)
    else fail Problem { message: "no site above this line is called {name}" }
}

fn Parser.writer(self, name: Str) -> SiteId {
  site = @site(name)
  if not @built.sites[site].is_writer {
    fail Problem { message: "{name} is a mirror, which takes no edits" }
  }

  site
}

fn Parser.reader(self, name: Str) -> ReaderId {
  @built.readers.find_where(reader => reader.name == name)
    else fail Problem { message: "no reader above this line is called {name}" }
}

fn Parser.link(self, a: Str, b: Str) -> Link {
  link = Link(@site(a), @site(b))
  if not @built.links.has(link) {
    fail Problem { message: "no link above this line joins {a} and {b}" }
  }

  link
}

fn length(word: Str) -> Millis {
  millis.parse(word) else fail Problem {
    message: "{word} isn't a time in whole milliseconds, such as 500ms or 1m30s",
  }
}

fn positive_length(word: Str) -> Millis {
  time = length(word)
  if time == 0 { fail Problem { message: "this time has to be at least 1ms" } }
  time
}

fn percent(word: Str) -> Percent {
  if word.strip_suffix("%") is some(digits)
      and digits.parse_digits(10) is some(number)
      and Percent.of(number) is some(share) {
    return share
  }

  fail Problem { message: "{word} isn't a whole percentage from 0% to 100%" }
}
