import ./parcels { Parcel }

fn Replica.pull_from(edit self, edit peer: Replica, now: Millis) {
  peer.vouch(now)
  @hear(peer.news_after(@counts()))
}

fn Replica.text_of(self, sample: Str) -> Text? { @answer(sample).note.map(note => note.text) }

test "a replica is only as fresh as its oldest news from any writer" {
  var lab = Replica.new(2, 0), home = Replica.new(2, 1)
  lab.vouch(100)
  expect lab.as_of() is none

  lab.pull_from(edit home, 200)
  lab.vouch(90_000)
  _ = lab.write("quartz", "mounted", 90_000)
  expect lab.as_of() == 200
}

test "news that's passed on keeps its writer's time" {
  var lab = Replica.new(1, 0), near = Replica.new(1, none), far = Replica.new(1, none)
  _ = lab.write("quartz", "mounted", 50)
  near.pull_from(edit lab, 100)
  far.pull_from(edit near, 5000)
  expect far.as_of() == 100 and far.text_of("quartz") == "mounted"
  expect far.text_of("opal") is none
}

test "a correction wins, even if it's made by a clock that's behind" {
  var lab = Replica.new(2, 0), home = Replica.new(2, 1)
  _ = home.write("quartz", "300 K", 9000)
  lab.pull_from(edit home, 9000)
  _ = lab.write("quartz", "100 K", 8000)
  home.pull_from(edit lab, 8000)
  expect lab.text_of("quartz") == "100 K" and home.text_of("quartz") == "100 K"
}

// Returns the version of a write at time 100, given those of its site's note and its author's mark.
fn version_over(shown: Int, marked: Int) -> Int {
  var lab = Replica.new(2, 0), home = Replica.new(2, 1)
  mark = lab.write("quartz", "thaw it", marked)
  _ = home.write("quartz", "mounted", shown)
  home.write("quartz", "do not thaw", 100, mark).version
}

test version_over {
  99, 99   => 100
  99, 100  => 101
  200, 300 => 301
  300, 200 => 301
}

test "of two edits that were made apart, the later wins, however many came before the other" {
  var lab = Replica.new(2, 0), home = Replica.new(2, 1)
  if each(false, true) { _ = lab.write("quartz", "mounted", 1) }
  for now in 10..20 { _ = home.write("quartz", "intact", now) }
  _ = lab.write("quartz", "cracked", 20)
  lab.pull_from(edit home, 30)
  home.pull_from(edit lab, 30)
  expect lab.text_of("quartz") == "cracked" and home.text_of("quartz") == "cracked"
}

test "edits at the same instant have one winner everywhere" {
  var lab = Replica.new(2, 0), home = Replica.new(2, 1)
  _ = lab.write("quartz", "cracked", 10)
  _ = home.write("quartz", "intact", 10)
  lab.pull_from(edit home, 20)
  home.pull_from(edit lab, 20)
  expect lab.text_of("quartz") == "intact" and home.text_of("quartz") == "intact"
}

test "a crash keeps a replica's own edits, and forgets unsaved news" {
  var lab = Replica.new(2, 0), home = Replica.new(2, 1)
  _ = home.write("opal", "shipped", 10)
  lab.pull_from(edit home, 20)
  _ = lab.write("quartz", "mounted", 30)
  lab.crash()
  lab.vouch(40)
  expect lab.text_of("quartz") == "mounted"
  expect lab.answer("opal") == Answer { note: none, as_of: none }
}

test "a missed save is made up after the next news and no other, whatever comes first" {
  var lab = Replica.new(1, 0), home = Replica.new(1, none)
  home.note_missed_save()
  if each(false, true) { home.crash() }
  if each(false, true) { home.save() }
  _ = lab.write("quartz", "mounted", 10)
  home.pull_from(edit lab, 20)
  _ = lab.write("quartz", "cracked", 30)
  home.pull_from(edit lab, 40)
  home.crash()
  expect home.text_of("quartz") == "mounted" and home.as_of() == 20
}

test "a retired writer that made no edits is left out of the age, though it was never heard from" {
  var lab = Replica.new(3, 0)
  lab.vouch(100)
  lab.note_retired(1, 0)
  expect lab.as_of() is none

  lab.note_retired(2, 0)
  expect lab.as_of() == 100 and not lab.has_retired()
}

test "a retired writer counts toward the age whenever any of its edits is missing" {
  var lab = Replica.new(2, 0), osaka = Replica.new(2, 1)
  _ = osaka.write("quartz", "mounted", 10)
  lab.pull_from(edit osaka, 20)
  lab.vouch(9000)
  lab.save()
  _ = osaka.write("quartz", "cracked", 30)
  lab.note_retired(1, 2)
  expect lab.as_of() == 20

  lab.pull_from(edit osaka, 40)
  expect lab.as_of() == 9000 and lab.text_of("quartz") == "cracked"

  lab.crash()
  expect lab.as_of() == 20 and lab.text_of("quartz") == "mounted"

  lab.pull_from(edit osaka, 50)
  lab.save()
  lab.crash()
  expect lab.as_of() == 9000
}

test "a crash doesn't undo a retirement, though nothing was saved since" {
  var osaka = Replica.new(2, 1)
  osaka.note_retired(1, 0)
  osaka.crash()
  expect osaka.has_retired()
}

type Site = Int where 0 <= it <= 2  // Site 2 is a mirror.
type Sample = quartz | opal

// News stays in the air once it's sent, so it can arrive late, twice or never.
type Step =
  | write(Bool, Sample)
  | send(from: Site, to: Site)
  | deliver(u8)
  | save(Site)
  | crash(Site)
  | retire_second

test "whatever is lost, repeated or crashes, answers are as fresh as they say" (steps: List<Step>) {
  var replicas: List<Replica> = [Replica.new(2, 0), Replica.new(2, 1), Replica.new(2, none)]
  var made = List<Edit>(), in_the_air = List<(Site, List<Parcel>)>()
  for site in 0..3 { pull_from_all(edit replicas, site, 0) }

  for now, step in steps {
    match step {
      :write(is_second, sample) => {
        site = if is_second and not replicas[1].has_retired() { 1 } else { 0 }
        made.push(replicas[site].write(sample.name, "at {now}", now))
      }
      :send(from, to) => {
        replicas[from].vouch(now)
        news = replicas[from].news_after(replicas[to].counts()).map(batch => Parcel(batch))
        in_the_air.push((to, news))
      }
      :deliver(choice) => if not in_the_air.is_empty() {
        (to, news) = in_the_air[Int(choice) % in_the_air.size]
        histories = List.filled_by(2, writer => made.filter(change => change.writer == writer))
        replicas[to].hear(List.filled_by(2, writer => news[writer].open(histories[writer])))
      }
      :save(site) => replicas[site].save()
      :crash(site) => replicas[site].crash()
      :retire_second => for edit replica in replicas {
        replica.note_retired(1, made.count(change => change.writer == 1))
      }
    }

    for edit replica in replicas {
      replica.vouch(now)
      for change in made {
        answer = replica.answer(change.sample)
        if answer.as_of is some(as_of) and change.made_at < as_of {
          expect answer.note is some(note) and made.has(note) and note.version >= change.version
        }
      }
    }
  }

  for site in 0..3 { pull_from_all(edit replicas, site, steps.size) }
  for sample in Sample.all {
    winner = made
      .filter(change => change.sample == sample.name)
      .sorted_by(change => (change.version, change.writer))
      .last()
    for replica in replicas { expect replica.answer(sample.name).note == winner }
  }
}

fn pull_from_all(edit replicas: List<Replica>, site: Int, now: Millis) {
  for peer in 0..replicas.size {
    if peer != site {
      replicas.edit_two(site, peer, (to, from) => to.pull_from(edit from, now))
    }
  }
}

// A test has a limit on its work, which a call that went through the old edits or notes would
// break.
test "no call takes longer as saved edits and samples pile up" {
  call = each("answer", "save", "crash")
  var lab = Replica.new(1, 0), home = Replica.new(1, none)
  for now in 0..60_000 {
    sample = "sample{now / 2}"
    _ = lab.write(sample, "at {now}", now)
    home.pull_from(edit lab, now)
    if now % 2 == 0 { home.save() }
    match call {
      "answer" => expect home.text_of(sample) == "at {now}"
      "save" => home.save()
      else => {
        home.crash()
        expect home.text_of(sample) == "at {now - now % 2}"
      }
    }
  }
}
