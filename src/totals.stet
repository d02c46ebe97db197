// Counts what each reader got over a whole run.
import unicode
import ./journal { Entry, Traffic }
import ./millis { Millis }
import ./scenario { Scenario }

pub type Totals { by_reader: List<Tally>, pub readonly false_labels: Size = 0 }

type Tally { by_rank: List<Count>, failed: Count = Count {} }
type Count { reads: Size = 0, slowest: Millis = 0 }

pub fn Totals.new(plan: Scenario) -> Totals {
  Totals {
    by_reader: plan.readers.map(person => Tally { by_rank: person.wishes.map(_ => Count {}) }),
  }
}

pub fn Totals.add(edit self, entry: Entry) {
  if entry.what is :reading(id, _, :met(_, delivery, finding)) {
    @by_reader[id].by_rank[delivery.rank].add(delivery.evidence.delay)
    if not finding.is_kept { @false_labels += 1 }
  } else if entry.what is :reading(id, _, :failed(delay, _)) {
    @by_reader[id].failed.add(delay)
  }
}

fn Count.add(edit self, delay: Millis) {
  @reads += 1
  @slowest = max(@slowest, delay)
}

fn Count.row(self, name: Str, outcome: Str) -> List<Text> {
  [name, outcome, @reads.with_commas(), if @reads == 0 { "-" } else { millis.text(@slowest) }]
}

pub fn Totals.summary(self, plan: Scenario, traffic: Traffic) -> Text {
  var rows: List<List<Text>> = [["reader", "promise met", "reads", "slowest"]]
  for id, person in plan.readers {
    tally = @by_reader[id]
    for rank, wish in person.wishes {
      rows.push(tally.by_rank[rank].row(person.name, "{rank + 1}. {wish}"))
    }

    rows.push(tally.failed.row(person.name, "none: the read failed"))
  }

  answers = @by_reader.sum(tally => tally.by_rank.sum(count => count.reads))
  unicode.format_table(rows, [:left, :left, :right, :right])
    + "\nnetwork: {traffic.lost.with_commas()} of {traffic.sent.with_commas()} messages lost"
    + "\naudit: {@false_labels.with_commas()} of {answers.with_commas()} labels false"
}
