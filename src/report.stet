// Words a run's entries as a timeline.
import printf
import ./feeds { Edit }
import ./journal { Entry, ReadStep }
import ./millis { Millis }
import ./scenario { Fault, Link, Person, Scenario }
import ./wishes { Evidence, Rank }

// Names and notes come from a file, so their control characters are replaced.
pub fn line(plan: Scenario, entry: Entry) -> Text {
  (who, what): (Text, Text) = match entry.what {
    :edited(site, change, author) => {
      for_whom: Text = if author is some(id) { " for {plan.readers[id].name}" } else { "" }
      (plan.sites[site].name, "saves {change.sample}{for_whom}: \"{change.text}\"")
    }
    :edit_refused(site, sample, refusal) => {
      why = match refusal {
        :down => "is down"
        :retired => "has retired"
      }

      (plan.sites[site].name, "{why}, so an edit to {sample} is REFUSED")
    }
    :retired(site) => (plan.sites[site].name, "retires as a writer")
    :crashed(site, length) => (plan.sites[site].name, "crashes for {millis.text(length)}")
    :restarted(site) => (plan.sites[site].name, "restarts from its last save")
    :disturbed(fault, length) => ("network", "{fault_text(plan, fault)} for {millis.text(length)}")
    :reading(id, read_id, step) => {
      person = plan.readers[id]
      ("{person.name} #{read_id}", step_text(plan, person, step))
    }
  }

  printf.replace_control_chars("{clock_text(entry.at)}  {who.pad_end(9)}  {what}")
}

fn clock_text(at: Millis) -> Text {
  "{(at / 60_000).zero_pad(2)}:{(at / 1000 % 60).zero_pad(2)}.{(at % 1000).zero_pad(3)}"
}

fn fault_text(plan: Scenario, fault: Fault) -> Text {
  match fault {
    :cut(link) => "cuts {link_text(plan, link)}"
    :slow(link, extra) => "slows {link_text(plan, link)} by {millis.text(extra)}"
    :lose(share) => "loses {share}% of messages"
  }
}

fn link_text(plan: Scenario, link: Link) -> Text {
  "the link between {plan.sites[link.low].name} and {plan.sites[link.high].name}"
}

fn step_text(plan: Scenario, person: Person, step: ReadStep) -> Text {
  match step {
    :began(sample) => "reads {sample}"
    :asked(site, choice) => {
      reason: Text = match choice.forecast {
        :expected(evidence) => "expecting {rank_text(choice.hope)} ({evidence_text(evidence)})"
        :unknown => "which it hasn't heard from yet"
        :silent => "though it has been silent"
      }

      "  asks {plan.sites[site].name}, {reason}"
    }
    :overdue(site) => "  has no reply from {plan.sites[site].name} in time"
    :disappointed(site, evidence, rank) => {
      "  is disappointed by {plan.sites[site].name}: {rank_text(rank)} ({evidence_text(evidence)})"
    }
    :met(site, delivery, finding) => {
      promise = "MET {rank_text(delivery.rank)}, {person.wishes[delivery.rank]}"
      proof = "from {plan.sites[site].name} ({evidence_text(delivery.evidence)})"
      truth: Text = if finding.missed_age is some(age) {
        " [audit: lacks an edit made {millis.text(age)} ago]"
      } else {
        ""
      }

      verdict = if finding.is_kept { "" } else { " [audit: FALSE LABEL]" }
      "{promise}, {proof}: {note_text(delivery.note)}{truth}{verdict}"
    }
    :failed(delay, closest) => {
      why: Text = if closest is some(evidence) {
        "the freshest reply met no wish ({age_text(evidence.age)}{behind_text(evidence)})"
      } else {
        "no replica replied"
      }

      "FAILED after {millis.text(delay)}: {why}"
    }
  }
}

// People count wishes from 1.
fn rank_text(rank: Rank?) -> Text {
  if rank is some(index) { "wish {index + 1}" } else { "no wish" }
}

fn evidence_text(evidence: Evidence) -> Text {
  "{age_text(evidence.age)}, delay {millis.text(evidence.delay)}{behind_text(evidence)}"
}

fn behind_text(evidence: Evidence) -> Text {
  if evidence.is_behind { ", behind" } else { "" }
}

fn age_text(age: Millis?) -> Text {
  if age is some(length) { "age {millis.text(length)}" } else { "age unknown" }
}

fn note_text(note: Edit?) -> Text {
  if note is some(change) { "\"{change.text}\"" } else { "no note" }
}
