// Everything that the potter reads.
import unicode
import ./schedule { Schedule, Step }
import ./spans

pub fn timetable(plan: Schedule) -> Text {
  var rows = List<List<Text>>()
  for step in plan.steps {
    rows.push([spans.text(step.at), step.name, step.message, when_skipped(step)])
  }

  "{plan.title}\n{unicode.format_table(rows, [:right])}"
}

fn when_skipped(step: Step) -> Text {
  if step.is_essential { return "essential" }

  var reasons = List<Text>()
  if step.stale_after is some(limit) { reasons.push("stale after {spans.text(limit)}") }
  for later in step.replaced_by { reasons.push("replaced by {later.name}") }
  reasons.join(", ")
}
