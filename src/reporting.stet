// Tells staff what a plan left out and why, and which stand-ins it drew.
import ./leaving_out { LeftOut }
import ./planning { Plan }
import ./visit { Part, Stop, list_stops }

// `path` is the one that was written, and the lines are in its order.
pub fn explain(path: [Part], skips: [Text], plan: Plan) -> List<Text> {
  shown = Set.of(list_stops(plan.path).map(stop => stop.name))
  var report = List<Text>()
  for stop in list_stops(path) {
    if shown.has(stop.name) {
      if stop.replaces is some(step) { report.push("Drew {stop.name} in place of {step}.") }
    } else if why_left_out(stop, skips, plan.left_out) is some(reason) {
      report.push("Left out {stop.name}, which {reason}.")
    }
  }

  report
}

// Returns the first reason that applies, or none for a stand-in whose turn never came.
fn why_left_out(stop: Stop, skips: [Text], left_out: LeftOut) -> Text? {
  if left_out.unpicked.has(stop.name) {
    return if stop.replaces is none { "is in an option that wasn't picked" } else { none }
  }

  if left_out.untried.has(stop.name) { return none }
  if skips.has(stop.name) { return "is skipped" }
  if skips.has(stop.picture.name) { return "shows the skipped picture {stop.picture.name}" }

  missing = stop.needs.filter(need => left_out.all.has(need))
  if not missing.is_empty() { return "needs {missing.join(" and ")}" }

  "is in an option that has no step left"
}
