// What stand-ins, and the steps that have them, may need.
import ./mistakes { Mistake }
import ./needs { has_dependents, with_dependents }
import ./visit { Stop }

// What fills a place mustn't hang on which stand-ins are drawn. Otherwise a step could need its own
// stand-in, and so be drawn only if it isn't.
pub fn check_stand_ins(stops: [Stop]) {
  claim succeeds == has_settled_places(stops)

  stand_ins = Set.of(stops.filter(stop => stop.replaces is not none).map(stop => stop.name))
  replaced = Set.of(stops.filter_map(stop => stop.replaces))
  unsettled = with_dependents(stand_ins, stops)
  for stop in stops {
    if replaced.has(stop.place()) and stop.needs.any(need => unsettled.has(need)) {
      fail Mistake { line_number: stop.line_number, problem: :needs_stand_in }
    }
  }
}

// The rest of this file is the terms that the claims use.

// The claims about stand-ins suppose this of a visit, and `parse` refuses a file that breaks it.
pub spec fn is_well_formed(stops: [Stop]) -> Bool {
  has_settled_places(stops) and every at, stop in stops {
    (every earlier in stops[..at] { stop.name != earlier.name and stop.name != earlier.place() })
      and (stop.replaces is none or (at > 0 and stops[at - 1].place() == stop.place()))
  }
}

// Says whether `stop` is a stand-in, or a step that has one.
pub spec fn has_alternative(stop: Stop, stops: [Stop]) -> Bool {
  any other in stops { other.replaces == stop.place() }
}

// Says whether none of those depends on a stand-in.
pub spec fn has_settled_places(stops: [Stop]) -> Bool {
  any unsettled: Set<Text> { keeps_apart(unsettled, stops) }
}

// Says whether `unsettled` has every stand-in and all that depends on one, but nothing that a
// stand-in or its step needs.
spec fn keeps_apart(unsettled: Set<Text>, stops: [Stop]) -> Bool {
  has_dependents(unsettled, stops) and every stop in stops {
    (stop.replaces is none or unsettled.has(stop.name))
      and not (has_alternative(stop, stops) and stop.needs.any(need => unsettled.has(need)))
  }
}
