// Works out which stops are left out, and so which stand-ins take their places.
part proofs/leaving_out

import ./needs { is_within }
import ./stand_ins { is_well_formed }
import ./visit { Stop }

// These are names of stops. A break that only goes because its option has no step left isn't here.
pub data LeftOut {
  all: Set<Text>,       // what's skipped, unpicked or untried, and all that depends on those
  unpicked: Set<Text>,  // the stops in options that weren't picked
  untried: Set<Text>,   // the stand-ins whose place was filled before their turn came
}

pub fn find_left_out(stops: [Stop], skips: [Text], take unpicked: Set<Text>) -> LeftOut {
  claim follows_rules(result, stops, skips) and identical(result.unpicked, unpicked)

  // No stand-in, or step that has one, depends on a stand-in, so one pass settles every place.
  ruled_out = find_ruled_out(stops, skips, unpicked)
  untried = find_untried(stops, ruled_out)
  unused = needs.with_dependents(untried, stops)
  spec before = ruled_out
  all = ruled_out.union(unused)
  prove if is_well_formed(stops) { takes_turns(untried, all, stops) } by {
    places_stay_filled(stops, before, untried, unused, all)
  }

  LeftOut { all, unpicked, untried }
}

fn find_ruled_out(stops: [Stop], skips: [Text], unpicked: Set<Text>) -> Set<Text> {
  claim is_closed(result, stops, skips, unpicked)
  claim every other: Set<Text> {
    if is_closed(other, stops, skips, unpicked) { is_within(result, other) }
  }

  claim every name in result { has_reason(name, result, stops, skips, unpicked) }

  asked = stops.filter(
    stop => skips.has(stop.name) or skips.has(stop.picture.name) or unpicked.has(stop.name)
  )
  needs.with_dependents(Set.of(asked.map(stop => stop.name)), stops)
}

// A place is filled by the first of its step and stand-ins that isn't ruled out. Returns the
// stand-ins that come after that one.
fn find_untried(stops: [Stop], ruled_out: Set<Text>) -> Set<Text> {
  claim are_stand_ins(result, stops)
  claim if is_well_formed(stops) { takes_turns(result, ruled_out, stops) }

  var untried = Set<Text>(), is_taken = false
  for at, stop in stops {
    invariant are_stand_ins(untried, stops[..at])
    invariant if is_well_formed(stops) { takes_turns(untried, ruled_out, stops[..at]) }
    invariant if is_well_formed(stops) and at > 0 {
      is_taken == is_place_taken(stops[at - 1], stops[..at], ruled_out)
    }

    if stop.replaces is not none and is_taken {
      untried.add(stop.name)
    } else {
      is_taken = not ruled_out.has(stop.name)
    }
  }

  untried
}
