// Plans one child's path from the visit, the skips and the picks, or says why there can't be one.
part proofs/consequences, proofs/planning

import system
import ./essentials { Loss, find_loss, losses_in }
import ./leaving_out {
  LeftOut, find_left_out, follows_rules, is_asked, is_place_taken, is_ruled_out,
}
import ./picking { are_good, holds, is_unpicked, passes_over, settles }
import ./pruning { has_real_choices, has_step_left, is_open, is_pruned, lines_in, lines_left_in }
import ./stand_ins { is_well_formed }
import ./visit {
  Choice, Part, Stop, list_stops, parts_in, parts_of, steps_in, steps_of, stops_in, stops_of,
}

// `path` is all that the layout gets, so it can't draw what was left out.
pub data Plan { path: List<Part>, left_out: LeftOut }

pub type Refusal = unknown_skip(Text) | lost_essential(Loss) | no_steps

pub Refusal is Shown {
  fn text(self) -> LogLine {
    system.unquoted_line(match self {
      :unknown_skip(name) =>
        "can't skip \"{name}\", since nothing in the visit has that name or picture"
      :lost_essential(Loss { line_number, kind }) =>
        "line {line_number}: nothing is left of this essential {kind.name}"
      :no_steps => "there are no steps to show"
    })
  }
}

// Returns the path without the stops that `skips` names, the options that `picks` passes over, the
// stand-ins that aren't called for, or any stop that depends on one of those. These claims are the
// main rules, and proofs/consequences.stet has what follows from them.
pub fn plan(path: [Part], skips: [Text], picks: [Text]) -> Plan {
  // Just the right stops are left out.
  claim if succeeds { is_unpicked(result.left_out.unpicked, picks, path) }
  claim if succeeds { follows_rules(result.left_out, stops_in(path), skips) }

  // Those are gone, and all else is in the order and the option that it was written in, apart from
  // the breaks of an option that has no step left.
  claim if succeeds { is_pruned(result.path, path, result.left_out.all) }
  claim if succeeds {
    lines_in(result.path) == lines_left_in(path, result.left_out.all)
  }

  // The child is never offered a choice of one, or an option with nothing to do.
  claim if succeeds { has_real_choices(result.path) }

  // A choice that's offered is one from the file that no pick settles.
  claim if succeeds {
    every offered in parts_in(result.path) {
      if offered is :choice(Choice { line_number, .. }) {
        any part in parts_in(path) {
          part is :choice(written)
            and written.line_number == line_number
            and every pick in picks { not settles(pick, part) }
        }
      }
    }
  }

  // Something of each essential step and choice is on the pages, wherever it was written.
  claim if succeeds {
    every part in parts_in(path) {
      if part is :step(Stop { is_essential: true, .. })
          | :choice(Choice { is_essential: true, .. }) {
        any step in steps_of(part) { places_in(result.path).has(step.place()) }
      }
    }
  }

  // A visit is refused if a skip matches nothing, a pick is bad, an essential would be lost or no
  // step would be left. The first of those is the reason given, and it isn't refused otherwise.
  claim if succeeds { not steps_in(result.path).is_empty() }
  claim (fails :unknown_skip(_)) or every name in skips { is_known(name, path) }
  claim if fails :unknown_skip(name) { skips.has(name) and not is_known(name, path) }
  claim (fails :unknown_skip(_)) or (fails picking.BadPick(_)) == not are_good(picks, path)
  claim if fails :lost_essential(loss) {
    any left: List<Part>, places: Set<Text> {
      is_left(left, places, path, skips, picks) and losses_in(path, places).first() == loss
    }
  }

  claim if fails :no_steps {
    any left: List<Part>, places: Set<Text> {
      is_left(left, places, path, skips, picks)
        and steps_in(left).is_empty()
        and losses_in(path, places).is_empty()
    }
  }

  stops = list_stops(path)

  // A misspelled skip would otherwise leave in the very thing that the child dreads.
  for name in skips {
    if not stops.any(stop => stop.name == name or stop.picture.name == name) {
      fail Refusal.unknown_skip(name)
    }
  }

  // A settled choice has at most one option left, so `without` draws it as plain steps.
  unpicked = picking.find_unpicked(path, picks)
  left_out = find_left_out(stops, skips, unpicked)
  kept = pruning.without(path, left_out.all)
  filled = Set.of(list_stops(kept).map(stop => stop.place()))
  prove is_left(kept, filled, path, skips, picks)
  if find_loss(path, filled) is some(loss) { fail Refusal.lost_essential(loss) }
  if not pruning.has_step(kept) { fail Refusal.no_steps }

  prove every part in parts_in(path) {
    every pick in picks { not (settles(pick, part) and is_open(part, left_out.all)) }
  } by {
    settled_is_shut(part, pick, path, left_out.all)
  }

  proof essentials.no_part_lost(path, filled)
  Plan { path: kept, left_out }
}
