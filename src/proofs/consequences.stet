// What follows from the claims on `plan`. Nothing calls these lemmas, and they're public so that
// they're proved all the same.
part of planning

// Nothing that the child asked to skip is shown, and nor is anything that needs a missing step.
pub proof fn nothing_skipped_is_shown(path: [Part], skips: [Text], picks: [Text]) {
  claim if plan(path, skips, picks) returns made {
    every stop in stops_in(made.path) {
      not is_asked(stop, skips) and every need in stop.needs { not made.left_out.all.has(need) }
    }
  }
}

// Nothing is shown from the other options of a choice that a pick settles.
pub proof fn nothing_unpicked_is_shown(path: [Part], skips: [Text], picks: [Text]) {
  claim if plan(path, skips, picks) returns made {
    every stop in stops_in(made.path) {
      every pick in picks { not passes_over(pick, stop.name, path) }
    }
  }
}

// Whichever step or stand-in a card needs is on the pages too.
pub proof fn needs_are_shown(path: [Part], skips: [Text], picks: [Text]) {
  claim if plan(path, skips, picks) returns made {
    every stop in stops_in(made.path) {
      every step in steps_in(path) {
        if stop.needs.has(step.name) { steps_in(made.path).has(step) }
      }
    }
  }
}

// The child sees a step or one stand-in for it, never both and never two.
pub proof fn no_place_is_shared(path: [Part], skips: [Text], picks: [Text]) {
  require is_well_formed(stops_in(path))
  claim if plan(path, skips, picks) returns made {
    every one in stops_in(made.path) {
      every other in stops_in(made.path) {
        if one.place() == other.place() { one == other }
      }
    }
  }

  if plan(path, skips, picks) returns made {
    leaving_out.one_for_each_place(made.left_out, stops_in(path), skips)
  }
}

// A place is only empty if its step and all of its stand-ins are ruled out.
pub proof fn places_are_filled(path: [Part], skips: [Text], picks: [Text]) {
  require is_well_formed(stops_in(path))
  claim if plan(path, skips, picks) returns made {
    every stop in stops_in(path) {
      is_ruled_out(stop, made.left_out.all, skips, made.left_out.unpicked)
        or is_place_taken(stop, stops_in(path), made.left_out.all)
    }
  }

  if plan(path, skips, picks) returns made {
    leaving_out.one_for_each_place(made.left_out, stops_in(path), skips)
  }
}

// A break that's outside any choice is never lost, unless it's left out itself.
pub proof fn outer_breaks_are_kept(path: [Part], skips: [Text], picks: [Text]) {
  claim if plan(path, skips, picks) returns made {
    every part in path {
      if part is :pause(stop) and not made.left_out.all.has(stop.name) { made.path.has(part) }
    }
  }
}

// With nothing to skip or pick and no stand-ins, the visit is just as it was written.
pub proof fn plain_visit_is_unchanged(path: [Part], skips: [Text], picks: [Text]) {
  require skips.is_empty(), picks.is_empty(), not has_stand_in(path), has_real_choices(path)
  claim if plan(path, skips, picks) returns made { lines_in(made.path) == lines_in(path) }

  if plan(path, skips, picks) returns made { pruning.nothing_struck_out(path, made.left_out.all) }
}
