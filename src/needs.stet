// Follows needs from one stop to the next, to find all that depends on some steps.
import ./visit { Stop }

// Returns `names`, and the name of each stop that needs one of them, directly or through others.
pub fn with_dependents(names: Set<Text>, stops: [Stop]) -> Set<Text> {
  claim is_within(names, result) and has_dependents(result, stops)
  claim is_reached(result, names, stops) and has_reasons(result, names, stops)

  if names.is_empty() { return Set() }

  dependents = find_dependents(stops)
  var found = copy names, pending = names.keys()
  while pending.pop() is some(name) {
    invariant every waiting in pending { found.has(waiting) }
    invariant is_within(names, found) and is_reached(found, names, stops)
    invariant has_reasons(found, names, stops)
    invariant every stop in stops {
      every need in stop.needs {
        if found.has(need) { found.has(stop.name) or pending.has(need) }
      }
    }

    direct = dependents.get(name) else continue
    for dependent in direct {
      invariant found.has(name)
      invariant every waiting in pending { found.has(waiting) }
      invariant is_within(names, found) and is_reached(found, names, stops)
      invariant has_reasons(found, names, stops)
      invariant every stop in stops {
        every need in stop.needs {
          if found.has(need) {
            found.has(stop.name) or pending.has(need) or (need == name and _rest.has(stop.name))
          }
        }
      }

      if found.add(dependent) { pending.push(dependent) }
    }
  }

  found
}

// Returns, for each step that's needed, the names of the stops that need it.
fn find_dependents(stops: [Stop]) -> Map<Text, Set<Text>> {
  claim every need: Text, name: Text {
    links(result, need, name) == any stop in stops { stop.name == name and stop.needs.has(need) }
  }

  var dependents = Map<Text, Set<Text>>()
  for at, stop in stops {
    invariant every need: Text, name: Text {
      links(dependents, need, name)
        == any done in stops[..at] { done.name == name and done.needs.has(need) }
    }

    for index, needed in stop.needs {
      invariant every need: Text, name: Text {
        links(dependents, need, name)
          == ((any done in stops[..at] { done.name == name and done.needs.has(need) })
            or (stop.name == name and stop.needs[..index].has(need)))
      }

      dependents.get_or_insert(needed, Set()).add(stop.name)
    }
  }

  dependents
}

// The rest of this file is the terms that the claims use.

pub spec fn is_within(names: Set<Text>, others: Set<Text>) -> Bool {
  every name in names { others.has(name) }
}

// Says whether `names` has each stop that needs one of `names`.
pub spec fn has_dependents(names: Set<Text>, stops: [Stop]) -> Bool {
  every stop in stops {
    if stop.needs.any(need => names.has(need)) { names.has(stop.name) }
  }
}

// Says whether `found` has no more than `names` and what depends on them.
pub spec fn is_reached(found: Set<Text>, names: Set<Text>, stops: [Stop]) -> Bool {
  every other: Set<Text> {
    if is_within(names, other) and has_dependents(other, stops) { is_within(found, other) }
  }
}

// Says whether each of `found` is one of `names`, or needs one of `found`.
pub spec fn has_reasons(found: Set<Text>, names: Set<Text>, stops: [Stop]) -> Bool {
  every name in found {
    names.has(name) or any stop in stops {
      stop.name == name and stop.needs.any(need => found.has(need))
    }
  }
}

spec fn links(dependents: Map<Text, Set<Text>>, need: Text, name: Text) -> Bool {
  dependents.get(need) is some(names) and names.has(name)
}
