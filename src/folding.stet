// Folds a sequence into groups: words into lines, parts of the path into rows, and rows into pages.

// Fills each group with as many items as fit in `room`, with `gap` between each two. An item that's
// too large for any group gets one to itself.
pub fn fold<T: Copy>(items: [T], room: Int, gap: Int, size: fn(T) -> Int) -> List<List<T>> {
  // Every item is in one group, whole and in order.
  claim identical(result.flat_map(group => group), items)
  claim every group in result {
    group.size == 1 or (group.size > 1 and group.sum(item => size(item) + gap) - gap <= room)
  }

  // A group only ends when the next item doesn't fit.
  claim every at in 1..result.size {
    result[at - 1].sum(item => size(item) + gap) + size(result[at][0]) > room
  }

  var groups = List<List<T>>(), group = List<T>(), used = 0
  for at, item in items {
    // The prover finds this one by itself, but it shows a reader why no item is lost.
    invariant identical(groups.flat_map(done => done) + group, items[..at])
    invariant used == group.sum(added => size(added) + gap)
    invariant group.size < 2 or used - gap <= room
    invariant groups.is_empty() or not group.is_empty()
    invariant every next in 1..=groups.size {
      first = if next < groups.size { groups[next][0] } else { group[0] }
      groups[next - 1].sum(added => size(added) + gap) + size(first) > room
    }

    if not group.is_empty() and used + size(item) > room {
      groups.push(replace(edit group, []))
      used = 0
    }

    group.push(item)
    used += size(item) + gap
  }

  if not group.is_empty() { groups.push(group) }
  groups
}

test "a group takes all that fits, and the gap only counts between items" {
  expect fold([4, 4, 4, 5, 1], 10, 2, size => size) == [[4, 4], [4], [5, 1]]
}

test "an item that's too large gets a group to itself" {
  expect fold([11, 1, 12, 1], 10, 0, size => size) == [[11], [1], [12], [1]]
}

test "no items make no groups" { expect fold(List<Int>(), 10, 0, size => size).is_empty() }
