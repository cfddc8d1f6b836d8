fn between(from: End, until: End) -> Stretch { Stretch { from, until } }
fn onward(from: End) -> Stretch { Stretch { from, until: none } }

test "stretches that overlap or just meet leave nothing between them" {
  expect uncovered([between(7, 9), between(2, 5), between(3, 4), between(5, 6)])
    == [between(0, 2), between(6, 7), onward(9)]
  expect uncovered([onward(4), between(-3, 1), between(8, 9)]) == [between(1, 4)]
  expect uncovered([]) == [onward(0)]
  expect uncovered([onward(0)]).is_empty()
}

test "neighbors are joined as they're added, and what's below zero is dropped" {
  var stretches = List<Stretch>()
  for added in [between(-4, 0), between(3, 5), between(5, 6), between(2, 3), between(7, 8)] {
    cover(edit stretches, added)
  }

  expect stretches == [between(2, 6), between(7, 8)]
}

type Start = Int where -5 <= it <= 30
type Extent = Int where 1 <= it <= 4

fn Stretch.has(self, n: Int) -> Bool {
  @from <= n and if @until is some(end) { n < end } else { true }
}

test "just the numbers that were never covered are left" (
  drawn: List<(Start, Extent)>,
  tail: Start?,
) {
  var added = drawn.map(((from, extent)) => between(from, from + extent))
  if tail is some(from) { added.insert(added.size / 2, onward(from)) }

  var stretches = List<Stretch>()
  for each in added { cover(edit stretches, each) }
  free = uncovered(stretches)
  for n in -6..40 {
    expect free.any(each => each.has(n)) == (n >= 0 and not added.any(each => each.has(n)))
  }

  for i in 1..free.size { expect free[i - 1].ends_before(free[i].from) }
}
