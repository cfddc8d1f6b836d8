// Stretches of whole numbers, and the numbers from zero up that they leave uncovered.

// It includes `from` but not `until`, and has no end if that's none.
pub data Stretch { from: Int, until: Int? }
  where until is none or (until is some(end) and from < end)

pub spec fn is_in(stretch: Stretch, n: Int) -> Bool {
  stretch.from <= n and if stretch.until is some(end) { n < end } else { true }
}

pub spec fn is_covered(stretches: [Stretch], n: Int) -> Bool {
  any stretch in stretches { is_in(stretch, n) }
}

fn Stretch.ends_before(self, n: Int) -> Bool { @until is some(end) and end < n }

// Returns none if there's a number between the two that neither includes.
fn joined(a: Stretch, b: Stretch) -> Stretch? {
  claim if result is some(both) {
    every n: Int { is_in(both, n) == (is_in(a, n) or is_in(b, n)) }
  }

  if a.ends_before(b.from) or b.ends_before(a.from) { return none }
  until: Int? = if a.until is some(end) and b.until is some(other) { max(end, other) } else { none }
  Stretch { from: min(a.from, b.from), until }
}

// Joins the stretch to the last one if they meet, which keeps the list short when neighbors are
// added in order.
pub fn cover(edit stretches: List<Stretch>, added: Stretch) {
  claim every n: Int {
    if n >= 0 {
      is_covered(stretches, n) == (is_covered(old stretches, n) or is_in(added, n))
    }
  }

  if added.ends_before(1) { return }
  if edit stretches.last() is some(last) and joined(last, added) is some(both) {
    last = both
  } else {
    stretches.push(added)
  }
}

// The numbers from zero up that no stretch covers, in order, with each stretch as long as it can
// be.
pub fn uncovered(take stretches: List<Stretch>) -> List<Stretch> {
  claim every n: Int {
    is_covered(result, n) == (n >= 0 and not is_covered(old stretches, n))
  }

  stretches.sort_by_int(stretch => stretch.from)
  var free = List<Stretch>(), from = 0
  for stretch in stretches {
    if stretch.from > from { free.push(Stretch { from, until: stretch.from }) }
    until = stretch.until else return free
    from = max(from, until)
  }

  free.push(Stretch { from, until: none })
  free
}
