// Stretches of whole numbers, and the numbers from zero up that they leave uncovered.

// In tenths of a millimeter, this is room for any gap and any type's reach added together.
pub type End = Int where -1_000_000_000 <= it <= 1_000_000_000

// It includes `from` but not `until`, and has no end if that's none.
pub data Stretch { from: End, until: End? }
  where until is none or (until is some(end) and from < end)

pub spec fn is_in(stretch: Stretch, n: Int) -> Bool {
  stretch.from <= n and if stretch.until is some(end) { n < end } else { true }
}

pub spec fn is_covered(stretches: [Stretch], n: Int) -> Bool {
  any stretch in stretches { is_in(stretch, n) }
}

fn Stretch.ends_before(self, n: Int) -> Bool { @until is some(end) and end < n }

pub fn Stretch.includes(self, n: Int) -> Bool {
  @from <= n and if @until is some(end) { n < end } else { true }
}

// Returns none if there's a number between the two that neither includes.
fn joined(a: Stretch, b: Stretch) -> Stretch? {
  claim if result is some(both) {
    every n: Int { is_in(both, n) == (is_in(a, n) or is_in(b, n)) }
  }

  if a.ends_before(b.from) or b.ends_before(a.from) { return none }
  until: End? = if a.until is some(end) and b.until is some(other) { max(end, other) } else { none }
  Stretch { from: min(a.from, b.from), until }
}

// Joins the stretch to the last one if they meet, which keeps the list short when neighbors are
// added in order.
pub fn cover(edit stretches: List<Stretch>, added: Stretch) {
  claim every n: Int {
    if n >= 0 {
      is_covered(stretches, n) == (is_covered(old stretches, n) or is_in(added, n))
    }
  }

  if added.ends_before(1) { return }
  if edit stretches.last() is some(last) and joined(last, added) is some(both) {
    last = both
  } else {
    stretches.push(added)
  }
}

// Whether the stretch begins and ends between zero and the limit, if it ends at all.
pub spec fn is_within(stretch: Stretch, limit: Int) -> Bool {
  0 <= stretch.from <= limit and if stretch.until is some(end) { end <= limit } else { true }
}

// The numbers from zero up that no stretch covers, in order, with each stretch as long as it can
// be.
pub fn uncovered(take stretches: List<Stretch>) -> List<Stretch> {
  claim every n: Int {
    is_covered(result, n) == (n >= 0 and not is_covered(old stretches, n))
  }

  claim every j in 0..result.size {
    result[j].from >= 0 and every i in 0..j { result[i].ends_before(result[j].from) }
  }

  claim every limit: Size {
    if every stretch in old stretches { is_within(stretch, limit) } {
      every stretch in result { is_within(stretch, limit) }
    }
  }

  stretches.sort_by_int(stretch => stretch.from)
  var free = List<Stretch>(), from = 0
  for at, stretch in stretches {
    // All that's below `from` is settled, and none of the stretches so far goes past it.
    invariant every n: Int {
      is_covered(free, n) == (0 <= n < from and not is_covered(stretches, n))
    }

    invariant every done in stretches[..at] { done.until is some(end) and end <= from }
    invariant from >= 0 and every each in free { each.from >= 0 and each.ends_before(from) }

    if stretch.from > from { free.push(Stretch { from, until: stretch.from }) }
    until = stretch.until else return free
    from = max(from, until)
  }

  free.push(Stretch { from, until: none })
  free
}
