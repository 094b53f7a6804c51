// Puts back what was left out of a text before it was read.

pub trait Omission {
  position(self) -> Size  // where it was taken from, in the text that's left
  chars(self) -> [Char]
}

// Whether the omissions are in order, in a text of this size.
pub spec fn are_in_order<O: Omission>(found: [O], size: Int) -> Bool {
  every j in 0..found.size {
    found[j].position() <= size and every i in 0..j { found[i].position() <= found[j].position() }
  }
}

// Returns the items with one more for each character of each omission, where that was taken from.
pub spec fn merged<T: Exact, O: Omission>(items: [T], found: [O], item_for: fn(Char) -> T) -> [T] {
  last = found.last() else return items
  if last.position() > items.size { return items }
  merged(items[..last.position()], found[..found.size - 1], item_for)
    + last.chars().map(item_for)
    + items[last.position()..]
}

// `items` has one for each character of the text that's left. Returns one for each character of the
// text as it was.
pub fn put_back<T: Copy, O: Omission>(items: [T], found: [O], item_for: fn(Char) -> T) -> List<T> {
  claim result == merged(items, found, item_for)

  var whole = List<T>(), from = 0
  for done, omission in found {
    invariant from <= items.size and whole == merged(items[..from], found[..done], item_for)
    invariant from == (found[..done].last()?.position() else 0)

    whole.extend(items[from..omission.position()])
    whole += omission.chars().map(item_for)
    from = omission.position()
  }

  whole.extend(items[from..])
  whole
}
