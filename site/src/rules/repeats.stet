// Whether a list has the same item twice.

pub fn has_repeat<T: Equal>(items: [T]) -> Bool {
  claim result == not has_no_repeats(items)

  for at, item in items {
    if items[..at].has(item) { return true }
  }

  false
}

// This is what claims mean by it, and is written apart from the code above so that it checks that.
pub spec fn has_no_repeats<T: Equal>(items: [T]) -> Bool {
  every later in 0..items.size {
    every earlier in 0..later { items[earlier] != items[later] }
  }
}
