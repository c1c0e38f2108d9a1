// Finds keys that occur more than once, which most of the standard's tests come down to.

// Positions in a list: an item that's at fault, and the first item with the same key.
pub data Repeat { first: Size, again: Size }

// Returns each item whose key an earlier item has.
pub fn find<K: Key + Copy>(keys: [K]) -> List<Repeat> {
  claim every repeat in result {
    repeat.first < repeat.again < keys.size and keys[repeat.first] == keys[repeat.again]
  }

  claim if result.is_empty() {
    every j in 0..keys.size {
      every i in 0..j { keys[i] != keys[j] }
    }
  }

  var found = List<Repeat>()
  for again, first in first_positions(keys) {
    if first != again { found.push(Repeat { first, again }) }
  }

  found
}

// For each key, returns the position where it first occurs.
pub fn first_positions<K: Key + Copy>(keys: [K]) -> List<Size> {
  claim result.size == keys.size
  claim every i in 0..keys.size { result[i] <= i and keys[result[i]] == keys[i] }
  claim every j in 0..keys.size {
    every i in 0..j {
      if keys[i] == keys[j] { result[i] == result[j] }
    }
  }

  var seen = Map<K, Size>(), firsts = List<Size>()
  for at, key in keys {
    invariant firsts.size == at
    invariant every known, first in seen { first < at and keys[first] == known }
    invariant every i in 0..at { seen.get(keys[i]) == firsts[i] and firsts[i] <= i }

    if not seen.has(key) { seen[key] = at }
    firsts.push(seen.get(key) else panic("it was just added"))
  }

  firsts
}

expect find([7, 8, 7, 7]) == [Repeat { first: 0, again: 2 }, Repeat { first: 0, again: 3 }]
expect find(["a", "A"]) == []
