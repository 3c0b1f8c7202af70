// Chooses some of a row of lists, so that between them they still hold every item.

// The result says which lists are kept. It isn't always the fewest possible, but none is spare.
pub fn choose<T: Key + Copy + Owned>(lists: [List<T>]) -> List<Bool> {
  claim result.size == lists.size
  claim is_covered(lists, result)
  claim every i in 0..lists.size {
    if result[i] { is_needed(lists, result, i) }
  }

  holders = index(lists)
  var kept = List.filled(lists.size, true)
  order = smallest_first(lists)
  for at, i in order {
    // Nothing is ever uncovered, and a list that was needed stays so as others are dropped.
    invariant kept.size == lists.size and is_covered(lists, kept)
    invariant every done in order[..at] {
      if kept[done] { is_needed(lists, kept, done) }
    }

    if lists[i].all(item => holders[item].any(other => other != i and kept[other])) {
      kept[i] = false
    }
  }

  kept
}

pub spec fn is_covered<T: Key>(lists: [List<T>], kept: [Bool]) -> Bool {
  every i in 0..lists.size {
    every item in lists[i] {
      any k in 0..lists.size { kept.get(k) == true and lists[k].has(item) }
    }
  }
}

pub spec fn is_needed<T: Key>(lists: [List<T>], kept: [Bool], i: Int) -> Bool {
  0 <= i < lists.size and any item in lists[i] {
    every k in 0..lists.size { k == i or kept.get(k) != true or not lists[k].has(item) }
  }
}

// The positions of the lists that hold each item.
pub fn index<T: Key + Copy + Owned>(lists: [List<T>]) -> Map<T, List<Size>> {
  claim every i in 0..lists.size {
    every item in lists[i] { result.has(item) and result[item].has(i) }
  }

  claim every item, found in result {
    every i in found { i < lists.size and lists[i].has(item) }
  }

  var holders = Map<T, List<Size>>()
  for i, list in lists {
    for item in list { holders.get_or_insert(item, []).push(i) }
  }

  holders
}

// Each position that an index has under any of these items, once.
pub fn look_up<T: Key + Copy + Owned>(items: [T], holders: Map<T, List<Size>>) -> List<Size> {
  claim every i in result {
    any item in items { holders.has(item) and holders[item].has(i) }
  }

  claim every item in items {
    if holders.has(item) {
      every i in holders[item] { result.has(i) }
    }
  }

  var found = Set<Size>()
  for item in items {
    if holders.get(item) is some(more) { found.extend(more) }
  }

  found.keys()
}

// Dropping the small lists first leaves a few large ones. Of two that are equal, the first stays.
fn smallest_first<T>(lists: [List<T>]) -> List<Int> {
  claim every i in result { 0 <= i < lists.size }
  claim every i in 0..lists.size { result.has(i) }

  List.filled_by(lists.size, i => i).sorted_by(i => (lists[i].size, -i))
}

expect choose<Int>([[1], [1, 2], [1, 2, 3], [1, 4]]) == [false, false, true, true]
expect choose<Int>([[1, 2], [1, 2]]) == [true, false]
expect choose<Int>([[1], [1, 2], [2]]) == [false, true, false]
expect choose<Int>([]).is_empty()
