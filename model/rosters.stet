// Lists of identifiers that have no repeats, and whose order doesn't matter.

pub spec fn has_no_repeats<T: Exact>(ids: [T]) -> Bool {
  every j in 0..ids.size {
    every i in 0..j { not identical(ids[i], ids[j]) }
  }
}

// Searches from the end, so that emptying a list from its end takes linear time.
pub fn remove<T: Equal + Plain>(edit ids: List<T>, id: T) {
  proved require has_no_repeats(ids)
  claim has_no_repeats(ids) and ids.size == old ids.size - 1
  claim every other: T { ids.has(other) == (other != id and (old ids).has(other)) }

  at = ids.find_last_where(each => each == id) else panic("an owner lists all that it owns")
  ids.swap_remove(at)
}
