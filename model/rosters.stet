// Lists of identifiers that have no repeats, and whose order doesn't matter.
//
// There are two ways to take an identifier off one. Subsidiaries are searched for, which needs no
// more memory, and is quick since they leave a few at a time, or all together from the list's end.
// But a huge firm can lose most of its workplaces in one month, in any order, and searching for
// each would take quadratic time. So the economy keeps each workplace's position.

import ./units { WorkplaceId }

pub spec fn has_no_repeats<T: Exact>(ids: [T]) -> Bool {
  every j in 0..ids.size {
    every i in 0..j { not identical(ids[i], ids[j]) }
  }
}

// Searches from the end, so that emptying a list from its end takes linear time.
pub fn remove_by_search<T: Equal + Plain>(edit ids: List<T>, id: T) {
  proved require has_no_repeats(ids)
  claim has_no_repeats(ids) and ids.size == old ids.size - 1
  claim every other: T { ids.has(other) == (other != id and (old ids).has(other)) }

  at = ids.find_last_where(each => each == id) else panic("an owner lists all that it owns")
  ids.swap_remove(at)
}

// Each of these workplaces is where `positions` says that it is.
pub spec fn is_indexed(ids: [WorkplaceId], positions: [Int]) -> Bool {
  every at, id in ids { 0 <= Int(id) < positions.size and positions[Int(id)] == at }
}

// Takes a workplace off its owner's list, and moves the last one into the gap.
pub fn remove_by_position(edit ids: List<WorkplaceId>, edit positions: List<Int>, id: WorkplaceId) {
  proved require is_indexed(ids, positions) and ids.has(id)
  claim is_indexed(ids, positions) and ids.size == old ids.size - 1
  claim every other: WorkplaceId { ids.has(other) == (other != id and (old ids).has(other)) }
  claim positions.size == old positions.size and every at, position in old positions {
    positions[at] == position or ids.has(WorkplaceId(at))
  }

  gap = positions[Int(id)]
  ids.swap_remove(gap)
  if gap < ids.size { positions[Int(ids[gap])] = gap }
}
