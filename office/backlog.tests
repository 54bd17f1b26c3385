import /model/history { ParentChange }
import /model/settings { Channel, Reporting }
import /model/units { FirmId }
import ./notices { Notice }
import ./post { Post }

// Three notices say the same, and only the first has a duplicate. Returns the numbers of the four
// letters as they arrive, one a month.
fn order_of_arrival(seed: Int) -> List<Int> {
  notice = Notice {
    dated: 1,
    filing: :parent_declared(ParentChange { firm: FirmId(0), parent: none }),
  }

  var carrier = Post.new(1, random.stream(seed, 0)), backlog = Backlog.new(random.stream(seed, 1))
  for duplication in [1.0, 0.0, 0.0] {
    expect carrier.send(notice, Reporting { changes: Channel { duplication } })
  }

  letters = [1, 2, 3, 4].flat_map(month => backlog.admit(carrier.deliver(month), 1))
  expect letters.filter(each => each.number == 0).map(each => each.source.is_duplicate)
    == [false, true]
  letters.map(each => each.number)
}

test "every order that has an original before its duplicate is equally likely" {
  var times = Map<List<Int>, Int>()
  for seed in 0..12_000 { times.increment(order_of_arrival(seed)) }

  // The margin is four standard deviations.
  expect times.size == 12 and times.all((_, count) => 879 < count < 1121)
}
