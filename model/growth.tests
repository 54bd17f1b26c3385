fn fitted(take sizes: List<Int>, most: Employees, seed: Int) -> List<Int> {
  var rng = random.new(seed)
  fit(edit sizes, most, edit rng)
  sizes
}

test fitted {
  [], 5, 1                    => []
  [1, 3, 5], 5, 1             => [1, 3, 5]
  [130, 10, 20], 100, 1       => [100, 20, 40]
  [200, 90, 5, 5], 100, 1     => [100, 100, 50, 50]
  [0, 0, 0, 1, 10, 20], 99, 1 => [1, 1, 1, 1, 9, 18]
  [0, 0, 2], 5, 1             => [1, 1, 1]
  [20, 0, 4], 5, 1            => [5, 5, 5]
}

test "a spare employee is gained or lost by size, and not by a place in the list" {
  (first, step) = each((100, 1), (0, -1))
  (at, size) = each((1, 10), (2, 30), (3, 10))
  runs = List.filled_by(5000, seed => fitted([first, 10, 30, 10], 99, seed))
  expect (runs.count(sizes => sizes[at] == size + step) - 100 * size).abs() < 140
}

test "the largest workplaces can pass on more than an Int could multiply" {
  most = 1_000_000_000
  sizes = List.filled(100, 2 * most) + List.filled(400, most / 2)
  expect fitted(sizes, most, 1) == List.filled(100, most) + List.filled(400, most / 4 * 3)
}

test "an industry's only workplace can leave either limit" {
  employees: Employees = each(1, 50)
  var rng = random.new(1)
  months = List.filled_by(
    100,
    _ => next_staff([employees], growth: 0.0, volatility: 0.3, most: 50, edit rng),
  )
  expect months.any(staff => staff[0] != employees)
}

// The claims on `fit` cover the calls that return. This checks that they do.
test "any sizes can be fitted" (sizes: List<u32>, most: Employees, seed: Int) {
  total = sizes.sum(size => Int(size)).clamp(sizes.size, sizes.size * most)
  expect fitted(sizes.map(size => Int(size)), most, seed).sum() == total
}
