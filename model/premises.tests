test "a new address is drawn again if the run has had it" {
  var premises = Premises.new(1), rng = random.new(5), same_rng = random.new(5)
  first = premises.occupy(IndustryId(0), reuse: 0.0, rng: edit rng)
  if each(false, true) { premises.vacate(IndustryId(0), first) }
  expect premises.occupy(IndustryId(0), reuse: 0.0, rng: edit same_rng) != first
}

const retail = IndustryId(0)

// Returns premises with three vacant addresses, and those in the order in which they were vacated.
fn three_vacancies(edit rng: Rng) -> (Premises, List<Address>) {
  var premises = Premises.new(1)
  addresses = List.filled_by(3, _ => premises.occupy(retail, 0.0, edit rng))
  for address in addresses { premises.vacate(retail, address) }
  (premises, addresses)
}

test "only a vacant address can be reoccupied" {
  var rng = random.new(5)
  var (premises, addresses) = three_vacancies(edit rng)
  expect not premises.reoccupy(premises.occupy(retail, each(0.0, 1.0), edit rng))
  expect premises.reoccupy(addresses[0])
  expect not premises.reoccupy(addresses[0])
}

test "a reoccupied address isn't reused, and the others keep their order" {
  var rng = random.new(5)
  var (premises, addresses) = three_vacancies(edit rng)
  taken = addresses[each(0..3)]
  expect premises.reoccupy(taken)

  given = List.filled_by(3, _ => premises.occupy(retail, 1.0, edit rng))
  expect given[..2] == addresses.filter(address => address != taken).reversed()
  expect not addresses.has(given[2])
}

test "an address that's reoccupied and vacated again is the latest, and is reused once" {
  var rng = random.new(5)
  var (premises, addresses) = three_vacancies(edit rng)
  expect premises.reoccupy(addresses[0])
  premises.vacate(retail, addresses[0])

  given = List.filled_by(4, _ => premises.occupy(retail, 1.0, edit rng))
  expect given[..3] == [addresses[0], addresses[2], addresses[1]]
  expect not addresses.has(given[3])
}
