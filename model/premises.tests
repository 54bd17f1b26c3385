test "a new address is drawn again if the run has had it" {
  var premises = Premises.new(1), rng = random.new(5), same_rng = random.new(5)
  first = premises.occupy(IndustryId(0), reuse: 0.0, rng: edit rng)
  if each(false, true) { premises.vacate(IndustryId(0), first) }
  expect premises.occupy(IndustryId(0), reuse: 0.0, rng: edit same_rng) != first
}

const retail = IndustryId(0)

// Returns premises with three vacant addresses, and those in the order in which they were vacated.
fn three_vacancies(edit rng: Rng) -> (Premises, List<Address>) {
  var premises = Premises.new(1)
  addresses = List.filled_by(3, _ => premises.occupy(retail, 0.0, edit rng))
  for address in addresses { premises.vacate(retail, address) }
  (premises, addresses)
}

test "only a vacant address can be reoccupied" {
  var rng = random.new(5)
  var (premises, addresses) = three_vacancies(edit rng)
  expect not premises.reoccupy(premises.occupy(retail, each(0.0, 1.0), edit rng))
  expect premises.reoccupy(addresses[0])
  expect not premises.reoccupy(addresses[0])
}

test "a reoccupied address isn't reused, and each of the others is" {
  var rng = random.new(5)
  var (premises, addresses) = three_vacancies(edit rng)
  taken = addresses[each(0..3)]
  expect premises.reoccupy(taken)

  given = List.filled_by(3, _ => premises.occupy(retail, 1.0, edit rng))
  expect given[..2].sorted() == addresses.filter(address => address != taken).sorted()
  expect not addresses.has(given[2])
}

test "an address that's reoccupied and vacated again is reused once" {
  var rng = random.new(5)
  var (premises, addresses) = three_vacancies(edit rng)
  expect premises.reoccupy(addresses[0])
  premises.vacate(retail, addresses[0])

  given = List.filled_by(4, _ => premises.occupy(retail, 1.0, edit rng))
  expect given[..3].sorted() == addresses.sorted()
  expect not addresses.has(given[3])
}

// Each number picks an industry or an address, among those that the step can apply to.
type Step = occupy(u8) | reuse(u8) | vacate(u8) | reoccupy(u8)

data Plot { address: Address, industry: IndustryId, is_vacant: Bool = false }

// Returns premises of two industries after these steps, and a plain record of their addresses.
fn after_steps(steps: [Step], edit rng: Rng) -> (Premises, List<Plot>) {
  var premises = Premises.new(2), plots = List<Plot>()
  for step in List.filled_by(6, at => Step.occupy(u8(at))) + steps {
    match step {
      :occupy(pick) | :reuse(pick) => {
        industry = IndustryId(Int(pick) % 2)
        address = premises.occupy(industry, if step is :reuse(_) { 1.0 } else { 0.0 }, edit rng)
        plots.retain(plot => plot.address != address)
        plots.push(Plot { address, industry })
      }
      :vacate(pick) => {
        edit plot = plots[Int(pick) % plots.size]
        if not plot.is_vacant { premises.vacate(plot.industry, plot.address) }
        plot.is_vacant = true
      }
      :reoccupy(pick) => {
        edit plot = plots[Int(pick) % plots.size]
        expect premises.reoccupy(plot.address) == plot.is_vacant
        plot.is_vacant = false
      }
    }
  }

  (premises, plots)
}

test "each of an industry's vacancies is equally likely, whatever came before" (steps: List<Step>) {
  var rng = random.new(5)
  (premises, plots) = after_steps(steps, edit rng)
  vacancies = plots.filter(plot => plot.is_vacant and plot.industry == retail)
  drawn = List.filled_by(1000, _ => {
    var trial = copy premises
    trial.occupy(retail, 1.0, edit rng)
  })

  // The margin is at least five standard deviations.
  for plot in plots {
    expected = if vacancies.has(plot) { 1000.0 / F64(vacancies.size) } else { 0.0 }
    times = drawn.count(address => address == plot.address)
    expect (F64(times) - expected).abs() <= 5.0 * expected.sqrt()
  }
}
