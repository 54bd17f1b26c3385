test "a new address is drawn again if the run has had it" {
  var premises = Premises.new(1), rng = random.new(5), same_rng = random.new(5)
  first = premises.occupy(IndustryId(0), reuse: 0.0, rng: edit rng)
  if each(false, true) { premises.vacate(IndustryId(0), first) }
  expect premises.occupy(IndustryId(0), reuse: 0.0, rng: edit same_rng) != first
}
