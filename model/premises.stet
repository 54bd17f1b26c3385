// Gives each new workplace an address that no other has.

import random { Rng }
import ./units { Address, IndustryId, address_count }

pub type Premises {
  // Every address that the run has had.
  pub readonly known: Set<Address> = Set(),
  // Each address that's vacant, and the industry that vacated it.
  vacant: Map<Address, IndustryId> = Map(),
  // The same addresses, by industry.
  vacancies: List<Set<Address>>,
}
  claim every address: Address {
    if @known.has(address) { 0 <= Int(address) < 1 << 53 }
  }
  claim every address: Address {
    if @vacant.get(address) is some(industry) {
      @known.has(address)
        and 0 <= Int(industry) < @vacancies.size
        and @vacancies[Int(industry)].has(address)
    }
  }
  claim every at, own in @vacancies {
    every address: Address {
      if own.has(address) { @vacant.get(address) == IndustryId(at) }
    }
  }
  claim every method {
    every address: Address {
      if (old @known).has(address) { @known.has(address) }
    }
  }

// The address has been given out, and hasn't been vacated since.
pub spec fn Premises.is_taken(self, address: Address) -> Bool {
  @known.has(address) and not @vacant.has(address)
}

pub fn Premises.new(industries: Size) -> Premises {
  Premises { vacancies: List.filled(industries, Set<Address>()) }
}

// By the chance `reuse`, takes any one of the addresses that the industry has left vacant, each
// equally likely. Otherwise, or if there's none, it takes a new one.
pub fn Premises.occupy(edit self, industry: IndustryId, reuse: F64, edit rng: Rng) -> Address {
  claim not (old self).is_taken(result) and @is_taken(result)
  claim every other: Address {
    other == result or @is_taken(other) == (old self).is_taken(other)
  }

  claim not (old @known).has(result) or (old @vacant).get(result) == industry

  edit own = @vacancies[Int(industry)]
  if rng.chance(reuse) and not own.is_empty() {
    address = own.key_at(rng.below(own.size))
    own.swap_remove(address)
    @vacant.swap_remove(address)
    return address
  }

  // Any order among new addresses would tell the office how many workplaces have really opened.
  loop {
    address = Address(rng.below(address_count))
    if @known.add(address) { return address }
  }
}

// Takes this very address. Returns false, and changes nothing, unless it's vacant.
pub fn Premises.reoccupy(edit self, address: Address) -> Bool {
  claim result == ((old @known).has(address) and not (old self).is_taken(address))
  claim if result { @is_taken(address) } else { identical(self, old self) }
  claim every other: Address {
    other == address or @is_taken(other) == (old self).is_taken(other)
  }

  industry = @vacant.swap_remove(address) else return false
  @vacancies[Int(industry)].swap_remove(address)
  true
}

pub fn Premises.vacate(edit self, industry: IndustryId, address: Address) {
  proved require @is_taken(address)
  claim @vacant.get(address) == industry
  claim every other: Address {
    @is_taken(other) == (other != address and (old self).is_taken(other))
  }

  @vacant[address] = industry
  @vacancies[Int(industry)].add(address)
}
