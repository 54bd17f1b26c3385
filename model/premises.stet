// Gives each new workplace an address that no other has.

import random { Rng }
import ./units { Address, IndustryId, address_count }

pub type Premises {
  // Every address that the run has had.
  pub readonly known: Set<Address> = Set(),
  // Each address that's vacant, and the industry that vacated it.
  vacant: Map<Address, IndustryId> = Map(),
  // What each industry has vacated, with the latest last. To save a search, an address that's
  // reoccupied stays here until `occupy` comes to it.
  vacancies: List<List<Address>>,
}
  claim every address: Address {
    if @known.has(address) { 0 <= Int(address) < 1 << 53 }
  }
  claim every address: Address {
    if @vacant.get(address) is some(industry) {
      @known.has(address)
        and 0 <= Int(industry) < @vacancies.size
        and @vacancies[Int(industry)].has(address)
    }
  }
  claim every method {
    every address: Address {
      if (old @known).has(address) { @known.has(address) }
    }
  }

// The address has been given out, and hasn't been vacated since.
pub spec fn Premises.is_taken(self, address: Address) -> Bool {
  @known.has(address) and not @vacant.has(address)
}

spec fn Premises.latest_vacancy(self, industry: IndustryId) -> Address? {
  try (try @vacancies.get(Int(industry))).last_where(address => @vacant.get(address) == industry)
}

pub fn Premises.new(industries: Size) -> Premises {
  Premises { vacancies: List.filled(industries, List<Address>()) }
}

// By the chance `reuse`, takes the address that the industry vacated last, if it has one. Otherwise
// it takes a new one.
pub fn Premises.occupy(edit self, industry: IndustryId, reuse: F64, edit rng: Rng) -> Address {
  claim not (old self).is_taken(result) and @is_taken(result)
  claim every other: Address {
    other == result or @is_taken(other) == (old self).is_taken(other)
  }

  claim not (old @known).has(result) or (old self).latest_vacancy(industry) == result

  if rng.chance(reuse) {
    while @vacancies[Int(industry)].pop() is some(address) {
      invariant @latest_vacancy(industry) == (old self).latest_vacancy(industry)

      if @vacant.get(address) == industry {
        @vacant.swap_remove(address)
        return address
      }
    }
  }

  // Any order among new addresses would tell the office how many workplaces have really opened.
  loop {
    address = Address(rng.below(address_count))
    if @known.add(address) { return address }
  }
}

// Takes this very address. Returns false, and changes nothing, unless it's vacant.
pub fn Premises.reoccupy(edit self, address: Address) -> Bool {
  claim result == ((old @known).has(address) and not (old self).is_taken(address))
  claim if result { @is_taken(address) } else { identical(self, old self) }
  claim every other: Address {
    other == address or @is_taken(other) == (old self).is_taken(other)
  }

  @vacant.swap_remove(address) is not none
}

pub fn Premises.vacate(edit self, industry: IndustryId, address: Address) {
  proved require @is_taken(address)
  claim @latest_vacancy(industry) == address
  claim every other: Address {
    @is_taken(other) == (other != address and (old self).is_taken(other))
  }

  @vacant[address] = industry
  @vacancies[Int(industry)].push(address)
}
