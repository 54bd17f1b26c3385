// Gives each new workplace an address that no other has.

import random { Rng }
import ./rosters { has_no_repeats }
import ./units { Address, IndustryId, address_count }

pub type Premises {
  // Every address that the run has had.
  pub readonly known: Set<Address> = Set(),
  // Each industry's vacant addresses, with the latest last.
  vacancies: List<List<Address>>,
}
  claim every address: Address {
    if @known.has(address) { 0 <= Int(address) < 1 << 53 }
  }
  claim every list in @vacancies {
    has_no_repeats(list) and every address in list { @known.has(address) }
  }
  claim every i, one in @vacancies {
    every j, other in @vacancies {
      i == j or every address in one { not other.has(address) }
    }
  }
  claim every method {
    every address: Address {
      if (old @known).has(address) { @known.has(address) }
    }
  }

// The address has been given out, and hasn't been vacated since.
pub spec fn Premises.is_taken(self, address: Address) -> Bool {
  @known.has(address) and every list in @vacancies { not list.has(address) }
}

pub fn Premises.new(industries: Size) -> Premises {
  Premises { vacancies: List.filled(industries, List<Address>()) }
}

// By the chance `reuse`, takes the address that the industry vacated last, if it has one. Otherwise
// it takes a new one.
pub fn Premises.occupy(edit self, industry: IndustryId, reuse: F64, edit rng: Rng) -> Address {
  claim not (old self).is_taken(result) and @is_taken(result)
  claim every other: Address {
    other == result or @is_taken(other) == (old self).is_taken(other)
  }

  claim not (old @known).has(result) or (old @vacancies)[Int(industry)].last() == result

  if rng.chance(reuse) {
    if @vacancies[Int(industry)].pop() is some(vacant) { return vacant }
  }

  // Any order among new addresses would tell the office how many workplaces have really opened.
  loop {
    address = Address(rng.below(address_count))
    if @known.add(address) { return address }
  }
}

pub fn Premises.vacate(edit self, industry: IndustryId, address: Address) {
  proved require @is_taken(address)
  claim every other: Address {
    @is_taken(other) == (other != address and (old self).is_taken(other))
  }

  @vacancies[Int(industry)].push(address)
}
