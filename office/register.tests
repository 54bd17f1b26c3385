import /model/history { FirmEnd, FirmStart, IndustryChange, Resize }
import /model/units { Address, FirmId, IndustryId }

const retail = IndustryId(1)
const seller = FirmId(4)
const buyer = FirmId(5)

fn shop(owner: FirmId) -> Site {
  Site { workplace: WorkplaceId(0), owner, industry: retail, address: Address(7), employees: 3 }
}

fn form(number: Int, owner: FirmId) -> WorkplaceForm {
  WorkplaceForm {
    registration: RegistrationId(number),
    owner,
    industry: retail,
    address: Address(7),
    employees: 3,
  }
}

fn register_with_shop() -> Register {
  var register = Register.new(random.new(1))
  expect register.record([:workplace_opened(shop(seller))], 2, 0.0)
    == [:workplace_registered(form(0, seller))]
  register
}

const sale = Event.workplace_moved(Move { site: shop(buyer), from: seller })

test "a shop that changes owners can keep its number" {
  var register = register_with_shop()
  expect register.record([sale], 6, 0.0) == [:workplace_transferred(form(0, buyer))]
  expect register.entries == [Registration { workplace: WorkplaceId(0), issued: 2 }]
}

test "a shop that changes owners can seem to close and open, and the truth links its numbers" {
  var register = register_with_shop()
  expect register.record([sale], 6, 1.0)
    == [:workplace_deregistered(form(0, seller)), :workplace_registered(form(1, buyer))]
  expect register.record([:workplace_closed(shop(buyer))], 9, 1.0)
    == [:workplace_deregistered(form(1, buyer))]
  expect register.entries == [
    Registration {
      workplace: WorkplaceId(0),
      issued: 2,
      withdrawn: 6,
      successor: RegistrationId(1),
    },
    Registration { workplace: WorkplaceId(0), issued: 6, withdrawn: 9 },
  ]
}

test "a deal is filed just as a birth or a death is" {
  other: FirmId? = each(none, FirmId(9))
  var register = register_with_shop()
  events: List<Event> = [
    :firm_started(FirmStart { firm: buyer, industry: retail, predecessor: other }),
    :firm_ended(FirmEnd { firm: seller, industry: retail, successor: other }),
  ]
  expect register.record(events, 6, 0.0) == [
    :firm_registered(FirmForm { firm: buyer, industry: retail }),
    :firm_deregistered(FirmForm { firm: seller, industry: retail }),
  ]
}

test "a new main industry is filed, and growth isn't" {
  var register = register_with_shop()
  events: List<Event> = [
    :workplace_resized(Resize { site: shop(seller), from: 2 }),
    :industry_changed(IndustryChange { firm: seller, from: IndustryId(0), to: retail }),
  ]
  expect register.record(events, 6, 0.0)
    == [:firm_reclassified(FirmForm { firm: seller, industry: retail })]
}

test "each change of owners gets a new number by the chance that was set" {
  var register = register_with_shop()
  _ = register.record(List.filled(4000, sale), 6, 0.3)

  // The margin is four standard deviations.
  expect 1084 < register.entries.size - 1 < 1316
}
