// The deals, which are acquisitions, mergers, buyouts and spin-offs. They change who owns a firm or
// a workplace, and nothing else about a workplace.

part of economy

pub spec fn Economy.employment(self) -> Int {
  @workplaces.sum(workplace => if workplace.closed is none { workplace.employees } else { 0 })
}

// The firm owns each of these workplaces, and none is listed twice.
pub spec fn Economy.can_sell(self, firm: FirmId, ids: [WorkplaceId]) -> Bool {
  has_no_repeats(ids) and every id in ids { @firms[Int(firm)].workplaces.has(id) }
}

// The workplaces in `ids` now belong to `owner`, and nothing else about any workplace has changed.
spec fn only_moved(was: Economy, now: Economy, ids: [WorkplaceId], owner: FirmId) -> Bool {
  now.workplaces.size == was.workplaces.size and every at, workplace in was.workplaces {
    now.workplaces[at]
      == if ids.has(WorkplaceId(at)) { Workplace { ..workplace, owner } } else { workplace }
  }
}

// One firm has `count` fewer workplaces and another has that many more, and none started or ended.
spec fn has_shifted(was: Economy, now: Economy, count: Int, from: FirmId, to: FirmId) -> Bool {
  now.firms.size == was.firms.size and every at, firm in was.firms {
    gain = if FirmId(at) == to { count } else if FirmId(at) == from { -count } else { 0 }
    now.firms[at].ended == firm.ended
      and now.firms[at].workplaces.size == firm.workplaces.size + gain
  }
}

// Makes the target a subsidiary of the buyer. Returns false, and changes nothing, if it already is
// one, or if the buyer is the target or is owned by it.
pub fn Economy.acquire(edit self, buyer: FirmId, target: FirmId) -> Bool {
  proved require @has_open_firm(buyer) and @has_open_firm(target)
  claim @workplaces == old @workplaces
  claim @employment() == (old self).employment()
  claim result
    == not ((old @ownership).chain_from(buyer).has(target)
      or (old @ownership).parent(target) == buyer)
  claim result or identical(self, old self)
  claim if result { @ownership.parent(target) == buyer }

  @ownership.parent(target) != buyer and @set_parent(target, buyer)
}

// Ends the target, and gives its workplaces and subsidiaries to the buyer. Returns false, and
// changes nothing, if the buyer is the target or is owned by it.
pub fn Economy.merge(edit self, buyer: FirmId, target: FirmId) -> Bool {
  proved require @has_open_firm(buyer) and @has_open_firm(target)
  claim @employment() == (old self).employment()
  claim result == not (old @ownership).chain_from(buyer).has(target)
  claim result or identical(self, old self)
  claim if result {
    only_moved(old self, self, (old self).firm(target).workplaces, buyer)
      and is_linked(old self, self, :merger, target, buyer)
      and not @has_open_firm(target)
  }

  if @ownership.chain_from(buyer).has(target) { return false }
  @absorb(buyer, target, :merger)
  true
}

// Replaces a firm with a new, independent one, and returns that.
pub fn Economy.buy_out(edit self, target: FirmId) -> FirmId {
  proved require @has_open_firm(target)
  claim @employment() == (old self).employment()
  claim Int(result) == old @firms.size and not @has_open_firm(target)
  claim only_moved(old self, self, (old self).firm(target).workplaces, result)
  claim is_linked(old self, self, :buyout, target, result)

  buyer = @start_firm(@jobs_at(@firm(target).workplaces), predecessor: target)
  @absorb(buyer, target, :buyout)
  buyer
}

// Moves some of a firm's workplaces, but not all, to a new, independent firm, and returns that.
pub fn Economy.spin_off(edit self, firm: FirmId, ids: [WorkplaceId]) -> FirmId {
  proved require @has_open_firm(firm) and 0 < ids.size < @firm(firm).workplaces.size
  proved require @can_sell(firm, ids)
  claim @employment() == (old self).employment()
  claim Int(result) == old @firms.size and @has_open_firm(firm)
  claim only_moved(old self, self, ids, result)
  claim @firms[Int(firm)].workplaces.size == (old @firms)[Int(firm)].workplaces.size - ids.size
  claim is_linked(old self, self, :spin_off, firm, result)

  offshoot = @start_firm(@jobs_at(ids), predecessor: firm)
  @hand_over(ids, firm, offshoot, :spin_off)
  offshoot
}

fn Economy.absorb(edit self, buyer: FirmId, target: FirmId, kind: LinkKind) {
  proved require @has_open_firm(buyer) and @has_open_firm(target)
  proved require buyer != target and kind is not :reopening
  claim @employment() == (old self).employment()
  claim only_moved(old self, self, (old self).firm(target).workplaces, buyer)
  claim is_linked(old self, self, kind, target, buyer)
  claim not @has_open_firm(target)
  claim every at in (old @events.size)..@events.size {
    if @events[at] is :parent_changed(change) { change.parent == buyer }
  }

  claim @firms[Int(buyer)].workplaces.size >= (old @firms)[Int(target)].workplaces.size
  claim @firms.size == old @firms.size and every at, firm in old @firms {
    at == Int(buyer) or at == Int(target) or identical(@firms[at], firm)
  }

  @hand_over(@firm(target).workplaces, target, buyer, kind)
  @pass_on_subsidiaries(target, buyer)
  @end_firm(target, successor: buyer)
}

// This is the only way for workplaces to change owners, so none does without a link.
fn Economy.hand_over(edit self, ids: [WorkplaceId], from: FirmId, to: FirmId, kind: LinkKind) {
  proved require @has_open_firm(from) and @has_open_firm(to)
  proved require from != to and @can_sell(from, ids) and kind is not :reopening
  claim @employment() == (old self).employment()
  claim only_moved(old self, self, ids, to)
  claim is_linked(old self, self, kind, from, to)
  claim @has_open_firm(from) and has_shifted(old self, self, ids.size, from, to)
  claim links_every_move(old self, self)
  claim every at in (old @events.size)..@events.size { @events[at] is not :parent_changed(_) }

  for at, id in reverse ids {
    invariant keeps_identities(old self, self) and @has_open_firm(from) and @has_open_firm(to)
    invariant only_moved(old self, self, ids[at..], to)
    invariant has_shifted(old self, self, ids.size - at, from, to)

    @move_workplace(id, from, to)
  }

  @add_link(kind, from, to)
}

fn Economy.move_workplace(edit self, id: WorkplaceId, from: FirmId, to: FirmId) {
  proved require @has_open_workplace(id) and @workplace(id).owner == from and @has_open_firm(to)

  rosters.remove_by_position(edit @firms[Int(from)].workplaces, edit @positions, id)
  @positions[Int(id)] = @firms[Int(to)].workplaces.size
  @firms[Int(to)].workplaces.push(id)
  @workplaces[Int(id)].owner = to
  @events.push(:workplace_moved(Move { site: @site(id), from }))
}
