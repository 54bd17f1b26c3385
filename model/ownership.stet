// Which firms own which others. Each firm has at most one parent, and there's never a loop.

import ./rosters { has_no_repeats }
import ./units { FirmId }

// A firm that has ended keeps its last parent, but is no longer among that one's subsidiaries.
pub data Member { parent: FirmId? = none, subsidiaries: List<FirmId> = [], has_ended: Bool = false }

// Only proofs use this. Every firm is deeper than its parent, which is why there can't be a loop.
spec data Depth { value: Int }

pub type Ownership {
  pub readonly members: List<Member> = [],
  depths: ProofOnly<List<Depth>> = proof_only([]),
}
  claim @depths.size == @members.size
  claim every at, member in @members {
    if member.parent is some(parent) {
      0 <= Int(parent) < @members.size
        and @members[Int(parent)].subsidiaries.has(FirmId(at)) != member.has_ended
        and @depths[Int(parent)].value < @depths[at].value
    }
  }
  claim every at, member in @members {
    every id in member.subsidiaries {
      0 <= Int(id) < @members.size and @members[Int(id)].parent == FirmId(at)
    }
  }
  claim every member in @members { has_no_repeats(member.subsidiaries) }

// Says whether each firm in a list is owned by the next.
pub spec fn Ownership.is_chain(self, firms: [FirmId]) -> Bool {
  every firm in firms { 0 <= Int(firm) < @members.size }
    and every i in 1..firms.size { @members[Int(firms[i - 1])].parent == firms[i] }
}

// No chain of owners leads back to where it began.
pub proof fn never_loops(ownership: Ownership, firms: [FirmId]) {
  require firms.size >= 2 and ownership.is_chain(firms)
  claim firms[0] != firms[firms.size - 1]

  chains_rise(ownership, firms, firms.size - 1)
}

proof fn chains_rise(ownership: Ownership, firms: [FirmId], at: Int) {
  require 1 <= at < firms.size and ownership.is_chain(firms)
  claim ownership.depths[Int(firms[at])].value < ownership.depths[Int(firms[0])].value

  if at > 1 { chains_rise(ownership, firms, at - 1) }
}

pub fn Ownership.new() -> Ownership { Ownership {} }

// Makes room for the next firm, which is independent.
pub fn Ownership.add_firm(edit self) {
  claim @members == old @members + [Member {}]

  @members.push(Member {})
  @depths = proof_only(@depths + [Depth { value: 0 }])
}

pub fn Ownership.parent(self, firm: FirmId) -> FirmId? { @members[Int(firm)].parent }

pub fn Ownership.subsidiaries(self, firm: FirmId) -> [FirmId] { @members[Int(firm)].subsidiaries }

// Returns a firm, its parent and so on, up to the head of its group.
pub fn Ownership.chain_from(self, firm: FirmId) -> List<FirmId> {
  require 0 <= Int(firm) < @members.size
  claim @is_chain(result) and result.first() == firm
  claim @members[Int(result[result.size - 1])].parent is none

  var chain: List<FirmId> = [firm]
  while @parent(chain[chain.size - 1]) is some(parent) { chain.push(parent) }

  chain
}

// Gives a firm a new parent, or none. Returns false, and changes nothing, if that would make a
// loop.
pub fn Ownership.set_parent(edit self, firm: FirmId, parent: FirmId?) -> Bool {
  require 0 <= Int(firm) < @members.size
  proved require not @members[Int(firm)].has_ended
  claim @members.size == old @members.size
  claim result == (parent is not some(owner) or not (old self).chain_from(owner).has(firm))
  claim if result { @parent(firm) == parent } else { @members == old @members }
  claim every at, member in old @members { at == Int(firm) or @members[at].parent == member.parent }

  if parent is some(owner) {
    owners = @chain_from(owner)
    if owners.has(firm) { return false }

    // Lift the new owners above the firm.
    spec lift = max(0, @depths[Int(owner)].value - @depths[Int(firm)].value + 1)
    @depths = proof_only(
      range_list(0, @depths.size).map(at => Depth {
        value: @depths[at].value - if owners.has(FirmId(at)) { lift } else { 0 },
      })
    )
  }

  if @members[Int(firm)].parent is some(former) {
    rosters.remove_by_search(edit @members[Int(former)].subsidiaries, firm)
  }

  if parent is some(owner) { @members[Int(owner)].subsidiaries.push(firm) }
  @members[Int(firm)].parent = parent
  true
}

pub fn Ownership.end_firm(edit self, firm: FirmId) {
  require 0 <= Int(firm) < @members.size

  if @parent(firm) is some(parent) {
    rosters.remove_by_search(edit @members[Int(parent)].subsidiaries, firm)
  }

  @members[Int(firm)].has_ended = true
}
