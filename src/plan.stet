// What the server has to work on now.

import ./conversions { Piece }
import ./jobs { Resource, Share, Stage, given }

// A slot is a position in `stages`.
pub type Plan {
  pub readonly stages: List<Stage> = [],
  pub readonly conversions: Map<Piece, Size> = Map(),  // The slot of each one that's running.
  pub readonly awaited: List<Awaited?> = [],  // For each player, what its download is waiting for.
  pub readonly owners: ProofOnly<List<Owner>> = proof_only([]),
}
  // Each slot belongs to one conversion or one player's download, and none of those has two.
  claim @owners.size == @stages.size
  claim every slot, owner in @owners { @slot_of(owner) == slot }
  claim every owner: Owner {
    if @slot_of(owner) is some(slot) { slot < @owners.size and @owners[slot] == owner }
  }

  // So however the slots' shares are set, each is handed out once.
  claim every shares: List<Share> {
    every resource: Resource {
      shares.size < @stages.size
        or to_conversions(@conversions, shares, resource) + to_downloads(@awaited, shares, resource)
          == given(shares[..@stages.size], resource)
    }
  }

pub data Awaited { slot: Size, is_converting: Bool }

pub type Owner = conversion(Piece) | player(Size)

pub spec fn Plan.slot_of(self, owner: Owner) -> Size? {
  match owner {
    :conversion(piece) => @conversions.get(piece)
    :player(i) => if i < @awaited.size
        and @awaited[i] is some(awaited)
        and not awaited.is_converting {
      awaited.slot
    } else {
      none
    }
  }
}

// Says that all that an earlier one planned is still there, in the same slots.
pub spec fn Plan.extends(self, earlier: Plan) -> Bool {
  earlier.stages.size <= @stages.size
    and earlier.awaited.size <= @awaited.size
    and (every slot, stage in earlier.stages { @stages[slot] == stage })
    and (every i, awaited in earlier.awaited { @awaited[i] == awaited })
    and every piece, slot in earlier.conversions { @conversions.get(piece) == slot }
}

// Returns how much of a resource its conversions and its downloads get, in all.
pub spec fn Plan.handed_out(self, shares: [Share], resource: Resource) -> Int {
  to_conversions(@conversions, shares, resource) + to_downloads(@awaited, shares, resource)
}

pub spec fn to_conversions(slots: Map<Piece, Size>, shares: [Share], resource: Resource) -> Int {
  slots.entry_list().sum(entry => rate_at(entry.value, shares, resource))
}

pub spec fn to_downloads(awaited: [Awaited?], shares: [Share], resource: Resource) -> Int {
  awaited.sum(each => {
    if each is some(own) and not own.is_converting {
      rate_at(own.slot, shares, resource)
    } else {
      0
    }
  })
}

pub spec fn rate_at(slot: Size, shares: [Share], resource: Resource) -> Int {
  if slot < shares.size { shares[slot].rate_of(resource) } else { 0 }
}

pub fn Plan.new() -> Plan { Plan {} }

// These three say what the next player is waiting for.
pub fn Plan.await_nothing(edit self) { @awaited.push(none) }

pub fn Plan.await_download(edit self, stage: Stage) {
  @owners = proof_only(@owners + [Owner.player(@awaited.size)])
  @awaited.push(Awaited { slot: @stages.size, is_converting: false })
  @stages.push(stage)
}

pub fn Plan.await_conversion(edit self, piece: Piece, stage: Stage) {
  slot = @add_conversion(piece, stage)
  @awaited.push(Awaited { slot, is_converting: true })
}

// A conversion has one slot, however many viewers need it.
pub fn Plan.add_conversion(edit self, piece: Piece, stage: Stage) -> Size {
  claim @conversions.get(piece) == result
  claim if (old @conversions).get(piece) is some(slot) { result == slot and @stages == old @stages }

  if @conversions.get(piece) is some(slot) { return slot }
  slot = @stages.size
  @owners = proof_only(@owners + [Owner.conversion(piece)])
  @conversions[piece] = slot
  @stages.push(stage)
  slot
}
