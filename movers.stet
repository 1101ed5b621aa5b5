// Ranks the groups by how far they moved.

import ./counts { Counts, Move, Shares, gap }
import ./numbers { Fraction, is_ratio }
import ./pooling { Group, Part }

pub data Mover<C> {
  group: Group<C>,
  counts: Counts,
  reference_share: Fraction,
  recent_share: Fraction,
  // How far its share moved, up or down.
  shift: Fraction,
  // The significance of this group's own change, allowing for how many groups were tested.
  p_value: Fraction,
}

// Returns a mover for each part, biggest first. In a tie a rise goes before a fall, and otherwise
// the parts keep their order.
internal fn rank<C: Key + Copy>(parts: [Part<C>], totals: Counts) -> List<Mover<C>> {
  proved require totals.reference > 0 and totals.recent > 0
  proved require parts.sum(part => part.counts.reference) == totals.reference
  proved require parts.sum(part => part.counts.recent) == totals.recent

  claim never panics
  claim result.size == parts.size
  claim result.sum(mover => mover.counts.reference) == parts.sum(part => part.counts.reference)
  claim result.sum(mover => mover.counts.recent) == parts.sum(part => part.counts.recent)
  claim is_ranked(result)
  claim every mover in result {
    any part in parts {
      part.group == mover.group and part.counts == mover.counts and part.p_value == mover.p_value
    }
  }

  claim result.count(mover => mover.group == :pooled) == parts.count(part => part.group == :pooled)
  claim every category: C {
    result.count(mover => mover.group == :category(category))
      == parts.count(part => part.group == :category(category))
  }

  claim every mover in result { has_true_shares(mover, totals) }

  var movers = parts.map(part => {
    shares = Shares.of(part.counts, totals)
    Mover {
      group: part.group,
      counts: part.counts,
      reference_share: shares.reference,
      recent_share: shares.recent,
      shift: shares.shift,
      p_value: part.p_value,
    }
  })

  movers.sort_by(mover => (-mover.shift, Move.of(mover.counts, totals).rise() < 0))
  movers
}

internal spec fn is_ranked<C>(movers: [Mover<C>]) -> Bool {
  every later in 0..movers.size {
    every earlier in 0..later { movers[earlier].shift >= movers[later].shift }
  }
}

// Whether a mover's shares and shift are those of its counts.
internal spec fn has_true_shares<C>(mover: Mover<C>, totals: Counts) -> Bool {
  is_ratio(mover.reference_share, mover.counts.reference, totals.reference)
    and is_ratio(mover.recent_share, mover.counts.recent, totals.recent)
    and is_ratio(mover.shift, gap(mover.counts, totals), totals.reference * totals.recent)
}
