// Says how many items of one kind a random sample has, without visiting the items.

import random { Rng }

// `wanted` items are to be drawn from `total`, of which `marked` are of the kind that's counted.
internal data Urn { total: Size, marked: Size, wanted: Size }
  where marked <= total and wanted <= total

fn Urn.fewest(self) -> Int { max(@marked + @wanted - @total, 0) }
fn Urn.most(self) -> Int { min(@marked, @wanted) }

// Up to this many, it's quicker to go through the items than to work out their chances.
const few_items = 32

// Returns how many of the items that are drawn are marked (the hypergeometric distribution).
internal fn Urn.draw(self, edit rng: Rng) -> Size {
  claim never panics
  claim terminates
  claim @marked + @wanted - @total <= result <= min(@marked, @wanted)

  if @fewest() == @most() { return @most() }
  if @most() <= few_items { @draw_singly(edit rng) } else { @draw_at_once(edit rng) }
}

// The marked items and the drawn ones can swap roles, so this goes through whichever are fewer, and
// counts those that are in the other set too.
fn Urn.draw_singly(self, edit rng: Rng) -> Size {
  others = max(@marked, @wanted)
  var both = 0
  for done in 0..@most() {
    if rng.below(@total - done) < others - both { both += 1 }
  }

  both
}

// More than a fifth of all tries succeed, so the chance that these run out is below 1e-96. The
// limit is there so that a draw is certain to end.
const max_tries = 1000

// This is the ratio-of-uniforms method (Stadlober, 1990), which takes the same time for any counts.
// It works with offsets from the likeliest answer, since a float can't hold every count.
fn Urn.draw_at_once(self, edit rng: Rng) -> Size {
  likeliest = Int(i128(@marked + 1) * (@wanted + 1) / (@total + 2))
  total = F64(@total)
  center = F64(i128(@marked) * @wanted - i128(likeliest) * @total) / total + 0.5
  variance = F64(@marked) * F64(@total - @marked) * F64(@wanted) * F64(@total - @wanted)
    / (total * total * (total - 1.0))

  // The constants are 2 * sqrt(2 / e) and 3 - 2 * sqrt(3 / e).
  width = 1.715_527_769_921_413_5 * (variance + 0.5).sqrt() + 0.898_916_162_058_898_8
  for _ in 0..max_tries {
    height = 1.0 - rng.float()
    point = (center + width * (rng.float() - 0.5) / height).floor()
    offset = point.to_int(@fewest() - likeliest, @most() - likeliest) else continue
    if 2.0 * height.ln() <= @log_odds(likeliest, offset) { return likeliest + offset }
  }

  likeliest
}

// The logarithm of how many times as likely it is to draw `hits + offset` marked items as `hits`.
fn Urn.log_odds(self, hits: Int, offset: Int) -> F64 {
  -log_factorial_ratio(hits, offset)
    - log_factorial_ratio(@marked - hits, -offset)
    - log_factorial_ratio(@wanted - hits, -offset)
    - log_factorial_ratio(@total - @marked - @wanted + hits, offset)
}

// Returns ln((n + step)! / n!). Subtracting one large logarithm from another would lose the digits
// that matter, so this takes the difference of Stirling's series instead, term by term.
fn log_factorial_ratio(n: Int, step: Int) -> F64 {
  from = F64(n) + 1.0
  to = F64(n + step) + 1.0
  if min(from, to) < 100.0 { return to.ln_gamma() - from.ln_gamma() }

  change = F64(step)
  (to - 0.5) * (change / from).log1p() + change * (from.ln() - 1.0) - change / (12.0 * from * to)
}
