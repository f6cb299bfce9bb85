// One meter of the bending curve, and the furthest that it gets from zero.
part proofs/arc

// A place along a meter, which may be as exact as you like.
pub data Fraction { part: Int, parts: Int } where 0 <= part <= parts and parts > 0

// A fraction t of the way along, the curve is t × (1 - t) × (lift + t × twist) above the straight
// line that joins its ends.
pub data Arc { from: Int, to: Int, lift: Int, twist: Int }

// What a height is multiplied by, to make it a whole number at this fraction.
pub spec fn Fraction.scale(self) -> Int { @parts * @parts * @parts }

pub spec fn Arc.scaled_height(self, along: Fraction) -> Int {
  Fraction { part, parts } = along
  (parts - part) * parts * parts * @from
    + part * parts * parts * @to
    + part * (parts - part) * (@lift * parts + @twist * part)
}

pub data Extreme { along: Fraction, height: Int }

// A cubic's top isn't at any fraction, so this takes the top of a parabola that lies just over it.
// That's never too low, and is too high by no more than a quarter of the twist, rounded up.
fn Arc.top(self) -> Extreme {
  claim result.height >= max(@from, @to)
  claim every along: Fraction { @scaled_height(along) <= result.height * along.scale() }
  claim 4 * @scaled_height(result.along)
    >= (4 * result.height - @twist.abs() - 4) * result.along.scale()

  (lift, rise) = (@lift + max(@twist, 0), @to - @from)
  top = if lift <= rise.abs() {
    Extreme {
      along: Fraction { part: if rise > 0 { 1 } else { 0 }, parts: 1 },
      height: max(@from, @to),
    }
  } else {
    part = lift + rise
    Extreme {
      along: Fraction { part, parts: 2 * lift },
      height: @from + Int((i128(part) * part + 4 * lift - 1) / (4 * lift)),
    }
  }

  prove every along: Fraction { @scaled_height(along) <= top.height * along.scale() } by {
    near_its_parabola(self, along)
    parabola_is_under(@from, @to, lift, top.height, along)
  }

  proof if lift > rise.abs() { parabola_reaches(@from, @to, lift, top.height, top.along) }
  top
}

// The top or the bottom, whichever is further from zero.
pub fn Arc.extreme(self) -> Extreme {
  claim result.height.abs() >= max(@from.abs(), @to.abs())
  claim every along: Fraction {
    @scaled_height(along).abs() <= result.height.abs() * along.scale()
  }

  claim 4 * (@scaled_height(result.along) - result.height * result.along.scale()).abs()
    <= (@twist.abs() + 4) * result.along.scale()

  flipped = Arc { from: -@from, to: -@to, lift: -@lift, twist: -@twist }
  prove every along: Fraction { flipped.scaled_height(along) == -@scaled_height(along) }
  (top, bottom) = (@top(), flipped.top())
  if top.height >= bottom.height { top } else { Extreme { ..bottom, height: -bottom.height } }
}
