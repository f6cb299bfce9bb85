// The algebra behind the claims about an arc.
part of arc

spec fn parabola(from: Int, to: Int, lift: Int, along: Fraction) -> Int {
  Fraction { part, parts } = along
  parts * ((parts - part) * parts * from + part * parts * to + part * (parts - part) * lift)
}

proof fn near_its_parabola(arc: Arc, along: Fraction) {
  spec gap =
    parabola(arc.from, arc.to, arc.lift + max(arc.twist, 0), along) - arc.scaled_height(along)
  claim 0 <= 4 * gap <= arc.twist.abs() * along.scale()

  Fraction { part, parts } = along
  spec bow = part * (parts - part)
  spec slack = max(arc.twist, 0) * parts - arc.twist * part
  prove gap == bow * slack
  prove 0 <= slack <= arc.twist.abs() * parts
  prove (parts - 2 * part) * (parts - 2 * part) >= 0
  prove 0 <= 4 * bow <= parts * parts
  mul_monotonic(4 * bow, parts * parts, slack)
  mul_monotonic(slack, arc.twist.abs() * parts, parts * parts)
}

proof fn parabola_is_under(from: Int, to: Int, lift: Int, height: Int, along: Fraction) {
  require if lift <= (to - from).abs() {
    height == max(from, to)
  } else {
    4 * lift * (height - from) >= (lift + to - from) * (lift + to - from)
  }

  claim parabola(from, to, lift, along) <= height * along.scale()

  Fraction { part, parts } = along
  spec rise = to - from
  spec room = (height - from) * parts * parts - part * parts * rise - part * (parts - part) * lift
  if lift > rise.abs() {
    spec off = (lift + rise) * parts - 2 * lift * part
    prove 4 * lift * room
      == (4 * lift * (height - from) - (lift + rise) * (lift + rise)) * (parts * parts) + off * off
    mul_nonnegative(4 * lift * (height - from) - (lift + rise) * (lift + rise), parts * parts)
    prove off * off >= 0
    prove room >= 0
  } else if rise >= 0 {
    mul_monotonic(lift, rise, part * (parts - part))
    prove room == rise * (parts - part) * (parts - part) + (rise - lift) * (part * (parts - part))
    mul_nonnegative(rise, (parts - part) * (parts - part))
    prove room >= 0
  } else {
    mul_monotonic(lift, -rise, part * (parts - part))
    prove room == -rise * part * part + (-rise - lift) * (part * (parts - part))
    mul_nonnegative(-rise, part * part)
    prove room >= 0
  }

  mul_nonnegative(room, parts)
}

proof fn parabola_reaches(from: Int, to: Int, lift: Int, height: Int, along: Fraction) {
  require along.parts == 2 * lift, along.part == lift + to - from
  require 4 * lift * (height - 1 - from) <= along.part * along.part
  claim parabola(from, to, lift, along) >= (height - 1) * along.scale()

  spec spare = along.part * along.part - 4 * lift * (height - 1 - from)
  prove parabola(from, to, lift, along) - (height - 1) * along.scale() == 2 * lift * lift * spare
  mul_nonnegative(2 * lift * lift, spare)
}

pub proof fn stays_near_its_ends(
  from: Int,
  to: Int,
  lift: Int,
  twist: Int,
  bow: Int,
  limit: Int,
  along: Fraction,
) {
  (part, parts) = (along.part, along.parts)

  require lift.abs() <= 4 * bow, (lift + twist).abs() <= 4 * bow
  require from.abs() + bow <= limit, to.abs() + bow <= limit

  spec line = (parts - part) * parts * parts * from + part * parts * parts * to
  spec bowed = part * (parts - part) * (lift * parts + twist * part)
  claim (line + bowed).abs() <= limit * along.scale()

  mixes_within(from, to, limit - bow, along)
  mixes_within(lift, lift + twist, 4 * bow, along)
  prove (parts - 2 * part) * (parts - 2 * part) >= 0
  product_within(
    parts * parts,
    parts * parts,
    (parts - part) * from + part * to,
    (limit - bow) * parts,
  )
  product_within(
    4 * part * (parts - part),
    parts * parts,
    lift * parts + twist * part,
    4 * bow * parts,
  )
  prove line.abs() <= (limit - bow) * along.scale()
  prove bowed.abs() <= bow * along.scale()
}

proof fn mixes_within(a: Int, b: Int, most: Int, along: Fraction) {
  require a.abs() <= most, b.abs() <= most
  claim ((along.parts - along.part) * a + along.part * b).abs() <= most * along.parts

  product_within(along.parts - along.part, along.parts - along.part, a, most)
  product_within(along.part, along.part, b, most)
}

proof fn product_within(a: Int, most_a: Int, b: Int, most_b: Int) {
  require 0 <= a <= most_a, b.abs() <= most_b
  claim (a * b).abs() <= most_a * most_b
}
