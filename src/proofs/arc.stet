// The algebra behind the claims about an arc.
part of arc

spec fn parabola(from: Int, to: Int, lift: Int, along: Fraction) -> Int {
  Fraction { part, parts } = along
  parts * ((parts - part) * parts * from + part * parts * to + part * (parts - part) * lift)
}

proof fn near_its_parabola(arc: Arc, along: Fraction) {
  spec gap =
    parabola(arc.from, arc.to, arc.lift + max(arc.twist, 0), along) - arc.scaled_height(along)
  claim 0 <= 4 * gap <= arc.twist.abs() * along.scale()

  Fraction { part, parts } = along
  spec bow = part * (parts - part)
  spec slack = max(arc.twist, 0) * parts - arc.twist * part
  prove gap == bow * slack
  prove (parts - 2 * part) * (parts - 2 * part) >= 0
}

proof fn parabola_is_under(from: Int, to: Int, lift: Int, height: Int, along: Fraction) {
  require if lift <= (to - from).abs() {
    height == max(from, to)
  } else {
    4 * lift * (height - from) >= (lift + to - from) * (lift + to - from)
  }

  claim parabola(from, to, lift, along) <= height * along.scale()

  Fraction { part, parts } = along
  spec rise = to - from
  spec room = (height - from) * parts * parts - part * parts * rise - part * (parts - part) * lift
  if lift > rise.abs() {
    // Completing the square shows that no point is above the parabola's top.
    spec off = (lift + rise) * parts - 2 * lift * part
    prove 4 * lift * room
      == (4 * lift * (height - from) - (lift + rise) * (lift + rise)) * (parts * parts) + off * off
    mul_nonnegative(4 * lift * (height - from) - (lift + rise) * (lift + rise), parts * parts)
    prove off * off >= 0
    prove room >= 0
  } else if rise >= 0 {
    mul_monotonic(lift, rise, part * (parts - part))
    mul_nonnegative(rise, (parts - part) * (parts - part))
  }
}

proof fn parabola_reaches(from: Int, to: Int, lift: Int, height: Int, along: Fraction) {
  require along.parts == 2 * lift, along.part == lift + to - from
  require 4 * lift * (height - 1 - from) <= along.part * along.part
  claim parabola(from, to, lift, along) >= (height - 1) * along.scale()
}

pub proof fn stays_near_its_ends(
  from: Int,
  to: Int,
  lift: Int,
  twist: Int,
  bow: Int,
  limit: Int,
  along: Fraction,
) {
  (part, parts) = (along.part, along.parts)

  require lift.abs() <= 4 * bow, (lift + twist).abs() <= 4 * bow
  require from.abs() + bow <= limit, to.abs() + bow <= limit

  spec line = (parts - part) * parts * parts * from + part * parts * parts * to
  spec bowed = part * (parts - part) * (lift * parts + twist * part)
  claim (line + bowed).abs() <= limit * along.scale()

  product_within(
    parts * parts,
    parts * parts,
    (parts - part) * from + part * to,
    (limit - bow) * parts,
  )
  product_within(
    4 * part * (parts - part),
    parts * parts,
    lift * parts + twist * part,
    4 * bow * parts,
  )
}

proof fn product_within(a: Int, most_a: Int, b: Int, most_b: Int) {
  require 0 <= a <= most_a, b.abs() <= most_b
  claim (a * b).abs() <= most_a * most_b
}
