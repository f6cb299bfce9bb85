// The ship in the water, with its depths and its bending all along the hull.
//
// Both change in proportion to the tons in a compartment, so a change to one compartment doesn't
// need them worked out afresh. The search for ballast tries thousands of loads that way.
import ./arc { Fraction }
import ./hull { Depths, Meter, Station, max_bow, meter_is_within, moment_at, moment_by_statics }
import ./ship { Compartment, Contents, Load, compartment_count, length }

pub type Profile { pub readonly load: Load, pub readonly depths: Depths, bending: List<Int> }
  claim @depths == hull.depths(@load)
  claim @bending.size == length + 1
  claim every station in 0..=length { @bending[station] == moment_by_statics(@load, station, 1) }

pub fn Profile.new(load: Load) -> Profile {
  claim result.load == load

  bending = List.filled_by(length + 1, station => hull.bending_at(load, station))
  Profile { load, depths: hull.depths(load), bending }
}

// What each ton in a compartment adds to the bending.
type Influence { place: Compartment, bending: List<Int> }
  claim @bending.size == length + 1
  claim every station in 0..=length { @bending[station] == hull.moment_of_one_ton(@place, station) }

const influences: List<Influence> = Compartment.all.map(place => {
  bending = List.filled_by(length + 1, station => hull.bending_per_ton(place, station))
  Influence { place, bending }
})

pub fn Profile.reload(edit self, load: Load) {
  claim @load == load

  for at, place in Compartment.all {
    if load[at] != @load[at] { @set_tons(place, load[at]) }
  }
}

fn Profile.set_tons(edit self, place: Compartment, tons: Int) {
  require place.can_hold(tons)
  claim every at in 0..compartment_count {
    @load[at] == if at == Int(place) { tons } else { (old @load)[at] }
  }

  change = tons - @load[Int(place)]
  var contents: Contents = @load
  contents[Int(place)] = tons
  load: Load = contents
  prove every station in 0..=length {
    moment_by_statics(load, station, 1)
      == @bending[station] + change * influences[Int(place)].bending[station]
  } by {
    hull.bending_is_linear(@load, load, place, station)
  }

  add_times(edit @bending, influences[Int(place)].bending, change)
  @load = load
  @depths = hull.depths(@load)
}

fn add_times(edit sums: [Int], terms: [Int], times: Int) {
  require sums.size == terms.size
  claim every at, sum in sums { sum == (old sums)[at] + times * terms[at] }

  for at, term in terms { sums[at] += times * term }
}

// Where the hull bends hardest, which is seldom at a whole meter, and its moment there.
pub data Peak { meter: Meter, along: Fraction, moment: Int }

pub fn Peak.nearest_station(self) -> Station {
  @meter + if 2 * @along.part > @along.parts { 1 } else { 0 }
}

// A peak is rounded up, by less than this. It's a tenth of a ton-meter.
pub const peak_rounding = hull.moment_units_per_ton_meter / 10

pub spec fn Peak.is_reached(self, load: Load) -> Bool {
  (moment_at(load, @meter, @along) - @moment * @along.scale()).abs()
    < peak_rounding * @along.scale()
}

pub fn Profile.peak_along(self, meter: Meter) -> Peak {
  claim meter_is_within(@load, meter, result.moment.abs()) and result.is_reached(@load)
  claim result.moment.abs() >= max(@bending[meter].abs(), @bending[meter + 1].abs())

  curve = hull.arc_along(@load, meter, @bending[meter], @bending[meter + 1])
  extreme = curve.extreme()
  prove extreme.along.scale() > 0
  proof mul_monotonic(curve.twist.abs() + 4, 4 * peak_rounding - 1, extreme.along.scale())
  Peak { meter, along: extreme.along, moment: extreme.height }
}

pub fn Profile.peak(self) -> Peak {
  claim every meter in 0..length { meter_is_within(@load, meter, result.moment.abs()) }
  claim result.is_reached(@load)
  claim every moment in @bending { moment.abs() <= result.moment.abs() }

  var peak = @peak_along(0)
  for meter in 1..length {
    invariant peak.is_reached(@load)
    invariant every done in 0..meter { meter_is_within(@load, done, peak.moment.abs()) }
    invariant every done in 0..=meter { @bending[done].abs() <= peak.moment.abs() }

    rival = @peak_along(meter)
    if rival.moment.abs() > peak.moment.abs() { peak = rival }
  }

  peak
}

// The size of the peak, near enough to be on the same side of this limit. It's far quicker, since
// it only looks between the stations when they come close to the limit.
pub fn Profile.rough_peak(self, limit: Int) -> Int {
  claim if @peak() returns peak { (result > limit) == (peak.moment.abs() > limit) }

  var hardest = 0
  for station, moment in @bending {
    invariant every done in 0..station { @bending[done].abs() <= hardest }

    hardest = max(hardest, moment.abs())
  }

  prove every meter in 0..length { meter_is_within(@load, meter, hardest + max_bow) } by {
    hull.bow_is_small(@load, meter, hardest + max_bow)
  }

  prove if @peak() returns peak { peak.moment.abs() < hardest + max_bow + peak_rounding } by {
    if @peak() returns peak { peak.is_barely_over(@load, hardest + max_bow) }
  }

  if hardest <= limit < hardest + max_bow + peak_rounding { @peak().moment.abs() } else { hardest }
}

pub proof fn Peak.is_barely_over(self, load: Load, limit: Int) {
  require @is_reached(load), meter_is_within(load, @meter, limit)
  claim @moment.abs() < limit + peak_rounding

  if @moment.abs() >= limit + peak_rounding {
    mul_monotonic(limit + peak_rounding, @moment.abs(), @along.scale())
  }
}
