// The ship in the water, with its depths and its bending all along the hull.
//
// Both change in proportion to the tons in a compartment, so a change to one compartment doesn't
// need them worked out afresh. The search for ballast tries thousands of loads that way.
import ./hull { Depths, Station, moment_by_statics }
import ./ship { Compartment, Contents, Load, compartment_count, length }

pub type Profile { pub readonly load: Load, pub readonly depths: Depths, bending: List<Int> }
  claim @depths == hull.depths(@load)
  claim @bending.size == length + 1
  claim every station in 0..=length { @bending[station] == moment_by_statics(@load, station, 1) }

pub fn Profile.new(load: Load) -> Profile {
  claim result.load == load

  bending = List.filled_by(length + 1, station => hull.bending_at(load, station))
  Profile { load, depths: hull.depths(load), bending }
}

// What each ton in a compartment adds to the bending.
type Influence { place: Compartment, bending: List<Int> }
  claim @bending.size == length + 1
  claim every station in 0..=length { @bending[station] == hull.moment_of_one_ton(@place, station) }

const influences: List<Influence> = Compartment.all.map(place => {
  bending = List.filled_by(length + 1, station => hull.bending_per_ton(place, station))
  Influence { place, bending }
})

pub fn Profile.reload(edit self, load: Load) {
  claim @load == load

  for at, place in Compartment.all {
    invariant every done in 0..at { @load[done] == load[done] }

    if load[at] != @load[at] { @set_tons(place, load[at]) }
  }
}

fn Profile.set_tons(edit self, place: Compartment, tons: Int) {
  require place.can_hold(tons)
  claim every at in 0..compartment_count {
    @load[at] == if at == Int(place) { tons } else { (old @load)[at] }
  }

  change = tons - @load[Int(place)]
  var contents: Contents = @load
  contents[Int(place)] = tons
  load: Load = contents
  prove every station in 0..=length {
    moment_by_statics(load, station, 1)
      == @bending[station] + change * influences[Int(place)].bending[station]
  } by {
    hull.bending_is_linear(@load, load, place, station)
  }

  add_times(edit @bending, influences[Int(place)].bending, change)
  @load = load
  @depths = hull.depths(@load)
}

fn add_times(edit sums: [Int], terms: [Int], times: Int) {
  require sums.size == terms.size
  claim every at, sum in sums { sum == (old sums)[at] + times * terms[at] }

  for at, term in terms { sums[at] += times * term }
}

// Where the hull bends hardest, and its moment there.
pub data Peak { station: Station, moment: Int }

pub fn Profile.peak(self) -> Peak {
  claim result.moment == moment_by_statics(@load, result.station, 1)
  claim every station in 0..=length {
    moment_by_statics(@load, station, 1).abs() <= result.moment.abs()
  }

  // Finding the size first, and then its place, lets the longer search run on vectors.
  var hardest = 0
  for station, moment in @bending {
    invariant every done in 0..station { @bending[done].abs() <= hardest }

    hardest = max(hardest, moment.abs())
  }

  station = @bending.find_where(moment => moment == hardest or moment == -hardest)
    else panic("that's some station's moment")
  Peak { station, moment: @bending[station] }
}

pub proof fn Profile.depends_only_on_its_load(self) { claim self == Profile.new(@load) }
