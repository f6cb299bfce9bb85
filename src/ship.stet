// The practice ship: a box-shaped bulk carrier with five holds and three ballast tanks.
// Positions are in meters forward of the stern, and weights are in metric tons.

pub const length = 180
pub const beam = 30
pub const side_height = 12

// A stretch of the hull, along which a weight is spread evenly.
pub data Span { from: Int, to: Int }

pub data Weight { span: Span, tons: Int }

// What the ship weighs with no grain or ballast.
pub const empty_ship = [
  Weight { span: Span { from: 0, to: length }, tons: 10_800 },  // the hull
  Weight { span: Span { from: 0, to: 18 }, tons: 1800 },        // the engine and its fuel
  Weight { span: Span { from: 168, to: length }, tons: 360 },   // the anchors and their gear
]

// Holds are numbered from the bow, and listed as they're drawn, from the stern. The tanks lie under
// them. Only a tank has a pump, whose rate is in tons an hour.
pub table Compartment | title: Str | heading: Str | from: Int | to: Int | capacity: Int
    | pump_rate: Int? {
  hold_5    | "Hold 5"    | "No.5" | 18  | 48  | 6000 | none
  hold_4    | "Hold 4"    | "No.4" | 48  | 78  | 6000 | none
  hold_3    | "Hold 3"    | "No.3" | 78  | 108 | 6000 | none
  hold_2    | "Hold 2"    | "No.2" | 108 | 138 | 6000 | none
  hold_1    | "Hold 1"    | "No.1" | 138 | 168 | 6000 | none
  aft_tank  | "Aft tank"  | "Aft"  | 0   | 45  | 2500 | 300
  mid_tank  | "Mid tank"  | "Mid"  | 45  | 135 | 4000 | 400
  fore_tank | "Fore tank" | "Fore" | 135 | 180 | 2500 | 300
}

pub const compartment_count = 8

pub fn Compartment.span(self) -> Span { Span { from: @from, to: @to } }

pub fn Compartment.is_tank(self) -> Bool { @pump_rate is not none }

pub const holds: List<Compartment> = Compartment.all.filter(place => not place.is_tank())
pub const tanks: List<Compartment> = Compartment.all.filter(place => place.is_tank())

pub fn Compartment.can_hold(self, tons: Int) -> Bool { 0 <= tons <= @capacity }

// The tons in each compartment, in the order of the table above.
pub type Contents = [Int; compartment_count]

pub fn fits(contents: Contents) -> Bool {
  Compartment.all.all(compartment => compartment.can_hold(contents[Int(compartment)]))
}

// Contents that the ship can really carry.
pub type Load = Contents where fits(it)

pub const no_load: Load = [0; compartment_count]

test "a load fits from empty to full, and no further" {
  compartment = each(Compartment.all)
  var contents: Contents = no_load
  for (tons, is_allowed) in [
    (-1, false),
    (0, true),
    (compartment.capacity, true),
    (compartment.capacity + 1, false),
  ] {
    contents[Int(compartment)] = tons
    expect fits(contents) == is_allowed
  }
}
