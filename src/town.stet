// The residents, and where their houses stand. All distances are in paces.

// `pace` is how far the tortoise walks in an hour of fine weather on open meadow. `slippers` is how
// far its resident will walk to supper on a dry evening.
pub table Resident | called: Str       | subject: Str     | tortoise: Str | pace: Pace | slippers: Reach {
  bakery           | "the bakery"      | "Bakery"         | "Crumpet"     | 24         | 120
  widower          | "the widower"     | "The widower"    | "Mabel"       | 19         | 95
  library          | "the library"     | "Library"        | "Folio"       | 21         | 105
  post             | "the post office" | "Post office"    | "Express"     | 29         | 140
  twins            | "the twins"       | "The twins"      | "Rocket"      | 27         | 125
  lighthouse       | "the lighthouse"  | "Lighthouse"     | "Admiral"     | 22         | 100
  astronomer       | "the astronomer"  | "The astronomer" | "Perigee"     | 23         | 115
  beekeeper        | "the beekeeper"   | "The beekeeper"  | "Treacle"     | 25         | 110
}

// What the picture calls a house, and so what a habit's file does.
pub fn Resident.label(self) -> Str { @called.trim_prefix("the ") }

pub type Pace = Int where 0 <= it <= 50
pub type Reach = Int where 0 <= it <= 200

pub const house_count = 8

// The valley runs from west to east, so x grows toward the winter pasture, and y grows southward.
pub const valley_length = 2000
pub const valley_width = 230

// Two tortoises never come closer than this.
pub const elbow_room = 66

pub type Easting = Int where 0 <= it <= valley_length
pub type Southing = Int where 0 <= it <= valley_width
pub data Spot { x: Easting, y: Southing }

pub fn Spot.squared_distance(self, other: Spot) -> Int {
  (@x - other.x) * (@x - other.x) + (@y - other.y) * (@y - other.y)
}

// Rounded down to whole paces.
pub fn Spot.distance(self, other: Spot) -> Int { @squared_distance(other).isqrt() }

pub fn Spot.is_within(self, paces: Int, other: Spot) -> Bool {
  @squared_distance(other) <= paces * paces
}

// Where every house stands at one moment, in the order of `Resident.all`.
pub data StreetPlan { spots: [Spot; house_count] }

pub fn StreetPlan.at(self, resident: Resident) -> Spot { @spots[Int(resident)] }

pub fn StreetPlan.middle(self) -> Spot {
  Spot { x: @spots.sum(spot => spot.x) / house_count, y: @spots.sum(spot => spot.y) / house_count }
}

// Whether two spots are `paces` apart or less, worked out without any of the code's helpers.
pub spec fn are_within(paces: Int, from: Spot, to: Spot) -> Bool {
  (to.x - from.x) * (to.x - from.x) + (to.y - from.y) * (to.y - from.y) <= paces * paces
}

pub spec fn is_roomy(plan: StreetPlan) -> Bool {
  every one in 0..house_count, other in 0..house_count {
    one == other or not are_within(66, plan.spots[one], plan.spots[other])
  }
}

pub data Friendship { one: Resident, other: Resident } where Int(one) < Int(other)

pub fn Friendship.new(a: Resident, b: Resident) -> Friendship {
  require a != b

  if Int(a) < Int(b) { Friendship { one: a, other: b } } else { Friendship { one: b, other: a } }
}

pub fn Friendship.includes(self, resident: Resident) -> Bool {
  @one == resident or @other == resident
}

pub fn Friendship.friend_of(self, resident: Resident) -> Resident {
  require @includes(resident)

  if @one == resident { @other } else { @one }
}

expect Resident.all.size == house_count
expect Friendship(:twins, :bakery) == Friendship(:bakery, :twins)
expect Spot { x: 0, y: 0 }.is_within(5, Spot { x: 3, y: 4 })
expect not Spot { x: 0, y: 0 }.is_within(5, Spot { x: 4, y: 4 })
