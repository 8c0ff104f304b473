// The herding habits. Each hour, a habit looks around from one house, and says what to aim for.
import ./season { Weather }
import ./town { Resident, StreetPlan }

pub table Habit | title: Str {
  slowest       | "Keep the slowest in sight"
  neighbour     | "Follow last night's neighbour"
  missed        | "Seek whoever you miss most"
  middle        | "Make for the middle"
  bread         | "Follow the smell of bread"
  lunch         | "March till lunch, then call"
  stay          | "Stay where it's nice"
}

pub type Aim =
  | rest
  | march                  // toward the winter pasture
  | wander(town.Southing)  // onward, but toward something that the tortoise fancies
  | wait_for(Resident)
  | follow(Resident)
  | gather  // toward the middle of the town

// What one resident knows when they choose.
pub data Outlook {
  me: Resident,
  hour: Int,
  weather: Weather,
  now: StreetPlan,
  last_night: StreetPlan,
  friends: [Resident],  // The one who has gone longest without supper with `me` comes first.
}

// How far the slowest may fall behind before the others wait.
const patience = 140
const lunchtime = 4

pub fn Habit.aim(self, outlook: Outlook) -> Aim {
  match self {
    :slowest => keep_slowest_in_sight(outlook)
    :neighbour => outlook.follow(outlook.nearest(Resident.all, outlook.last_night))
    :missed => outlook.follow(outlook.friends.first_where(friend => outlook.sees(friend)))
    :middle => if outlook.nearest(Resident.all, outlook.now) is none { :march } else { :gather }
    :bread => outlook.follow(if outlook.me == :bakery { none } else { Resident.bakery })
    :lunch if outlook.hour < lunchtime => :march
    :lunch => outlook.follow(outlook.nearest(outlook.friends, outlook.now))
    :stay => :rest
  }
}

fn keep_slowest_in_sight(outlook: Outlook) -> Aim {
  visible = Resident.all.filter(other => outlook.sees(other))
  last = visible.min_by(other => outlook.now.at(other).x) else return :march
  lead = outlook.now.at(outlook.me).x - outlook.now.at(last).x
  if lead > patience { :wait_for(last) } else { :march }
}

fn Outlook.sees(self, other: Resident) -> Bool {
  other != @me and @now.at(@me).is_within(@weather.sight, @now.at(other))
}

// Of those in sight now, the one who is nearest in `plan`.
fn Outlook.nearest(self, among: [Resident], plan: StreetPlan) -> Resident? {
  visible = among.filter(other => @sees(other))
  visible.min_by(other => plan.at(@me).squared_distance(plan.at(other)))
}

// With nobody in sight to follow, a tortoise heads for the pasture.
fn Outlook.follow(self, leader: Resident?) -> Aim {
  if leader is some(other) and @sees(other) { :follow(other) } else { :march }
}
