// The herding habits. Each hour, a habit looks around from one house, and says what to aim for.
import unicode
import ./rule { Rule }
import ./season { Weather }
import ./town { Resident, StreetPlan, are_within }

pub type Habit = slowest | neighbour | missed | middle | bread | lunch | stay | entered(Entrant)

// The habits that play in every league.
pub const regulars = [Habit.slowest, :neighbour, :missed, :middle, :bread, :lunch, :stay]

// A habit of someone's own.
pub data Entrant { name: Name, rules: List<Rule> }

pub const longest_name = 29

pub type Name = Text
  where 1 <= it.char_count() <= longest_name and is_printable(it) and it.trim() == it

fn is_printable(text: Str) -> Bool { text.chars.all(char => unicode.is_printable(char)) }

pub fn Habit.title(self) -> Str {
  match self {
    :slowest => "Keep the slowest in sight"
    :neighbour => "Follow last night's neighbour"
    :missed => "Seek whoever you miss most"
    :middle => "Make for the middle"
    :bread => "Follow the smell of bread"
    :lunch => "March till lunch, then call"
    :stay => "Stay where it's nice"
    :entered(entrant) => entrant.name
  }
}

pub fn Habit.is_called(self, name: Str) -> Bool { caseless(@title()) == caseless(name) }

// The same for texts that differ only in case, or in how an accent was typed.
pub fn caseless(text: Str) -> Text { unicode.nfc(unicode.fold_full(unicode.nfd(text))) }

pub type Aim =
  | rest
  | march                  // toward the winter pasture
  | wander(town.Southing)  // onward, but toward something that the tortoise fancies
  | wait_for(Resident)
  | follow(Resident)
  | gather  // toward the middle of the town

// What one resident knows when they choose.
pub data Outlook {
  me: Resident,
  hour: Int,
  weather: Weather,
  frost: Int,  // where its line will be tonight
  now: StreetPlan,
  last_night: StreetPlan,
  friends: [Resident],  // The one who has gone longest without supper with `me` comes first.
}

// Whom a house may steer by or wait for.
pub type Who =
  | hindmost
  | neighbour  // last night's
  | missed
  | friend  // the nearest
  | house(Resident)

// How far the slowest may fall behind before the others wait.
const patience = 140
pub const lunchtime = 4

pub fn Habit.aim(self, outlook: Outlook) -> Aim {
  match self {
    :slowest => keep_slowest_in_sight(outlook)
    :neighbour => outlook.follow(:neighbour)
    :missed => outlook.follow(:missed)
    :middle => if outlook.sees_anyone() { :gather } else { :march }
    :bread => outlook.follow(:house(:bakery))
    :lunch if outlook.hour < lunchtime => :march
    :lunch => outlook.follow(:friend)
    :stay => :rest
    :entered(entrant) => rule.obey(entrant.rules, outlook)
  }
}

fn keep_slowest_in_sight(outlook: Outlook) -> Aim {
  last = outlook.pick(:hindmost) else return :march
  if outlook.lead_over(last) > patience { :wait_for(last) } else { :march }
}

// Whether `other` is another house, and near enough to be seen in this weather.
pub spec fn is_in_sight(outlook: Outlook, other: Resident) -> Bool {
  here = outlook.now.spots[Int(outlook.me)]
  other != outlook.me and are_within(outlook.weather.sight, here, outlook.now.spots[Int(other)])
}

// Returns none if nobody in sight will do.
pub fn Outlook.pick(self, who: Who) -> Resident? {
  claim if result is some(other) { is_in_sight(self, other) }

  match who {
    :hindmost => Resident.all.filter(other => @sees(other)).min_by(other => @now.at(other).x)
    :neighbour => @nearest(Resident.all, @last_night)
    :missed => @friends.first_where(friend => @sees(friend))
    :friend => @nearest(@friends, @now)
    :house(other) => if @sees(other) { other } else { none }
  }
}

// How much further west `other` is.
pub fn Outlook.lead_over(self, other: Resident) -> Int { @now.at(@me).x - @now.at(other).x }

pub fn Outlook.sees_anyone(self) -> Bool { Resident.all.any(other => @sees(other)) }

fn Outlook.sees(self, other: Resident) -> Bool {
  other != @me and @now.at(@me).is_within(@weather.sight, @now.at(other))
}

// Of those in sight now, the one who is nearest in `plan`.
fn Outlook.nearest(self, among: [Resident], plan: StreetPlan) -> Resident? {
  visible = among.filter(other => @sees(other))
  visible.min_by(other => plan.at(@me).squared_distance(plan.at(other)))
}

// With nobody in sight to follow, a tortoise heads for the pasture.
fn Outlook.follow(self, who: Who) -> Aim {
  if @pick(who) is some(other) { :follow(other) } else { :march }
}
