// The goats and the wash that go from one hill to the next.
import json { Json }
import ../rules/food { Food }
import ../rules/goat { Goat }
import ./breed { Breed }
import ./family { most_goats }
import ./identity { Identity }

pub const first_pots = 3
pub const most_pots = 6

pub type Pots = Int where 0 <= it <= most_pots

// All that there is to a goat, apart from where it stands and what it's doing.
pub data Member { who: Identity, goat: Goat } where is_lawful(who, goat)

fn is_lawful(who: Identity, goat: Goat) -> Bool {
  0 <= who.growth <= 1 and who.mother != who.name and has_lawful_diet(goat)
}

// A count has to leave room for adding up, and no goat lives to eat 2^31 mouthfuls.
fn has_lawful_diet(goat: Goat) -> Bool {
  Food.all.all(food => 0 <= goat.mouthfuls_of(food) <= i32.max_value())
    and goat.recent_meals.all(
      meal => meal.food == :apple or meal.is_bitter == (meal.food == :ragwort)
    )
}

// Each herd's members are in the order of their births.
pub type Flock { pub readonly members: List<Member>, pub readonly pots: Pots }
  where members.size <= most_goats
    and Breed.all.all(breed => head_count(members, breed) >= breed.head_count)
  // allow(slow-guard): there are at most 36.
  claim have_own_names(@members)

pub Flock is Json

pub spec fn have_own_names(members: [Member]) -> Bool {
  every k, member in members {
    every earlier in 0..k { members[earlier].who.name != member.who.name }
  }
}

pub fn head_count(members: [Member], breed: Breed) -> Int {
  members.count(member => member.who.breed == breed)
}

pub fn Flock.new(take members: List<Member>, pots: Pots) -> Flock {
  proved require have_own_names(members)
  claim identical(result.members, members) and result.pots == pots

  Flock { members, pots }
}

// It's at just its old strength, and has at least the free pot.
pub fn Flock.is_ready(self) -> Bool {
  @pots >= 1 and Breed.all.all(breed => head_count(@members, breed) == breed.head_count)
}

// ## Saving

// A saved game has a member's fields side by side. `format.Flat` would write them so, but then it
// couldn't be proved that a game reads back.
pub data SavedMember {
  name: Text,
  birth_name: Text? = none,
  breed: Breed,
  mother: Text?,
  growth: F32,
  goat: Goat,
}

pub SavedMember is Json

pub Member is StandIn {
  is_lossless = true

  fn stand_in(self) -> SavedMember {
    Identity { name, birth_name, breed, mother, growth } = @who
    SavedMember { name, birth_name, breed, mother, growth, goat: @goat }
  }

  fn from_stand_in(take saved: SavedMember) -> Member? {
    SavedMember { name, birth_name, breed, mother, growth, goat } = take saved
    who = Identity { name, birth_name, breed, mother, growth }
    if is_lawful(who, goat) { Member { who, goat } } else { none }
  }
}
