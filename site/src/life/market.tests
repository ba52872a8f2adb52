import ../rules/ledger { cleared_job }
import ../rules/taste { Taste }
import ./world { World, run_for }

// A new game's goats, and two Saanen kids who are half grown.
pub fn flock_with(pots: Pots) -> Flock {
  var world = World(1)
  run_for(edit world, 20)
  var members = copy world.flock().members
  for (name, mother) in [("Button", 4), ("Sprout", 5)] {
    dam = copy members[mother]
    who = Identity { name, breed: dam.who.breed, mother: dam.who.name, growth: 0.5 }
    members.push(Member { who, goat: dam.goat.kid() })
  }

  Flock(members, pots)
}

fn copy_of(member: Member, name: Str, mother: Text? = none) -> Member {
  Member { ..member, who: Identity { ..member.who, name, mother } }
}

// A new game's goats, with as many more of one herd as it takes to make this many.
pub fn flock_with_herd_of(count: Int, breed: Breed) -> Flock {
  first = World(1).flock().members
  eldest = first.first_where(member => member.who.breed == breed) else panic("The herd is empty.")
  more = List.filled_by(count - breed.head_count, k => copy_of(eldest, "Kid {k + 1}"))
  Flock(first + more, 0)
}

pub fn names_of(members: [Member], breed: Breed) -> List<Text> {
  members.filter(member => member.who.breed == breed).map(member => member.who.name)
}

fn ledger_with(pay: Int) -> Ledger {
  var ledger = Ledger()
  ledger.add_bill(cleared_job(pay))
  ledger
}

// Leaves out the eldest of a herd that's still ticked, and takes a fresh goat in her place.
pub fn replace_one(edit market: Market, breed: Breed) {
  eldest = copy market.lots.first_where(lot => lot.is_ticked and lot.member.who.breed == breed)
    else panic("None is ticked.")
  market.tick(eldest.member.who.name, false)
  market.add_fresh(breed)
}

test "the youngest of each herd are ticked at first, and cost nothing" {
  market = Market(flock_with(2), 2)
  expect market.lots
      .filter(lot => not lot.is_fresh and not lot.is_ticked)
      .map(lot => lot.member.who.name)
    == ["Daisy", "Pearl"]
  expect market.purchase().cost() == 0 and market.refusals(ledger_with(-230)) == []
  expect market.leavers().pots == 3
}

fn is_between(taste: Taste, low: Int, high: Int) -> Bool { low <= taste.liking() <= high }

test "I can take the eldest in place of the youngest, and buy fresh goats and wash" {
  flock = flock_with(2)
  var market = Market(flock, each(2..=20))
  market.tick("Daisy", true)
  market.tick("Sprout", false)
  for _ in 0..2 { replace_one(edit market, :guernsey) }
  market.buy_pots(2)
  expect market.purchase().cost() == 120 and market.refusals(ledger_with(530)) == []

  world = World.arrive(2, market.leavers())
  arrived = world.flock().members
  expect world.pots_of_wash == 5 and arrived.size == 23
  expect names_of(arrived, :saanen)
    == ["Daisy", "Snowdrop", "Blanche", "Ivy", "Dora", "Tilly", "Marge", "Button"]
  expect arrived[..21].all(member => flock.members.has(member))
  for fresh in arrived[21..] {
    goat = fresh.goat
    expect (fresh.who.breed, fresh.who.mother, fresh.who.growth) == (Breed.guernsey, none, 1)
    expect is_between(goat.taste(:clover), 35, 65) and is_between(goat.taste(:bramble), 50, 80)
    expect is_between(goat.taste(:apple), 55, 85)
    expect [Food.thistle, :bracken, :ragwort].all(food => goat.taste(food) == :unknown)
    expect (goat.hunger, goat.mouthfuls(), goat.recent_meals.size) == (40, 0, 0)
  }

  expect world.pasture.plants == World(2).pasture.plants
}

test "the herds can't set off unless each is at strength and the purse covers the cost" {
  var market = Market(flock_with(0), 2)
  for _ in 0..3 { replace_one(edit market, :bagot) }
  market.buy_pots(1)
  expect market.refusals(ledger_with(100)) == [] and market.pots_on_arrival() == 2
  expect market.refusals(ledger_with(99)) == [:too_dear]

  market.tick("Marge", false)
  expect market.refusals(ledger_with(100)) == [:not_at_strength(:saanen)]
  market.add_fresh(:saanen)
  expect market.refusals(ledger_with(100)) == [:too_dear]
  market.tick("Daisy", true)
  expect market.refusals(ledger_with(100)) == [:not_at_strength(:saanen), :too_dear]
  market.remove_fresh(:saanen)
  expect market.refusals(ledger_with(100)) == []
}

test "the free pot counts first, and I never arrive with more than six" {
  (left, most_to_buy) = each((0, 5), (1, 4), (2, 3), (3, 2), (4, 1), (5, 0), (6, 0))
  var market = Market(flock_with(left), 2)
  expect market.pots_on_arrival() == [1, 2, 3, 4, 5, 6, 6][left]
  for count in 0..10 { market.buy_pots(count) }
  market.buy_pots(-1)
  expect (market.purchase().cost(), market.leavers().pots) == (most_to_buy * 40, 6)
}

// Thirty-six goats, each with a mother who has retired. That uses up as many names as can be.
pub fn largest_flock() -> Flock {
  first = World(1).flock().members
  members = List.filled_by(36, k => {
    copy_of(first[k % 23], naming.names[36 + k], mother: naming.names[k])
  })

  Flock(members, 0)
}

test "every place can get a fresh goat with a name of its own, and so can the kids that follow" {
  flock = largest_flock()
  var market = Market(flock, 2)
  for breed in Breed.all {
    for _ in 0..breed.head_count { replace_one(edit market, breed) }
    market.add_fresh(breed)  // There are no more.
  }

  expect market.purchase().cost() == 460 and market.refusals(ledger_with(460)) == []
  var world = World.arrive(2, market.leavers())
  expect Set.of(world.bodies.map(body => body.who.name)).size == 23
  for body in world.bodies {
    expect flock.members.all(
      was => was.who.name != body.who.name and was.who.mother != body.who.name
    )
  }

  run_for(edit world, 700)
  expect Set.of(world.bodies.map(body => body.who.name)).size == 36
}

test "at a later market a fresh goat is younger than those it left with, and older than any kid" {
  var market = Market(flock_with(0), 2)
  replace_one(edit market, :saanen)
  var members = copy World.arrive(2, market.leavers()).flock().members
  fresh = names_of(members, :saanen)[7]
  expect not names_of(flock_with(0).members, :saanen).has(fresh)

  for k in 0..7 { members.push(copy_of(members[4], "Kid {k}")) }
  expect names_of(Market(Flock(members, 0), 3).leavers().members, :saanen)[..2] == [fresh, "Kid 0"]
}
