// The choice of goats and wash for the next hill. Nothing here is paid for yet.
import random
import ../rules/food { Food }
import ../rules/ledger { Ledger, Purchase }
import ./breed { Breed }
import ./flock { Flock, Member, Pots, most_pots }
import ./identity { Identity }
import ./naming

// One of the player's own goats, or a fresh one that's for sale. It goes if it `is_ticked`.
pub data Lot { member: Member, is_fresh: Bool, is_ticked: Bool }

pub type Refusal = not_at_strength(Breed) | too_dear

// The player's goats come first, in their order, so a fresh one counts as the youngest of its herd.
pub type Market {
  pub readonly lots: List<Lot>,
  pub readonly pots_left: Pots,
  pub readonly pots_bought: Int = 0,
}
  claim every k, lot in @lots {
    every earlier in 0..k { @lots[earlier].member.who.name != lot.member.who.name }
  }
  // No pot is paid for that couldn't be carried.
  claim @pots_bought == 0 or 0 < @pots_bought <= 5 - @pots_left
  claim every pub method except [buy_pots] { @pots_bought == old @pots_bought }
  // Choosing changes no goat, and none of the wash that was brought.
  claim every pub method {
    @pots_left == old @pots_left and @lots.size == old @lots.size and every k, was in old @lots {
      identical(@lots[k].member, was.member) and @lots[k].is_fresh == was.is_fresh
    }
  }

// There are enough fresh goats to fill every place. The same seed always offers the same ones.
pub fn Market.new(flock: Flock, seed: Int) -> Market {
  claim result.pots_left == flock.pots and result.pots_bought == 0
  claim result.lots.size >= flock.members.size and every k, member in flock.members {
    spec younger = flock.members[k + 1..].count(other => other.who.breed == member.who.breed)
    identical(result.lots[k], Lot {
      member,
      is_fresh: false,
      is_ticked: younger < member.who.breed.head_count,
    })
  }

  claim every lot in result.lots[flock.members.size..] {
    lot.is_fresh and not lot.is_ticked and is_newcomer(lot.member, flock)
  }

  var lots = List<Lot>()
  for k, member in flock.members {
    younger = flock.members[k + 1..].count(other => other.who.breed == member.who.breed)
    lots.push(Lot { member, is_fresh: false, is_ticked: younger < member.who.breed.head_count })
  }

  // The hill has a generator of its own, so that what's bought can't change how it's laid out.
  var rng = random.stream(seed, 1)
  for breed in Breed.all {
    for _ in 0..breed.head_count {
      goat = breed.raise_goat(edit rng)
      name = naming.unused_name(lots.map(lot => lot.member.who))
      member = Member { who: Identity { name, breed }, goat }
      lots.push(Lot { member, is_fresh: true, is_ticked: false })
    }
  }

  Market { lots, pots_left: flock.pots }
}

spec fn is_newcomer(member: Member, flock: Flock) -> Bool {
  member.who.growth == 1
    and member.who.mother is none
    and member.goat.is_fresh()
    and (every food: Food { member.goat.taste(food) is not :seen(_) })
    and every other in flock.members {
      other.who.name != member.who.name
        and other.who.birth_name != member.who.name
        and other.who.mother != member.who.name
    }
}

// ## Choosing

pub fn Market.tick(edit self, name: Str, is_ticked: Bool) {
  claim every k, was in old @lots {
    @lots[k].is_ticked == (if was.member.who.name == name { is_ticked } else { was.is_ticked })
  }

  if @lots.find_where(lot => lot.member.who.name == name) is some(k) {
    @lots[k].is_ticked = is_ticked
  }
}

// Fresh goats are taken as they come, and the last to be taken is the first to be put back.
pub fn Market.add_fresh(edit self, breed: Breed) {
  k = @lots.find_where(lot => lot.is_fresh and lot.member.who.breed == breed and not lot.is_ticked)
    else return
  @lots[k].is_ticked = true
}

pub fn Market.remove_fresh(edit self, breed: Breed) {
  k = @lots.find_last_where(lot => lot.is_fresh and lot.member.who.breed == breed and lot.is_ticked)
    else return
  @lots[k].is_ticked = false
}

// The free pot counts first.
pub fn Market.most_pots_to_buy(self) -> Int { max(most_pots - @pots_left - 1, 0) }

// Asking for more than can be carried changes nothing.
pub fn Market.buy_pots(edit self, count: Int) {
  spec fits = count == 0 or 0 < count <= 5 - old @pots_left
  claim @pots_bought == (if fits { count } else { old @pots_bought })

  if 0 <= count <= @most_pots_to_buy() { @pots_bought = count }
}

// ## The reckoning

pub fn Market.going(self, breed: Breed) -> Int {
  @lots.count(lot => lot.is_ticked and lot.member.who.breed == breed)
}

pub fn Market.fresh_going(self, breed: Breed) -> Int {
  @lots.count(lot => lot.is_ticked and lot.is_fresh and lot.member.who.breed == breed)
}

pub fn Market.purchase(self) -> Purchase {
  Purchase { goats: @lots.count(lot => lot.is_ticked and lot.is_fresh), pots: @pots_bought }
}

pub fn Market.pots_on_arrival(self) -> Pots {
  claim result == min(@pots_left + 1, 6) + @pots_bought

  min(@pots_left + 1, most_pots) + @pots_bought
}

// Every reason why the herds can't set off.
pub fn Market.refusals(self, ledger: Ledger) -> List<Refusal> {
  claim result.is_empty()
    == (ledger.can_afford(@purchase()) and every breed: Breed { @going(breed) == breed.head_count })

  var refusals = List<Refusal>()
  for breed in Breed.all {
    if @going(breed) != breed.head_count { refusals.push(:not_at_strength(breed)) }
  }

  if not ledger.can_afford(@purchase()) { refusals.push(:too_dear) }
  refusals
}

// Just the ticked goats leave, as they are, and each herd stays in the order of its births.
pub spec fn Market.sends(self, members: [Member], breed: Breed) -> Bool {
  identical(
    members.filter(member => member.who.breed == breed),
    @lots.filter(lot => lot.is_ticked and lot.member.who.breed == breed).map(lot => lot.member),
  )
}

pub fn Market.leavers(self) -> Flock {
  claim result.pots == @pots_on_arrival()
  claim every breed: Breed { @sends(result.members, breed) }

  var members = List<Member>()
  for done, breed in Breed.all {
    // The proof is far quicker if it takes the herds one at a time.
    invariant every member in members { Int(member.who.breed) < done }
    invariant every other: Breed { Int(other) >= done or @sends(members, other) }

    herd = @lots.filter(lot => lot.is_ticked and lot.member.who.breed == breed)
    members.extend(herd.map(lot => lot.member))
  }

  Flock(members, @pots_on_arrival())
}
