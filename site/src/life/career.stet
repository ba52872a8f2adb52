// The game from one hill to the next: what's been earned and spent, and what's being taken along.
import json { Json }
import ../rules/ledger { Ledger }
import ./breed { Breed }
import ./flock { Flock }
import ./market { Market }
import ./world { World }

// A later hill has the flock as it arrived. From the end of a job, it's as it will come to market.
pub type Stage = first_hill | later_hill(Flock) | between_jobs(Flock)

pub type Career { pub readonly ledger: Ledger, pub readonly stage: Stage }
  claim match @stage {
    :first_hill => @ledger.entries.is_empty()
    :later_hill(flock) => not @ledger.entries.is_empty() and flock.is_ready()
    :between_jobs(_) => @ledger.entries.last() is some(:bill(_))
  }
  claim every pub method {
    @ledger.entries[..old @ledger.entries.size] == old @ledger.entries
  }
  // There's at most one purchase after each bill.
  claim every k, entry in @ledger.entries {
    entry is :bill(_) or (k > 0 and @ledger.entries[k - 1] is :bill(_))
  }

pub Stage is Json
pub Career is Json

pub fn Career.new() -> Career {
  claim result.stage is :first_hill and result.ledger.purse() == 0

  Career { ledger: Ledger(), stage: :first_hill }
}

// The hill that's being worked, or that has just been.
pub fn Career.hill_number(self) -> Int {
  @ledger.hills() + (if @stage is :between_jobs(_) { 0 } else { 1 })
}

// The start of the job that's in hand.
pub fn Career.world(self) -> World? {
  claim (result is none) == (@stage is :between_jobs(_))
  claim if @stage is :later_hill(flock) {
    result is some(world)
      and world.pots_of_wash == flock.pots
      and world.bodies.size == flock.members.size
      and every id, member in flock.members { world.has_goat(id, member) }
  }

  match @stage {
    :first_hill => World(1)
    :later_hill(flock) => World.arrive(@hill_number(), flock)
    :between_jobs(_) => none
  }
}

pub fn Career.market(self) -> Market? {
  claim (result is none) == (@stage is not :between_jobs(_))
  claim if @stage is :between_jobs(flock) and result is some(market) {
    market.pots_left == flock.pots
      and every k, member in flock.members { identical(market.lots[k].member, member) }
  }

  :between_jobs(flock) = @stage else return none
  Market(flock, @hill_number() + 1)
}

// Takes in the goats and wash of a job that's over. Its bill is paid only the first time.
pub fn Career.end_job(edit self, world: World) {
  require world.job.outcome() is not none
  spec before = old @ledger

  claim if (old @stage) is :between_jobs(_) {
    @ledger == before
  } else {
    @ledger.purse() == before.purse() + world.job.bill().total()
      and @ledger.hills() == before.hills() + 1
  }

  claim @stage is :between_jobs(flock) and identical(flock, world.flock())

  if @stage is not :between_jobs(_) { @ledger.add_bill(world.job) }
  @stage = :between_jobs(world.flock())
}

// Pays for what was chosen, and goes on to the next hill. Returns false if that's refused.
pub fn Career.set_off(edit self, market: Market) -> Bool {
  spec fresh_goats = market.lots.count(lot => lot.is_ticked and lot.is_fresh)
  spec cost = 20 * fresh_goats + 40 * market.pots_bought

  claim result
    == ((old @stage) is :between_jobs(_)
      and (cost == 0 or cost <= old @ledger.purse())
      and every breed: Breed { market.going(breed) == breed.head_count })
  claim if not result { identical(self, old self) }
  claim if result {
    @ledger.purse() == old @ledger.purse() - cost and @hill_number() == old @hill_number() + 1
  }

  claim if result {
    @stage is :later_hill(flock) and identical(flock, market.leavers())
  }

  // Shopping never makes a debt, or deepens one.
  claim @ledger.purse() >= min(old @ledger.purse(), 0)

  if @stage is not :between_jobs(_) or not market.refusals(@ledger).is_empty() { return false }
  @ledger.add_purchase(market.purchase())
  @stage = :later_hill(market.leavers())
  true
}
