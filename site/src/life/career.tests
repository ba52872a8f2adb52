import ../rules/job { Job }
import ../rules/ledger { cleared_job }
import ./flock { Member, Pots }
import ./market { flock_with }
import ./world { run_for }

// It's at the market, after these jobs.
pub fn career_after(jobs: [Job], flock: Flock) -> Career {
  var ledger = Ledger()
  for job in jobs { ledger.add_bill(job) }
  Career { ledger, stage: :between_jobs(flock) }
}

pub fn market_of(career: Career) -> Market { career.market() else panic("It's on a hill.") }

pub fn world_of(career: Career) -> World { career.world() else panic("It's between jobs.") }

// It has earned £490 and spent £80, so it has £410 and five pots.
pub fn on_second_hill() -> Career {
  var career = career_after([cleared_job(490)], flock_with(2))
  var market = market_of(career)
  market.buy_pots(2)
  expect career.set_off(market)
  career
}

test "a bill is paid once, and the goats go to market as they were when the hill was left" {
  var career = Career(), world = world_of(Career())
  world.give_up()
  career.end_job(world)
  expect (career.ledger.purse(), career.hill_number(), market_of(career).pots_left) == (-50, 1, 3)

  run_for(edit world, 60)
  expect world.wash_tree(world.plots_with(:apple)[0])
  career.end_job(world)
  expect (career.ledger.purse(), career.ledger.hills(), market_of(career).pots_left) == (-50, 1, 2)
  expect market_of(career).lots.count(lot => not lot.is_fresh) == 24
}

test "a purchase is paid for once" {
  var career = career_after([cleared_job(530)], flock_with(2))
  var market = market_of(career)
  market.buy_pots(2)
  expect career.set_off(market) and not career.set_off(market)
  expect (career.ledger.purse(), career.hill_number(), world_of(career).pots_of_wash) == (450, 2, 5)
  expect world_of(career).pasture.plants == World(2).pasture.plants
}

// What the player does at a market, and how many trees she then washes.
data Visit { swaps: List<(Breed, u8)>, fresh: List<Breed>, pots: Pots, washes: Pots }

// She keeps her own count of the money and the wash, and her own copy of each goat that she picks.
test "whatever is chosen at four markets, the purse, the pots and the goats match my own count" (
  pay: u8,
  visits: [Visit; 4],
) {
  set_time_limit(120s)
  var career = career_after([cleared_job(Int(pay) * 2 - 50)], flock_with(2))
  var purse = Int(pay) * 2 - 50, pots = 2
  for visit in visits {
    var market = market_of(career)
    own = market.lots.filter(lot => not lot.is_fresh).map(lot => lot.member)
    var kept = List<Member>(), bought = 0
    for breed in Breed.all {
      fresh = min(visit.fresh.count(other => other == breed), breed.head_count)
      var herd = own.filter(member => member.who.breed == breed)
      for member in herd { market.tick(member.who.name, false) }
      for (_, k) in visit.swaps.filter(swap => swap.0 == breed) { herd.swap(0, k % herd.size) }
      herd.truncate(breed.head_count - fresh)
      for member in herd { market.tick(member.who.name, true) }
      for _ in 0..fresh { market.add_fresh(breed) }
      kept.extend(herd)
      bought += fresh
    }

    market.buy_pots(visit.pots)
    extra_pots = if pots + 1 + visit.pots <= 6 { visit.pots } else { 0 }
    cost = bought * 20 + extra_pots * 40
    expect career.set_off(market) == (cost == 0 or cost <= purse)
    if cost > 0 and cost > purse { continue }

    (purse, pots) = (purse - cost, min(pots + 1, 6) + extra_pots)
    var world = world_of(career)
    arrived = world.flock().members
    expect (career.ledger.purse(), world.pots_of_wash) == (purse, pots)
    expect arrived.size == 23 and kept.all(member => arrived.has(member))
    expect arrived.count(member => own.all(was => was.who.name != member.who.name)) == bought

    for tree in world.plots_with(:apple)[..visit.washes] { _ = world.wash_tree(tree) }
    run_for(edit world, 1)
    world.give_up()
    career.end_job(world)
    (purse, pots) = (purse + world.job.bill().total(), max(pots - visit.washes, 0))
  }
}
