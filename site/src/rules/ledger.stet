// Every bill and purchase so far. The purse isn't kept apart from them, so it can't drift.
import json { Json }
import ./job { Job }

pub const farm_price = 2000
pub const goat_price = 20
pub const pot_price = 40

// A bill can be as low as its hire takes it, and an i32 has room for a century of that.
pub data Payment { pay: i32, stars: Int } where pay <= 800 and 0 <= stars <= 3

// All that was bought at one market.
pub data Purchase { goats: Int, pots: Int } where 0 <= goats <= 23 and 0 <= pots <= 5

pub type Entry = bill(Payment) | purchase(Purchase)

pub fn Purchase.cost(self) -> Int {
  claim result == 20 * @goats + 40 * @pots

  @goats * goat_price + @pots * pot_price
}

pub fn Entry.amount(self) -> Int {
  match self {
    :bill(payment) => payment.pay
    :purchase(purchase) => -purchase.cost()
  }
}

pub type Ledger { pub readonly entries: List<Entry> }
  // No purchase ever took the purse below zero.
  // allow(slow-guard): a hill takes minutes to play, and adds at most two entries.
  claim every k, entry in @entries {
    entry is :bill(_) or @entries[..k + 1].sum(earlier => earlier.amount()) >= 0
  }
  // Nothing that's been written is ever changed.
  claim every pub method { @entries[..old @entries.size] == old @entries }

pub Payment is Json
pub Purchase is Json
pub Entry is Json
pub Ledger is Json

pub fn Ledger.new() -> Ledger {
  claim result.entries.is_empty()

  Ledger { entries: [] }
}

pub fn Ledger.purse(self) -> Int { @entries.sum(entry => entry.amount()) }

pub fn Ledger.hills(self) -> Int { @entries.count(entry => entry is :bill(_)) }

pub fn Ledger.stars(self) -> Int {
  @entries.sum(entry => if entry is :bill(payment) { payment.stars } else { 0 })
}

pub fn Ledger.add_bill(edit self, job: Job) {
  claim @entries.size == old @entries.size + 1
  claim @entries.last() is some(:bill(payment)) and payment.stars == job.stars()
  claim @purse() == old @purse() + job.bill().total() and @hills() == old @hills() + 1
  claim @stars() == old @stars() + job.stars()

  @entries.push(:bill(Payment { pay: i32(job.bill().total()), stars: job.stars() }))
}

pub fn Ledger.can_afford(self, purchase: Purchase) -> Bool {
  claim result == (purchase.cost() == 0 or purchase.cost() <= @purse())

  purchase.cost() <= max(@purse(), 0)
}

// Buying nothing leaves no entry.
pub fn Ledger.add_purchase(edit self, purchase: Purchase) {
  proved require @can_afford(purchase)
  claim if purchase.cost() == 0 { @entries == old @entries }
  claim if purchase.cost() > 0 { @entries == old @entries + [Entry.purchase(purchase)] }
  claim @purse() == old @purse() - purchase.cost() and @hills() == old @hills()

  if purchase.cost() > 0 { @entries.push(:purchase(purchase)) }
}

// The position of the entry that first took the purse to the farm's price.
pub fn Ledger.farm_entry(self) -> Int? {
  claim every k in 0..(result else @entries.size) { @purse_after(k) < 2000 }
  claim if result is some(k) { 0 <= k < @entries.size and @purse_after(k) >= 2000 }

  var purse = 0
  for k, entry in @entries {
    purse += entry.amount()
    if purse >= farm_price { return k }
  }

  none
}

spec fn Ledger.purse_after(self, k: Int) -> Int { @entries[..k + 1].sum(entry => entry.amount()) }

pub fn Ledger.has_just_earned_farm(self) -> Bool {
  claim result == (@purse() >= 2000 and every k in 0..@entries.size - 1 { @purse_after(k) < 2000 })

  @farm_entry() == @entries.size - 1
}
