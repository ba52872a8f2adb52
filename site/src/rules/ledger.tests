import ./job { Survey }

// A cleared job that pays this much, and has lost some trees and left some thistles of its 100.
pub fn cleared_job(pay: Int, trees_lost: Size = 1, thistles_left: Size = 20) -> Job {
  hire = 600 + 2 * (100 - thistles_left) - 80 * trees_lost - pay
  Job {
    at_start: Survey { brambles: 1000, thistles: 100, trees: 10 },
    now: Survey { brambles: 0, thistles: thistles_left, trees: 10 - trees_lost },
    herd_seconds: hire * 8,
  }
}

test "a bill goes into the purse, even if that leaves a debt" {
  var ledger = Ledger()
  expect (ledger.purse(), ledger.hills(), ledger.stars()) == (0, 0, 0)
  expect cleared_job(530).bill().hire == 150
  ledger.add_bill(cleared_job(530))
  expect ledger.entries == [:bill(Payment { pay: 530, stars: 2 })] and ledger.purse() == 530

  ledger.add_bill(cleared_job(-760, thistles_left: 90))
  expect (ledger.purse(), ledger.hills(), ledger.stars()) == (-230, 2, 3)
  expect ledger.can_afford(Purchase { goats: 0, pots: 0 })
  expect not ledger.can_afford(Purchase { goats: 1, pots: 0 })
}

test "the farm is earned once, by the first bill that takes the purse to £2,000" {
  var ledger = Ledger()
  for pay in [500, 500, 400] { ledger.add_bill(cleared_job(pay)) }
  ledger.add_bill(cleared_job(110, trees_lost: 0))
  ledger.add_purchase(Purchase { goats: 0, pots: 1 })
  expect (ledger.purse(), ledger.hills(), ledger.stars()) == (1470, 4, 9)

  var a_pound_short = copy ledger
  a_pound_short.add_bill(cleared_job(529))
  expect not a_pound_short.has_just_earned_farm()

  ledger.add_bill(cleared_job(530))
  expect ledger.has_just_earned_farm()
  expect (ledger.purse(), ledger.hills(), ledger.stars()) == (2000, 5, 11)

  ledger.add_purchase(Purchase { goats: 2, pots: 2 })
  ledger.add_bill(cleared_job(500))
  expect ledger.purse() == 2380 and not ledger.has_just_earned_farm()
}
