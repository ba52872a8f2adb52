fn job_with(brambles: Size, thistles: Size, trees: Size) -> Job {
  at_start = Survey { brambles: 2000, thistles: 800, trees: 10 }
  Job { at_start, now: Survey { brambles, thistles, trees }, herd_seconds: 805 }
}

expect job_with(500, 600, 9).bill() == Bill { brambles: 450, thistles: 50, fines: 80, hire: 100 }
expect job_with(500, 600, 9).bill().total() == 320
expect job_with(1, 900, 10).bill() == Bill { brambles: 594, thistles: 0, fines: 0, hire: 100 }

expect job_with(1, 0, 10).stars() == 0
expect job_with(0, 0, 6).stars() == 0
expect job_with(0, 201, 7).stars() == 1
expect job_with(0, 201, 10).stars() == 2
expect job_with(0, 200, 10).stars() == 3

fn stars_of(job: Job) -> List<Star> { Star.all.filter(star => job.has_star(star)) }

expect stars_of(job_with(0, 160, 9)) == [:brambles, :thistles]
expect stars_of(job_with(0, 201, 10)) == [:brambles, :trees]
expect stars_of(job_with(500, 160, 6)) == []
expect stars_of(job_with(0, 160, 6)) == []

test "a job that's given up is billed as the books stand, less £50, and earns no stars" {
  job = Job { ..job_with(1720, 800, 7), herd_seconds: 24 * 8, is_given_up: true }
  expect job.bill() == Bill { brambles: 84, thistles: 0, fines: 240, hire: 24, forfeit: 50 }
  expect (job.bill().total(), job.stars(), job.outcome()) == (-230, 0, some(Outcome.given_up))
  expect stars_of(Job { ..job_with(1, 0, 10), is_given_up: true }) == []
}
