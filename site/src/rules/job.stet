// The landowner's terms, and the bill. Money is in whole pounds.

pub const bramble_fee = 600
pub const thistle_bonus = 200
pub const fine_per_tree = 80
pub const seconds_per_pound_of_hire = 8
pub const forfeit = 50

// The landowner sends the goats home once this many trees have died.
pub const trees_to_be_dismissed = 4

// A star is given for clearing this percentage of the thistles.
pub const thistles_for_a_star = 75

pub type Percent = Int where 0 <= it <= 100

// What's standing on the hill. The weeds are counted in mouthfuls.
pub data Survey { brambles: Size, thistles: Size, trees: Size }

// `herd_seconds` adds up the time that each herd has spent on the hill.
pub data Job { at_start: Survey, now: Survey, herd_seconds: Size = 0, is_given_up: Bool = false }

pub type Outcome = cleared | dismissed | given_up
pub type Star = brambles | thistles | trees

// A weed that has spread counts as not cleared at all.
pub fn percent_cleared(at_start: Size, left: Size) -> Percent {
  claim (result == 100) == (left == 0)
  claim if 0 < left <= at_start { result == (at_start - left) * 100 / at_start }
  claim if left > at_start { result == 0 }

  if left == 0 { return 100 }
  if left >= at_start { return 0 }
  (at_start - left) * 100 / at_start
}

pub fn Job.brambles_cleared(self) -> Percent { percent_cleared(@at_start.brambles, @now.brambles) }

pub fn Job.thistles_cleared(self) -> Percent { percent_cleared(@at_start.thistles, @now.thistles) }

pub fn Job.trees_lost(self) -> Size { max(@at_start.trees - @now.trees, 0) }

// This is none while the job goes on.
pub fn Job.outcome(self) -> Outcome? {
  spec trees_lost = @at_start.trees - @now.trees

  // A job is never called finished while a bramble stands.
  claim (result == Outcome.cleared) == (not @is_given_up and @now.brambles == 0 and trees_lost < 4)
  claim (result == Outcome.dismissed) == (not @is_given_up and trees_lost >= 4)
  claim (result == Outcome.given_up) == @is_given_up

  if @is_given_up { return Outcome.given_up }
  if @trees_lost() >= trees_to_be_dismissed { return Outcome.dismissed }
  if @now.brambles == 0 { Outcome.cleared } else { none }
}

pub fn Job.stars(self) -> Int {
  spec is_cleared = not @is_given_up and @now.brambles == 0 and @at_start.trees - @now.trees < 4
  spec for_trees = if @now.trees >= @at_start.trees { 1 } else { 0 }
  spec for_thistles = if @now.thistles * 4 <= @at_start.thistles { 1 } else { 0 }

  claim result == (if is_cleared { 1 + for_trees + for_thistles } else { 0 })

  Star.all.count(star => @has_star(star))
}

pub fn Job.has_star(self, star: Star) -> Bool {
  spec is_cleared = not @is_given_up and @now.brambles == 0 and @at_start.trees - @now.trees < 4
  spec is_deserved = match star {
    :brambles => true
    :thistles => @now.thistles * 4 <= @at_start.thistles
    :trees => @now.trees >= @at_start.trees
  }

  // Each star is for its own work, and a job that isn't cleared gets none.
  claim result == (is_cleared and is_deserved)

  if @outcome() != Outcome.cleared { return false }
  match star {
    :brambles => true
    :thistles => @thistles_cleared() >= thistles_for_a_star
    :trees => @trees_lost() == 0
  }
}

pub data Bill { brambles: Int, thistles: Int, fines: Int, hire: Int, forfeit: Int = 0 }

pub fn Job.bill(self) -> Bill {
  // The landowner never pays the whole fee for part of the work, or fines for a living tree.
  claim (result.brambles == 600) == (@now.brambles == 0)
  claim (result.thistles == 200) == (@now.thistles == 0)
  claim 0 <= result.brambles <= 600 and 0 <= result.thistles <= 200
  claim (result.fines == 0) == (@now.trees >= @at_start.trees)

  claim result.brambles == 6 * percent_cleared(@at_start.brambles, @now.brambles)
  claim result.thistles == 2 * percent_cleared(@at_start.thistles, @now.thistles)
  claim result.fines == 80 * max(@at_start.trees - @now.trees, 0)
  claim result.hire == @herd_seconds / 8
  claim result.forfeit == (if @is_given_up { 50 } else { 0 })

  Bill {
    brambles: bramble_fee * @brambles_cleared() / 100,
    thistles: thistle_bonus * @thistles_cleared() / 100,
    fines: fine_per_tree * @trees_lost(),
    hire: @herd_seconds / seconds_per_pound_of_hire,
    forfeit: if @is_given_up { forfeit } else { 0 },
  }
}

pub fn Bill.total(self) -> Int { @brambles + @thistles - @fines - @hire - @forfeit }

// Nobody is paid more, or gets more stars, for leaving weeds, losing trees, taking longer or giving
// up.
pub proof fn worse_work_never_earns_more(better: Job, worse: Job) {
  require better.at_start == worse.at_start and better.herd_seconds <= worse.herd_seconds
  require better.now.brambles <= worse.now.brambles and better.now.thistles <= worse.now.thistles
  require better.now.trees >= worse.now.trees and (worse.is_given_up or not better.is_given_up)

  claim better.bill().total() >= worse.bill().total()
  claim better.stars() >= worse.stars()
}
