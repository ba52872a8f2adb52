// How the job is going, and the bill at the end of it.
import icons { Icon }
import widgets/dialog { AlertDialog }
import ../life/hillside { tree_count }
import ../rules/food { Food }
import ../rules/job { Job, Percent, Star, thistles_for_a_star }
import ../rules/ledger { Ledger }
import ./game
import ./journey
import ./ledger_book { Purse }
import ./money { pounds }
import ./pictures { FoodPicture }

pub view JobBar() {
  live job = game.census.job

  <section class="job" aria-label="The job">
    <h1>
      "Goats for Hire"
      <small class="day">"Hill {game.career.hill_number()}, day {game.census.day}"</small>
    </h1>
    <Progress
      food={:bramble}
      percent={@job.brambles_cleared()}
      tip="Clear them all to finish the job"
    />
    <Progress
      food={:thistle}
      percent={@job.thistles_cleared()}
      tip="Clear {thistles_for_a_star}% for a star"
    />
    <div
      class="figure trees"
      class.danger={@job.trees_lost() > 0}
      tabindex="0"
      data-tip="Spare them all for a star"
    >
      <FoodPicture food={:apple}/>
      <small>"Trees"</small>
      <b>"{@job.now.trees} of {tree_count}"</b>
    </div>
    <div
      class="figure pay"
      tabindex="0"
      data-tip="Your fee so far, less fines and the hire of each herd on the hill"
    >
      <small>"Earned"</small>
      <b>{pounds(@job.bill().total())}</b>
    </div>
    <Purse amount={game.career.ledger.purse()}/>
  </section>
}

view Progress(food: Food, percent: Percent, tip: Str) {
  <div class="figure {food.name}" tabindex="0" data-tip={tip}>
    <FoodPicture food={food}/>
    <small>{food.title()}</small>
    <b>"{percent}% gone"</b>
  </div>
}

// It opens while the player is pressing the hill, so a press beside it mustn't close it.
pub view FinalBill(job: Job, book: Ledger, on.close) {
  bill = job.bill()
  outcome = job.outcome() else return

  <AlertDialog aria-label="The bill" class="bill" on.close={on.close()}>
    // The focus starts here, so that a key that was meant for the hill presses no button.
    <h2 tabindex="-1" autofocus>
      match outcome {
        :cleared => "The brambles are gone"
        :dismissed => "The landowner has seen the orchard"
        :given_up => "You've given up the job"
      }
    </h2>
    <div class="stars" role="group" aria-label="{job.stars()} of 3 stars">
      for star in Star.all {
        <BillStar label={reason_for(star)} is_earned={job.has_star(star)}/>
      }
    </div>
    if outcome != :cleared { <p class="muted">"Only a finished job earns stars."</p> }
    <dl>
      <BillLine label="Brambles, {job.brambles_cleared()}% gone" amount={bill.brambles}/>
      <BillLine label="Thistles, {job.thistles_cleared()}% gone" amount={bill.thistles}/>
      <BillLine label="{job.trees_lost().with_noun("tree", "trees")} lost" amount={-bill.fines}/>
      <BillLine label="Hire of goats" amount={-bill.hire}/>
      if job.is_given_up { <BillLine label="Forfeit" amount={-bill.forfeit}/> }
      <BillLine label="Earned" amount={bill.total()}/>
    </dl>
    if book.has_just_earned_farm() { <Farm book={book}/> }
    <p class="muted">
      "Your purse now has "<b class="new-purse">{pounds(book.purse())}</b>". "
      "Next you'll choose which goats go on, at the market."
    </p>
    <div class="row">
      <button on.click={on.close()}>"Stay and watch"</button>
      <button class="primary end" on.click={journey.go_to_market()}>"Next hill"</button>
    </div>
  </AlertDialog>
}

view Farm(book: Ledger) {
  (hills, stars) =
    (book.hills().with_noun("hill", "hills"), book.stars().with_noun("star", "stars"))

  <p class="farm">
    <Icon name={icons.party_popper}/>
    <span><b>"You've earned the farm, "</b>"in {hills} and with {stars}!"</span>
  </p>
}

fn reason_for(star: Star) -> Text {
  match star {
    :brambles => "Brambles cleared"
    :thistles => "{thistles_for_a_star}% of thistles gone"
    :trees => "No tree lost"
  }
}

view BillStar(label: Str, is_earned: Bool) {
  verdict = if is_earned { "earned" } else { "not earned" }

  <span class.earned={is_earned} role="img" aria-label="{label}: {verdict}">
    <Icon name={icons.star}/>
    {label}
  </span>
}

view BillLine(label: Str, amount: Int) {
  <div><dt>{label}</dt><dd>{pounds(amount)}</dd></div>
}
