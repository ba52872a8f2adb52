// How to play.
import widgets/dialog { Dialog }
import widgets/shortcuts
import ../life/flock { first_pots, most_pots }
import ../life/naming { most_characters }
import ../rules/food { Food }
import ../rules/job { forfeit, thistles_for_a_star, trees_to_be_dismissed }
import ../rules/ledger { farm_price, goat_price, pot_price }
import ../rules/plant { spared_mouthfuls }
import ./commands
import ./money { pounds }
import ./pictures { FoodPicture }

fn note_on(food: Food) -> Text {
  match food {
    :clover => "Every goat is raised on it. It comes up wherever the ground is cleared."
    :bramble => "Clear every last one to finish the job."
    :thistle => "They earn a bonus, and a star once {thistles_for_a_star}% are gone."
    :bracken => "It's harmless, and nobody pays you to clear it."
    :ragwort => "It gives a stomachache."
    :apple => "Goats adore them. Lose {trees_to_be_dismissed} trees and you're sent home."
  }
}

pub view Help(on.close) {
  <Dialog aria-label="How to play" class="help" on.close={on.close()}>
    <div class="row">
      <h2>"How to play"</h2><button class="end" on.click={on.close()}>"Close"</button>
    </div>
    <p>
      "Choose a herd, and press or drag on the hill to lead it there with the bucket. You pay for a herd "
      "while it's above the lane. Scroll or pinch to look closer, or to see the whole hill."
    </p>
    <p>
      "To move sideways, drag with two fingers or the right mouse button, or carry the bucket to the "
      "edge of the view."
    </p>
    <p>
      "With a keyboard, Tab to the hill and aim with the arrow keys, and the view follows. Space or Enter "
      "presses there, for as long as you hold it, and + and − zoom."
    </p>
    <ul>
      <li>
        <b>"Company. "</b>
        "A goat that sees a new plant eaten grows curious (?), samples it (!), and may come to love it (♥)."
      </li>
      <li>
        <b>"Hunger. "</b>
        "A very hungry goat samples anything new. Goats don't graze while you hold the bucket."
      </li>
      <li>
        <b>"Digestion. "</b>
        "A stomachache (✕) turns a goat against all that it has just eaten. Dislikes fade each night, but only company brings a liking back."
      </li>
      <li>
        <b>"Wash. "</b>
        "A washed tree is safe: goats leave its last {spared_mouthfuls} mouthfuls, and what they do eat gives a stomachache."
      </li>
      <li><b>"Mothers. "</b>"A kid is born with its mother's likes and dislikes."</li>
      <li>
        <b>"Names. "</b>
        "To rename a goat, press the pencil beside her in the herd book. It's free, and takes any name of "
        "up to {most_characters} characters that isn't in the book already. It's kept with the next save."
      </li>
    </ul>
    <div class="key">
      <span><i class="keen"></i>"keen"</span>
      <span><i class="curious"></i>"curious"</span>
      <span><i class="wary"></i>"put off"</span>
      <span class="muted">"The bars on a herd's card count its goats."</span>
    </div>
    <div class="plants">
      for food in Food.all {
        <p><FoodPicture food={food}/><span><b>"{food.title()}. "</b>{note_on(food)}</span></p>
      }
    </div>
    <BetweenHills/>
    <shortcuts.Sheet commands={commands.all}/>
  </Dialog>
}

view BetweenHills() {
  <h3>"From hill to hill"</h3>
  <ul>
    <li>
      <b>"The purse. "</b>
      "Each bill goes into it, even into debt, and the ledger lists it all. "
      "Reach {pounds(farm_price)} to earn a farm of your own."
    </li>
    <li>
      <b>"Giving up. "</b>
      "The menu lets you give up a job. It's billed as it stands, less {pounds(forfeit)}, and earns no stars."
    </li>
    <li>
      <b>"The market. "</b>
      "It comes after each hill. Tick which goats go on, so that every herd is at its old strength, "
      "and the rest retire. An apple marks those that like apple leaves. A fresh goat is "
      "{pounds(goat_price)}, and knows only what her breed is raised on. Nothing is paid until you set off."
    </li>
    <li>
      <b>"Pots of wash. "</b>
      "You start with {first_pots}, and keep what you don't use. Each later hill adds one free, and more "
      "are {pounds(pot_price)} each. You can carry {most_pots}."
    </li>
    <li>
      <b>"Saving. "</b>
      "This browser keeps the game when a job ends, when you enter the market and when you set off. "
      "A reload during a job restarts that hill, and a save in another tab stops this one. "
      "Start over, in the menu or at the market, erases it all."
    </li>
  </ul>
}
