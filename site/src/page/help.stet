// How to play.
import widgets/dialog { Dialog }
import widgets/shortcuts
import ../rules/food { Food }
import ../rules/job { thistles_for_a_star, trees_to_be_dismissed }
import ../rules/plant { spared_mouthfuls }
import ./commands
import ./pictures { FoodPicture }

fn note_on(food: Food) -> Text {
  match food {
    :clover => "Every goat is raised on it. It comes up wherever the ground is cleared."
    :bramble => "Clear every last one to finish the job."
    :thistle => "They earn a bonus, and a star once {thistles_for_a_star}% are gone."
    :bracken => "It's harmless, and nobody pays you to clear it."
    :ragwort => "It gives a stomachache."
    :apple => "Goats adore them. Lose {trees_to_be_dismissed} trees and you're sent home."
  }
}

pub view Help(on.close) {
  <Dialog aria-label="How to play" class="help" on.close={on.close()}>
    <div class="row">
      <h2>"How to play"</h2><button class="end" on.click={on.close()}>"Close"</button>
    </div>
    <p>
      "Choose a herd, and press or drag on the hill to lead it there with the bucket. You pay for a herd "
      "while it's above the lane. Scroll or pinch to look closer, or to see the whole hill."
    </p>
    <p>
      "To move sideways, drag with two fingers or the right mouse button, or carry the bucket to the "
      "edge of the view."
    </p>
    <p>
      "With a keyboard, Tab to the hill and aim with the arrow keys, and the view follows. Space or Enter "
      "presses there, for as long as you hold it, and + and − zoom."
    </p>
    <ul>
      <li>
        <b>"Company. "</b>
        "A goat that sees a new plant eaten grows curious (?), samples it (!), and may come to love it (♥)."
      </li>
      <li>
        <b>"Hunger. "</b>
        "A very hungry goat samples anything new. Goats don't graze while you hold the bucket."
      </li>
      <li>
        <b>"Digestion. "</b>
        "A stomachache (✕) turns a goat against all that it has just eaten. Dislikes fade each night, but only company brings a liking back."
      </li>
      <li>
        <b>"Wash. "</b>
        "A washed tree is safe: goats leave its last {spared_mouthfuls} mouthfuls, and what they do eat gives a stomachache."
      </li>
      <li><b>"Mothers. "</b>"A kid is born with its mother's likes and dislikes."</li>
    </ul>
    <div class="key">
      <span><i class="keen"></i>"keen"</span>
      <span><i class="curious"></i>"curious"</span>
      <span><i class="wary"></i>"put off"</span>
      <span class="muted">"The bars on a herd's card count its goats."</span>
    </div>
    <div class="plants">
      for food in Food.all {
        <p><FoodPicture food={food}/><span><b>"{food.title()}. "</b>{note_on(food)}</span></p>
      }
    </div>
    <shortcuts.Sheet commands={commands.all}/>
  </Dialog>
}
