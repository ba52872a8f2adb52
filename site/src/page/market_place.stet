// The market between two hills, and its till.
import icons { Icon }
import ../life/breed { Breed }
import ../life/flock { most_pots }
import ../life/market { Market, Refusal }
import ../rules/ledger { pot_price }
import ./controls { IconButton }
import ./game
import ./journey
import ./ledger_book { Purse }
import ./money { pounds }
import ./pen { Pen }
import ./pictures { FairPicture }
import ./settings
import ./stepper { Stepper }

pub view MarketPlace(opened: Market) {
  var choices = opened

  <div class="market">
    <header>
      <FairPicture/>
      <div class="sign">
        <h1 tabindex="-1" autofocus>
          <span>"The market"</span>
          <small>"Before hill {game.career.hill_number() + 1}"</small>
        </h1>
        <Purse amount={game.career.ledger.purse()}/>
      </div>
      <nav aria-label="Controls">
        <button aria-label="Ledger" on.click={settings.open(:ledger)}>
          <Icon name={icons.scroll_text}/><span class="wide-only">"Ledger"</span>
        </button>
        <button aria-label="Start over" on.click={journey.ask_to_start_over()}>
          <Icon name={icons.rotate_ccw}/><span class="wide-only">"Start over"</span>
        </button>
        <IconButton
          label="How to play"
          icon={icons.circle_question_mark}
          on.click={settings.open(:help)}
        />
      </nav>
    </header>
    <div class="stalls">
      <p class="legend">
        "Tick who goes on, and the rest retire. The eldest are first. "
        <span><span class="raider"><Icon name={icons.apple}/></span>" likes apple leaves. "</span>
        <span><span class="badge seen">"?"</span>" has only seen it eaten."</span>
      </p>
      for breed in Breed.all { <Pen breed={breed} choices={edit @choices}/> }
    </div>
    <Till choices={edit @choices}/>
  </div>
}

view Till(edit choices: Market) {
  live cost = @choices.purchase().cost()
  live purse = game.career.ledger.purse()
  live refusals = @choices.refusals(game.career.ledger)

  <section class="till" aria-label="The till">
    <div class="offer">
      <span>
        <b>"Bitter wash, {pounds(pot_price)} a pot"</b>
        <small>{note_on_wash(@choices)}</small>
      </span>
      <Stepper
        noun="pot"
        count={@choices.pots_bought}
        most={@choices.most_pots_to_buy()}
        on.more={@choices.buy_pots(@choices.pots_bought + 1)}
        on.fewer={@choices.buy_pots(@choices.pots_bought - 1)}
      />
    </div>
    <dl>
      <div><dt>"Cost"</dt><dd>{pounds(@cost)}</dd></div>
      <div><dt>"Left"</dt><dd class.danger={@purse < @cost}>{pounds(@purse - @cost)}</dd></div>
      <div><dt>"Pots on arrival"</dt><dd>"{@choices.pots_on_arrival()}"</dd></div>
    </dl>
    <p id="refusals" role="status">
      {@refusals.map(refusal => explain(refusal, @choices, @purse)).join(" ")}
    </p>
    <button
      class="primary"
      aria-disabled={not @refusals.is_empty()}
      aria-describedby="refusals"
      on.click={journey.set_off(@choices)}
    >
      "Set off"
    </button>
  </section>
}

fn note_on_wash(choices: Market) -> Text {
  if choices.pots_left == most_pots { return "You have {most_pots}, and can carry no more." }
  "You have {choices.pots_left}, get 1 free, and can carry {most_pots}."
}

fn explain(refusal: Refusal, choices: Market, purse: Int) -> Text {
  match refusal {
    :not_at_strength(breed) =>
      "You need {breed.head_count} {breed.label}, not {choices.going(breed)}."
    :too_dear =>
      "Your purse has {pounds(purse)}, and can't cover {pounds(choices.purchase().cost())}."
  }
}
