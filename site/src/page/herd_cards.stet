// A card for each herd, which shows what it believes and chooses it to be led.
import ./census { HerdCensus, Opinion }
import ./game
import ./pictures { FoodPicture, GoatPicture, ribbon_of }
import ./press
import ./settings

pub view HerdCards() {
  <div class="herds" role="group" aria-label="Herds">
    for herd in game.census.herds { <HerdCard herd={herd}/> }
  </div>
}

// A click leaves the focus on the hill while a key is held there, or the bucket would be dropped.
view HerdCard(herd: HerdCensus) {
  (red, green, blue) = ribbon_of(herd.breed)

  <button
    class="plain herd {herd.breed.name}"
    style.--ribbon="rgb({red} {green} {blue})"
    aria-label={herd.breed.label}
    aria-pressed={settings.outlook.chosen_herd == herd.breed}
    on.mousedown={if press.is_by(:keyboard) { event.prevent_default() }}
    on.click={press.choose_herd(herd.breed)}
  >
    <GoatPicture breed={herd.breed}/>
    <strong>{herd.breed.label}</strong>
    <small class.danger={herd.very_hungry > 0}>{herd.status()}</small>
    <span class="opinions">
      for opinion in herd.opinions {
        <OpinionBar opinion={opinion} head_count={herd.head_count}/>
      }
    </span>
  </button>
}

view OpinionBar(opinion: Opinion, head_count: Int) {
  <span
    class="opinion {opinion.food.name}"
    class.liked={opinion.fans > 0}
    role="img"
    aria-label={opinion.summary()}
    data-tip={opinion.summary()}
  >
    <FoodPicture food={opinion.food}/>
    <span class="bar">
      <span class="keen" style.width="{opinion.fans * 100 / head_count}%"></span>
      <span class="curious" style.width="{opinion.curious * 100 / head_count}%"></span>
      <span class="wary" style.width="{opinion.wary * 100 / head_count}%"></span>
    </span>
  </span>
}
