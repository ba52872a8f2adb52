// The herd book, which lists every goat's own tastes.
import fields
import extra/data_table { column }
import widgets/dialog { Dialog }
import ../life/body { Body }
import ../rules/food { Food }
import ../rules/goat { Goat }
import ./game

// A liking is none if the goat has never tried that food.
pub data Entry {
  name: Text,
  herd: Text,
  mother: Text,
  clover: Int?,
  bramble: Int?,
  thistle: Int?,
  bracken: Int?,
  ragwort: Int?,
  apple: Int?,
  mouthfuls: Int,
}

pub Entry is fields.Fields

fn entry_for(body: Body, goat: Goat) -> Entry {
  Entry {
    name: body.name,
    herd: body.breed.label,
    mother: body.mother else "",
    clover: liking(goat, :clover),
    bramble: liking(goat, :bramble),
    thistle: liking(goat, :thistle),
    bracken: liking(goat, :bracken),
    ragwort: liking(goat, :ragwort),
    apple: liking(goat, :apple),
    mouthfuls: goat.mouthfuls(),
  }
}

fn liking(goat: Goat, food: Food) -> Int? {
  if goat.taste(food) is :tried(amount) { amount } else { none }
}

fn is_curious(name: Str, food: Food) -> Bool {
  game.world.bodies.any(body => {
    body.name == name and game.world.pasture.goats[body.id].taste(food) is :seen(_)
  })
}

fn columns() -> List<data_table.Column> {
  [column("name", "Goat"), column("herd", "Herd"), column("mother", "Mother")]
    + Food.all.map(food => column(food.name, food.title(), numeric: true))
    + [column("mouthfuls", "Mouthfuls", numeric: true)]
}

pub view HerdBook(on.close) {
  live entries = game.world.bodies.map(body => entry_for(body, game.world.pasture.goats[body.id]))
  live table = data_table.table(
    @entries,
    entry => entry.name,
    columns(),
    default_sort: "herd",
    is_paged: false,
  )

  <Dialog aria-label="Herd book" class="book" on.close={on.close()}>
    <div class="row">
      <h2>"Herd book"</h2><button class="end" on.click={on.close()}>"Close"</button>
    </div>
    <p class="muted">
      "A liking runs from −100 to 100. A blank means that the goat has never tried it, "
      "and a curious goat has only seen it eaten."
    </p>
    <data_table.Table
      table={@table}
      label="Goats"
      cards={false}
      class="pin-first"
      style.max-height="65vh"
    >
      view cell(entry, field) {
        text = @table.cell_text(entry, field)
        if Food.from_name(field) is not none and text.to_int() is some(amount) {
          <span class="badge" class.success={amount > 0} class.danger={amount <= 0}>{text}</span>
        } else if Food.from_name(field) is some(food) and is_curious(entry.name, food) {
          <span class="muted">"curious"</span>
        } else {
          {text}
        }
      }
    </data_table.Table>
  </Dialog>
}
