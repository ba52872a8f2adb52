// The herd book, which lists every goat's own tastes.
import browser
import fields
import icons { Icon }
import extra/data_table { column }
import widgets/dialog { Dialog }
import ../life/body { Body }
import ../rules/food { Food }
import ../rules/goat { Goat }
import ./game
import ./liking { Liking }
import ./name_form { Draft, NameForm }

// The likings are here for the table to sort by. One is none if she has never tried that food.
pub data Entry {
  id: Size,
  name: Text,
  herd: Text,
  mother: Text,
  clover: Int?,
  bramble: Int?,
  thistle: Int?,
  bracken: Int?,
  ragwort: Int?,
  apple: Int?,
  mouthfuls: Int,
}

pub Entry is fields.Fields

fn entry_for(body: Body, goat: Goat) -> Entry {
  Entry {
    id: body.id,
    name: body.who.name,
    herd: body.who.breed.label,
    mother: body.who.mother else "",
    clover: amount_of(goat, :clover),
    bramble: amount_of(goat, :bramble),
    thistle: amount_of(goat, :thistle),
    bracken: amount_of(goat, :bracken),
    ragwort: amount_of(goat, :ragwort),
    apple: amount_of(goat, :apple),
    mouthfuls: goat.mouthfuls(),
  }
}

fn amount_of(goat: Goat, food: Food) -> Int? {
  if goat.taste(food) is :tried(amount) { amount } else { none }
}

// Each has room for its heading and the arrow that shows a sort.
fn columns() -> List<data_table.Column> {
  [
    column("name", "Goat", width: 144),
    column("herd", "Herd", width: 120),
    column("mother", "Mother", width: 112),
  ]
    + Food.all.map(food => {
      column(food.name, food.title(), width: if food == :apple { 128 } else { 104 }, numeric: true)
    })
    + [column("mouthfuls", "Mouthfuls", width: 112, numeric: true)]
}

pub view HerdBook(on.close) {
  live entries = game.world.bodies.map(body => entry_for(body, game.world.pasture.goats[body.id]))
  live table = data_table.table(
    @entries,
    entry => "{entry.id}",
    columns(),
    default_sort: "herd",
    is_paged: false,
  )
  var has_more_columns = false

  // These are kept here, since a row loses its vars when it's scrolled away.
  var renaming: Size? = none
  var draft = Draft { text: "" }

  fn begin_renaming(entry: Entry) {
    (@renaming, @draft) = (entry.id, Draft { text: entry.name })
    name_form.show()
  }

  fn end_renaming() {
    id = @renaming else return
    @renaming = none
    Window.focus("rename-{id}")
  }

  // While a goat is being renamed, Escape ends that and leaves the book open.
  fn press(event: KeyEvent) {
    if event.key != "Escape" or @renaming is none { return }
    event.prevent_default()
    end_renaming()
  }

  fn watch_width(frame: HTMLElement) {
    ResizeObserver(_ => @has_more_columns = frame.scroll_width > frame.client_width).observe(frame)
  }

  <Dialog aria-label="Herd book" class="book" on.close={on.close()} on.keydown={press(event)}>
    <div class="row">
      <h2>"Herd book"</h2><button class="end" on.click={on.close()}>"Close"</button>
    </div>
    <p class="muted">
      "A liking runs from −100 to 100. A blank means that the goat has never tried it, "
      "and a curious goat has only seen it eaten."
    </p>
    if @has_more_columns {
      <p class="more">"Scroll sideways for more columns"<Icon name={icons.move_horizontal}/></p>
    }
    <data_table.Table
      table={@table}
      label="Goats"
      cards={false}
      class="pin-first"
      style.max-height="65vh"
      on.mount={watch_width(element)}
    >
      view cell(entry, field) {
        if field == "name" and @renaming == entry.id {
          <NameForm id={entry.id} name={entry.name} draft={edit @draft} on.end={end_renaming()}/>
        } else if field == "name" {
          <div class="goat-name">
            <span class="name">{entry.name}</span>
            <button
              id="rename-{entry.id}"
              class="ghost icon small"
              aria-label="Rename {entry.name}"
              on.click={begin_renaming(entry)}
            >
              <Icon name={icons.pencil}/>
            </button>
          </div>
        } else if field == "mother" {
          <span class="name">{entry.mother}</span>
        } else if Food.from_name(field) is some(food) {
          <Liking taste={game.world.pasture.goats[entry.id].taste(food)}/>
        } else {
          {@table.cell_text(entry, field)}
        }
      }
    </data_table.Table>
  </Dialog>
}
