// One herd's pen at the market: who is going, what each likes, and the fresh goats for sale.
import fields
import icons { Icon }
import extra/data_table { Column, Query, column }
import ../life/breed { Breed, singular_of }
import ../life/market { Lot, Market }
import ../rules/food { Food }
import ../rules/ledger { goat_price }
import ./liking { Liking }
import ./money { pounds }
import ./pictures { FoodPicture, GoatPicture, ribbon_of }
import ./stepper { Stepper }

// The table needs only this much, since its cells are drawn from the lots themselves.
pub data Row { name: Text, lot: Int }

pub Row is fields.Fields

fn columns() -> List<Column> {
  [column("name", "Goat", sortable: false)]
    + Food.all.map(food => column(food.name, food.title(), sortable: false, has_data: false))
}

// A fresh goat isn't shown until she's been asked for.
fn rows_of(lots: [Lot], breed: Breed) -> List<Row> {
  var rows = List<Row>()
  for k, lot in lots {
    if lot.member.who.breed == breed and (lot.is_ticked or not lot.is_fresh) {
      rows.push(Row { name: lot.member.who.name, lot: k })
    }
  }

  rows
}

pub view Pen(breed: Breed, edit choices: Market) {
  // The pens scroll together and have no pages to turn, so one page has room for every lot.
  live table = data_table.table(
    rows_of(@choices.lots, breed),
    row => row.name,
    columns(),
    query: Query { page_size: @choices.lots.size },
  )
  live going = @choices.going(breed)
  (red, green, blue) = ribbon_of(breed)

  <section
    class="pen {breed.name}"
    style.--ribbon="rgb({red} {green} {blue})"
    aria-label={breed.label}
  >
    <header>
      <h2>{breed.label}</h2>
      <p class="strength" class.danger={@going != breed.head_count}>
        "{@going} of {breed.head_count} going"
      </p>
    </header>
    <Paddock breed={breed} lots={@choices.lots}/>
    // It's above the table, so that its buttons stay put as rows come and go.
    <div class="offer">
      <span>
        <b>"Fresh {breed.label}, {pounds(goat_price)} each"</b>
        <small>{breed.upbringing}</small>
      </span>
      <Stepper
        noun="fresh {singular_of(breed)}"
        count={@choices.fresh_going(breed)}
        most={breed.head_count}
        on.more={@choices.add_fresh(breed)}
        on.fewer={@choices.remove_fresh(breed)}
      />
    </div>
    <data_table.Table table={@table} label="The {breed.label}' likings" cards={false}>
      view header(_, heading) {
        <th scope="col">
          if Food.from_name(heading.field) is some(food) {
            <FoodPicture food={food}/>
          }
          <span>{heading.label}</span>
        </th>
      }
      view cell(row, field) {
        lot = @choices.lots[row.lot]
        if Food.from_name(field) is some(food) {
          <Liking taste={lot.member.goat.taste(food)} is_terse={true}/>
        } else {
          <GoatName lot={lot} on.tick={@choices.tick(row.name, value)}/>
        }
      }
    </data_table.Table>
  </section>
}

// The goats that are going stand at the fence, with a gap for each place that's still to fill.
view Paddock(breed: Breed, lots: [Lot]) {
  going = lots.filter(lot => lot.is_ticked and lot.member.who.breed == breed)

  <div class="paddock" aria-hidden="true">
    for lot in going key lot.member.who.name {
      <span style.scale={F64(0.56 + 0.44 * lot.member.who.growth)}>
        <GoatPicture breed={breed}/>
      </span>
    }
    for k in going.size..breed.head_count { <span class="gap"><GoatPicture breed={breed}/></span> }
  </div>
}

view GoatName(lot: Lot, on.tick: Bool) {
  member = lot.member

  <label class="goat">
    if lot.is_fresh {
      <span class="fresh" role="img" aria-label="Fresh"><Icon name={icons.sparkles}/></span>
    } else {
      <input
        type="checkbox"
        aria-label="Take {member.who.name}"
        checked={lot.is_ticked}
        on.change={on.tick(checked)}
      />
    }
    <span class="name">{member.who.name}</span>
    if member.goat.taste(:apple).is_liked() {
      <span class="raider" role="img" aria-label="Likes apple leaves" data-tip="Likes apple leaves">
        <Icon name={icons.apple}/>
      </span>
    }
  </label>
}
