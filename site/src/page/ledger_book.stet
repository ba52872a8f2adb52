// The purse, and the ledger that accounts for it.
import fields
import extra/data_table { column }
import widgets/dialog { Dialog }
import ../rules/ledger { Ledger, Purchase, farm_price }
import ./money { pounds }

pub view Purse(amount: Int) {
  <div
    class="purse"
    class.danger={amount < 0}
    tabindex="0"
    data-tip="Save {pounds(farm_price)} for a farm of your own"
  >
    <small>"Purse"</small>
    <b>{pounds(amount)}</b>
  </div>
}

pub data Line { number: Int, what: Text, stars: Int?, amount: Int }

pub Line is fields.Fields

fn lines_of(book: Ledger) -> List<Line> {
  var lines = List<Line>(), hill = 0
  for number, entry in book.entries {
    (what, stars): (Text, Int?) = match entry {
      :bill(payment) => {
        hill += 1
        ("Hill {hill}", some(payment.stars))
      }
      :purchase(purchase) => (describe(purchase), none)
    }

    lines.push(Line { number, what, stars, amount: entry.amount() })
  }

  lines
}

fn describe(purchase: Purchase) -> Text {
  var parts = List<Text>()
  if purchase.goats > 0 {
    parts.push(purchase.goats.with_noun("fresh goat", "fresh goats"))
  }

  if purchase.pots > 0 { parts.push(purchase.pots.with_noun("pot", "pots")) }
  parts.join(", ")
}

expect describe(Purchase { goats: 1, pots: 2 }) == "1 fresh goat, 2 pots"
expect describe(Purchase { goats: 0, pots: 1 }) == "1 pot"

pub view LedgerBook(book: Ledger, on.close) {
  live table = data_table.table(
    lines_of(book),
    line => "{line.number}",
    [
      column("what", "Entry", sortable: false),
      column("stars", "Stars", sortable: false, width: 64, numeric: true),
      column("amount", "Amount", sortable: false, width: 80, numeric: true),
    ],
    is_paged: false,
  )

  <Dialog aria-label="Ledger" class="ledger" on.close={on.close()}>
    <div class="row">
      <h2>"Ledger"</h2><button class="end" on.click={on.close()}>"Close"</button>
    </div>
    <p class="standing">
      "You have {pounds(book.purse())}. "
      if book.farm_entry() is none {
        "A farm of your own takes {pounds(farm_price)}."
      } else {
        "The farm is yours."
      }
    </p>
    <data_table.Table
      table={@table}
      label="Bills and purchases"
      empty="Nothing yet. Each hill's pay will be written here, and all that you buy."
      cards={false}
      style.max-height="55vh"
    >
      view cell(line, field) {
        match field {
          "stars" => if line.stars is some(stars) {
            <span class="star-count" role="img" aria-label="{stars} of 3 stars">
              "{"★".repeat(stars)}{"☆".repeat(3 - stars)}"
            </span>
          }
          "amount" => <span class.danger={line.amount < 0}>{pounds(line.amount)}</span>
          else => "{line.what}"
        }
      }
    </data_table.Table>
  </Dialog>
}
