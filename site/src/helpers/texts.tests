// Reads what the page says.
import test_tabs { BrowserTab, css }
import ../life/breed { Breed }
import ../rules/food { Food }

pub const at_opening: List<Text> = ["4 on hire", "8 waiting", "5 waiting", "6 waiting"]

// What each herd's card says that it's doing.
pub fn cards(tab: BrowserTab) -> List<Text> { tab.texts(css(".herd small")) }

pub fn card(tab: BrowserTab, breed: Breed) -> Text { cards(tab)[Int(breed)] }

pub fn chosen(tab: BrowserTab) -> Text {
  tab.texts(css(".herd[aria-pressed=true] strong")).join("")
}

pub fn opinion(tab: BrowserTab, breed: Breed, food: Food) -> Text? {
  tab.attribute(css(".{breed.name} .opinion.{food.name}"), "aria-label")
}

pub fn wash_button(tab: BrowserTab) -> Text { tab.texts(css(".wash")).join("") }

// The brambles, the thistles, the trees and the pay.
pub fn figures(tab: BrowserTab) -> List<Text> { tab.texts(css(".figure b")) }

pub fn advice(tab: BrowserTab) -> Text { tab.texts(css(".advice")).join("") }

pub fn purse(tab: BrowserTab) -> Text { tab.texts(css(".purse b")).join("") }

// Opens the ledger, reads its lines and closes it.
pub fn ledger_lines(tab: BrowserTab) -> List<Text> {
  tab.press("l")
  cells = tab.texts(css(".ledger tbody tr[aria-rowindex] > *"))
  tab.click("Close")
  cells.chunks(3).map(line => line.join("|"))
}

// The cells of each row of the herd book, which has to be open.
pub fn book_rows(tab: BrowserTab) -> List<List<Text>> {
  tab.texts(css(".book tbody tr > *")).chunks(10).map(cells => copy cells)
}

// Opens the herd book, reads every goat's line and closes it.
pub fn herd_book(tab: BrowserTab) -> List<Text> {
  tab.press("b")
  rows = book_rows(tab)
  tab.click("Close")
  rows.map(cells => cells.join("|"))
}

pub fn notices(tab: BrowserTab) -> List<Text> {
  tab.texts(css(".toast[data-kind=error] > :first-child"))
}

pub fn is_stopped(tab: BrowserTab) -> Bool {
  tab.is_visible("The game has moved to another tab")
    and tab.texts(css("dialog button")) == ["Load that game"]
}

// The cost, what would be left, and the pots on arrival.
pub fn till(tab: BrowserTab) -> List<Text> { tab.texts(css(".till dd")) }
