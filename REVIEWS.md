# Reviews

## 2027-01-09, of a398cba

Two bugs, both seen on the page, with the tests' GPU at 10 frames a second. Neither loses a saved
game or makes the purse add up wrongly.

### Bugs, worst first

**1. A double click on "Set off" also leads a herd up the new hill, which can cost trees.**
- Input: in a new game at 1280×800, press 4 to choose the Guernseys, give up, click "Next hill",
  and double-click "Set off". Then give no order for a minute of the game's time.
- Right answer: the same as for one click, which leaves the Guernseys waiting, with 10 of 10 trees
  and £17 earned. The player aimed only at a button, before the hill was on the screen, and
  README.md has a herd led by pressing the hill.
- What it did: the Guernseys were led to where the button had been, and went on hire. One tree was
  dead within 20 seconds, and two within the minute, with −£126 earned and the trees' star lost.
- A double click on the herd book's "Close", or on "Cancel" when asked about giving up, also put the
  chosen herd on hire.

**2. The market lists only 25 goats of a herd, and charges for fresh ones that it doesn't show.**
- Input: come to market with 18 or more Saanens, and click "One more fresh Saanen" eight times.
  That many are rare, but play gets there. After `open_game(width: 1280, height: 800)`, press each
  of 1, 3 and 4 and click the canvas at (960, 240). Fast forward to day 7, with "Stay and watch" at
  the bill, and click "Next hill".
- Right answer: 26 rows, 8 of them fresh. The market's ticket (30e760a) says that it "shows every
  goat's likings".
- What it did: the count said 8 and the cost £160, but there were 25 rows, 7 of them fresh, with no
  sign of more and no way to reach them. With a saved market of 21 Saanens, four were missing.

### For the owner to decide
I tried each of these. The first three are known from README.md.
- **Renaming can change later kids' sizes,** though the ticket says that it changes nothing else.
  Rename Mabel "Button" in a new game, and all 13 kids get other names. The third is then drawn 11%
  smaller. Their tastes and counts are the same.
- **Herds that have all gone off brambles never come back to them.** With each goat's liking set to
  −10, two herds that were led to brambles for 20 minutes cleared 0%.
- **An unreadable save is replaced when the next job ends,** with no question and no copy kept. One
  that lacked only its last character was lost that way. The notice doesn't warn of it.
- **A name can be invisible.** A pasted zero-width space is accepted as a name, and leaves her cell
  blank. "Mabel" with one after it is accepted beside Mabel, and looks the same.
- **Removing the save from the browser in mid-game** stops the tab with "The game has moved to
  another tab". Its one button then begins a new game, and the one in the tab is lost.

### Tried, and nothing found
- Names such as `__proto__`, quotes, a tab, emoji and Hebrew, through the book, the market, a reload
  and the next hill. Editing keys and shortcuts in the field, scrolling a book of 36 in mid-rename,
  and dragging a selection out of the dialog.
- Four careers of 15 hills in the rules, with random orders, names and ticks. Nothing panicked, and
  no kid's mother came to mean a younger goat or one of another herd.
- Whether a double click could land on "Erase it all" or "Give up", or skip the market, at five
  window sizes. Holding Enter on "Start over", and shortcuts while the bill is open.
- A save with half-grown kids, read back on the page. A ledger of 400 hills, losing the GPU, dark
  mode, three other languages, and 250 random steps on the page.

Not tried: a real GPU or phone, an input method that composes text, and two tabs that save in the
same millisecond.
