# Reviews

## 2027-01-09, of a398cba

Two bugs, both seen on the page, with the tests' GPU at 10 frames a second. Neither loses a saved
game or makes the purse add up wrongly.

### Bugs, worst first

**1. A double click on "Set off" also leads a herd up the new hill, which can cost trees.**
- Input: in a new game at 1280×800, press 4 to choose the Guernseys, give up, click "Next hill",
  and double-click "Set off". Then give no order for a minute of the game's time.
- Right answer: the same as for one click, which leaves the Guernseys waiting, with 10 of 10 trees
  and £17 earned. The player aimed only at a button, before the hill was on the screen, and
  README.md has a herd led by pressing the hill.
- What it did: the Guernseys were led to where the button had been, and went on hire. One tree was
  dead within 20 seconds, and two within the minute, with −£126 earned and the trees' star lost.
- A double click on the herd book's "Close", or on "Cancel" when asked about giving up, also put the
  chosen herd on hire.

**2. The market lists only 25 goats of a herd, and charges for fresh ones that it doesn't show.**
- Input: come to market with 18 or more Saanens, and click "One more fresh Saanen" eight times.
  That many are rare, but play gets there. After `open_game(width: 1280, height: 800)`, press each
  of 1, 3 and 4 and click the canvas at (960, 240). Fast forward to day 7, with "Stay and watch" at
  the bill, and click "Next hill".
- Right answer: 26 rows, 8 of them fresh. The market's ticket (30e760a) says that it "shows every
  goat's likings".
- What it did: the count said 8 and the cost £160, but there were 25 rows, 7 of them fresh, with no
  sign of more and no way to reach them. With a saved market of 21 Saanens, four were missing.

### For the owner to decide
I tried each of these. The first three are known from README.md.
- **Renaming can change later kids' sizes,** though the ticket says that it changes nothing else.
  Rename Mabel "Button" in a new game, and all 13 kids get other names. The third is then drawn 11%
  smaller. Their tastes and counts are the same.
- **Herds that have all gone off brambles never come back to them.** With each goat's liking set to
  −10, two herds that were led to brambles for 20 minutes cleared 0%.
- **An unreadable save is replaced when the next job ends,** with no question and no copy kept. One
  that lacked only its last character was lost that way. The notice doesn't warn of it.
- **A name can be invisible.** A pasted zero-width space is accepted as a name, and leaves her cell
  blank. "Mabel" with one after it is accepted beside Mabel, and looks the same.
- **Removing the save from the browser in mid-game** stops the tab with "The game has moved to
  another tab". Its one button then begins a new game, and the one in the tab is lost.

### Tried, and nothing found
- Names such as `__proto__`, quotes, a tab, emoji and Hebrew, through the book, the market, a reload
  and the next hill. Editing keys and shortcuts in the field, scrolling a book of 36 in mid-rename,
  and dragging a selection out of the dialog.
- Four careers of 15 hills in the rules, with random orders, names and ticks. Nothing panicked, and
  no kid's mother came to mean a younger goat or one of another herd.
- Whether a double click could land on "Erase it all" or "Give up", or skip the market, at five
  window sizes. Holding Enter on "Start over", and shortcuts while the bill is open.
- A save with half-grown kids, read back on the page. A ledger of 400 hills, losing the GPU, dark
  mode, three other languages, and 250 random steps on the page.

Not tried: a real GPU or phone, an input method that composes text, and two tabs that save in the
same millisecond.

## 2027-01-09, of 9684261

The program is the same as above, so those findings stand. This review looked at playing on the hill
and at touch screens. It found three more bugs, all seen on the page with the tests' GPU at 10
frames a second. None loses a saved game or makes the purse add up wrongly. Points are in pixels
from the canvas's top left.

### Bugs, worst first

**1. A finger that drags from a goat leads a different herd, which can cost trees.**
- Input: in a new game at 780×390 with a touch screen, pause, and choose the Guernseys by their
  card. Put a finger on the Saanen at (160, 237), slide it straight away to the brambles at
  (230, 200), and lift it. Unpause, and give no order for a minute.
- Right answer: the Saanens are chosen and led there, with 10 of 10 trees and £46 earned. That's what
  a mouse does, and so does a finger that first rests for half a second. The ticket in 7353a79 says
  "Dragging from a goat still leads its herd."
- What it did: the Saanens stayed waiting, and the Guernseys were led there. A tree was dead within
  40 seconds, and the minute ended at −£28. Resting for 0.3 seconds first made no difference.
- At 390×780, with the Saanens chosen, a drag up from the Bagot at (339, 518) hired the Saanens.

**2. Pressing a goat's head doesn't choose her herd, and leads the chosen herd to her.**
- Input: in a new game at 1280×800, press 4, and at once click Mabel's eye at (533, 512). She's the
  leftmost Toggenburg. Give no order for a minute.
- Right answer: the Toggenburgs are chosen, and no herd moves. README.md says that a herd is chosen
  "by its card or by one of its goats", and a click on a goat's flank does that.
- What it did: the Guernseys stayed chosen, were led up the hill, and killed a tree within 40 seconds.
- A click on the eye missed 17 of the 23 goats as the game opened, and 21 of them ten seconds later.
  About a fifth of a grazing goat's picture misses, and two fifths of one that's rearing at a tree.

**3. On a touch screen that's held sideways, the zoom buttons cover the help and the menu after a job.**
- Input: with a touch screen at 780×390 or 740×360, give up, and choose "Stay and watch".
- Right answer: every button is clear of the others, as it is with a mouse. The ticket in 30e760a
  asks for everything to work at 780×390, and fitting.tests asks for this at both sizes.
- What it did: at 780×390 they covered the lowest third of "How to play", and part of "Menu". At
  740×360 they covered the middle of both, and a tap on the middle of "How to play" zoomed in.
  "In any common window every control is on the screen…" fails if its tab has a touch screen.

### For the owner to decide
- **A small phone that's held sideways shows almost none of the hill.** At 667×375 and 640×360 with
  a touch screen, the canvas is under 160 pixels high, the controls cover nine of the ten trees, and
  "Zoom out" is disabled. At 701×390 they cover none. No ticket names these sizes.
- **The advice can recommend the Guernseys as teachers.** Lead the Toggenburgs to the verge and the
  Guernseys up the hill, and choose the Saanens. It says "Press the hill beside the Guernseys, and
  they'll learn by watching", with no word of apple leaves, even just after they've killed a tree.
- **A double click with the brush washes the tree, and then leads the chosen herd to it,** which
  puts that herd on hire. It's like the first review's bug 1, but here both clicks are on the hill.

### Tried, and nothing found
- In the rules: a careful player on hills 1 to 8 at 10, 30, 60 and 144 frames a second, who cleared
  them all for similar pay. Twenty hills left alone for three minutes, where no tree died. On twenty
  hills, every part of every tree's picture is within the brush's reach, and of that tree alone.
- A finger that's down as the herd book opens, a job that ends with the menu open, and Escape four
  times on "The game has moved to another tab". Going Back to a tab after another has saved stops it.
- A herd book of 36 on a touch screen, and sorting it by likings and mouthfuls. The bill, the
  renaming form and the market on a touch screen, by eye.
- With input sent through Chromium's debugging protocol: a name composed in Japanese, with Enter and
  Escape in mid-composition, and shortcuts with Caps Lock, a Russian layout and AZERTY's shifted digits.
- Memory stayed at about 16.6 MB over 15 short hills.

Not tried: a real GPU, phone or input method, another browser, and two mouse buttons at once.
