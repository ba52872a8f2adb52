# Goats for Hire

A landowner wants the brambles gone from her hillside, and the young apple trees spared. You have a
bucket and four rented herds, and each goat eats only what it has learned to like: from its mother,
from its companions and from its own digestion. Mix the herds, and a taste for brambles or thistles
spreads. So does a taste for apple leaves.

    stet run     # serves it at http://127.0.0.1:8080, for a browser that has WebGPU
    stet prove   # proves the claims
    stet test    # runs the tests, which takes a few minutes, since many draw in Chromium

## What you can do
- **Lead a herd.** Choose it by its card or by one of its goats, and press or drag on the hill. It
  grazes where you leave it, and drifts toward what it likes. You pay while it's above the lane.
  Choosing a different herd puts the bucket down: the one that you were leading goes on to where it
  was, and the new one waits for a fresh press. A press on any part of another herd's goat, or
  within a quarter of a plot of her, chooses her herd and moves nobody. Where goats overlap, the one
  in front counts. A finger goes by what's under it as it lands, as a mouse does, with the bucket or
  the brush.
- **Teach it,** by leaving it beside goats that eat something new. Or hold the bucket until it's
  very hungry, and let it loose on whatever you want it to try.
- **Cure it.** A pot of bitter wash paints one tree. Its leaves then give a stomachache, as
  ragwort does, and a goat blames that on everything that it has just eaten. A washed tree is safe:
  while it has 6 mouthfuls or fewer, no goat bites it or goes to it, and no herd drifts toward it.
- **See what it believes,** in thought bubbles, on its card and in the herd book. The eye button
  turns gray every plant that the chosen herd doesn't like.
- **Name a goat,** by the pencil beside her name in the herd book, during a job or after it. It's
  free, and changes nothing else. A name has 1 to 12 characters, once the spaces at its ends are
  dropped. It can't be another goat's, or that of a retired mother who is still in the book. To
  judge whether it's empty or taken, U+200B to U+200D, U+2060 and U+FEFF are left out, since they
  have no width, and then any spaces at the ends. An accepted name is shown as it was typed.
- **Finish the job.** It ends when the last bramble is eaten, or the fourth tree dies. A cleared job
  earns a star for the brambles, one if 75% of the thistles are gone, and one if no tree was lost.
  Any other earns none.
- **Give it up,** from the menu. It's billed as the books stand, less a £50 forfeit.
- **Save up for a farm.** Each bill goes into your purse, even into debt, and the ledger lists every
  hill and purchase. The first bill that takes the purse to £2,000 earns the farm. Nothing is
  deducted, and play goes on.
- **Go to market,** by "Next hill". Each herd has to leave at its old strength of 4, 8, 5 or 6. Its
  youngest are ticked, any other of its goats is free, and a fresh one is £20. The rest retire.
  A herd's pen lists all of its goats, and every fresh one that you've added.
  Nothing is paid until "Set off", which needs a purse that covers the cost, unless that's £0.
- **Make the wash last.** You start with three pots, and unused ones come along. Each later hill
  adds one free, and more are £40 each, but you never arrive with more than six.

You can also zoom, pause and fast forward, and `?` lists the keys. A narrow window opens on part of
the hill, and "Show all" or a pinch brings in the rest. With a keyboard, Tab to the hill, aim with
the arrows, and press with Space or Enter. The world waits while any dialog is open,
including the bill, and no time passes at the market.

## Saving
The browser keeps the game when a job ends, when you enter the market, and when you set off.
- A reload during a job restarts that hill, with the goats and pots that you arrived with. After the
  job it opens the market, with the bill paid, and forgets what you had chosen there.
- Renaming isn't a save. A new name is kept with the next one, so a reload before that undoes it.
- If the saved game can't be read or breaks a rule, the page says so and begins a new one. If a save
  fails, it says so and plays on.
- When another tab saves or starts over, this one stops, and offers only to load that game.
- "Start over" erases it all. It's in the hill's menu and at the market, as the ledger is.

## Limits
- **A double click gives no order.** After a click or tap that's on a button, closes a dialog or
  washes a tree, the hill ignores a press that begins within half a second and 20 pixels of it, even
  one that you meant, and even if it's then dragged. The half second runs from when the click is
  lifted, and is real time, at any pace. Other presses, and keys, work at once.
- **Hunger doesn't bring back a food that a goat has gone off.** Only company does, so if every goat
  went off brambles at once, no hill could be cleared without fresh goats. In debt, that can mean
  starting over.
- **The advice may suggest teachers that also like apple leaves.** It looks only for a herd on the
  hill that likes brambles, so check its card before you bring another beside it.
- **Removing the save from the browser stops an open game,** as another tab's save does. Its one
  button then begins a new game.
- **Other lookalike names are allowed,** such as "Mabel" with a Cyrillic "а", or a name made of some
  other blank character. A saved game keeps its names, even those that would now be refused.
- **A sideways window needs 640×360 pixels.** In a smaller one, the controls may cover each other
  or the hill. In any window, news may lie over the hill for a few seconds.
- **A browser has no lock on its storage.** If two tabs save within a few milliseconds, the later
  one wins and the other stops. A browser that's killed can lose its last minute's saves.

## The rules, and how they're checked
The rules in the next three lists are **proved,** except for the parts that say otherwise. They all
share one gap: the page around them is only tested. That covers passing a press or a key to the
right goat, herd or tree, keeping time running, ending the job, saving and loading at the right
moments, all that two tabs do, and all that's drawn or written.

### Eating and learning
- **Every mouthful is subtracted from one plant and credited to one goat.** The plant is on the
  goat's plot or one of the eight around it. Nothing but a bite shrinks a plant or changes a goat's
  count of mouthfuls. For each kind of plant, what's standing and what's been eaten add up to all
  that there has ever been.
- **A goat samples an unfamiliar plant only when it's very hungry, or after seeing it eaten.** It
  eats a familiar one only if it likes it. Such a bite always succeeds if the plant is in reach,
  unless it's one of a washed tree's last 6 mouthfuls. A refused bite changes nothing.
- **A bite is seen by just the goats within three plots,** and teaches them only about that plant.
  Nothing else counts as seeing a plant eaten.
- **A goat comes to like a food only by eating it or seeing it eaten,** unless it was born or raised
  liking it. Each night's sleep wears a dislike down, but never turns it into a liking.
- **Hunger** rises by 2 a second, up to 100, and falls by 3 a mouthful. Nothing else changes it. A
  goat is very hungry from 80.
- **A stomachache lowers a goat's liking only for foods in its recent meals,** and lowers it for
  each of those. Nothing else ever lowers a liking. A meal stays recent for twelve seconds of
  digestion, or until a stomachache.
- **A mouthful that sits well** for those twelve seconds raises the goat's liking for that food, by
  2 for clover and bracken, 4 for brambles and thistles, and 6 for apple leaves, up to 100.
- **Ragwort and washed trees are bitter, and nothing else is.** A stomachache comes in the fifth
  second after a bitter mouthful that's still recent, and at no other time.
- **A washed tree never dies.** It stays washed, and loses none of its last 6 mouthfuls. Washing
  adds no leaves. That goats and herds then turn away from it is only tested.
- **A stripped tree stays dead,** and no living plant is ever replaced.

These go by the plot that each goat is on, which is brought up to date whenever time moves on. That
it's really the plot under the goat as it bites is only tested.

### On a hill
- **Goats and plants change only as time passes.** No order of yours directly changes a goat's
  tastes, stomach or count, or a plant's size. Every goat digests once a second, and every dislike
  fades each morning.
- **A kid is born with exactly her mother's likes and dislikes,** and joins her herd. Kids, and the
  goats of a new game, start with a hunger of 40 and have seen nothing eaten.
- **No two goats have the same name,** and only renaming changes one.
- **Renaming changes a goat's name, in her own entry and her kids', and nothing else.** It doesn't
  save the game, and every kid keeps the same mother. A new name is accepted just when it's of the
  right length and doesn't read as empty, or as another goat's or mother's. A refused name, or her
  present one, changes nothing. That goats then look and behave as before, that Cancel changes
  nothing, what counts as a space or a character, and which characters a reading leaves out, are
  only tested. Goats that come later may get other names, and so slightly different sizes.
- **The job's books** are made up once a second, from the brambles, thistles and living trees that
  are standing. They never change after the job is over, and giving up closes them as they stand.
- **Hire** goes up each second for each herd that's camped above the lane. That nothing else adds to
  it is only tested.
- **The bill** pays £6 for each 1% of the brambles that's gone, and £2 for each 1% of the thistles.
  It charges £80 for a lost tree, £1 for 8 seconds of a herd's hire, and £50 for giving up. A job
  counts as cleared, and earns the whole £600, only if the books show no brambles. Each star is
  earned as "Finish the job" says above, and worse work never earns more. Adding up the bill's lines
  is only tested.
- **No pot of wash is lost.** Those in hand and those on trees add up to the pots that you brought,
  which is three in a new game. That the brush does wash a tree is only tested.
- **Choosing a herd by key or card gives it no order.** If you're holding the bucket, choosing a
  different herd ends that press, and choosing the same one leaves it be. That the bucket is then
  put down, and that the ended press leads nobody, are only tested.
- **A press can't pick up the bucket before it has done what it landed to do.** If that's choosing
  another herd, that herd is then the chosen one, and the bucket is still down. Finding the goat
  under a press, and ignoring the second half of a double click, are only tested.
- **A herd's card** is drawn from true counts of the goats that are keen on a food, curious about it
  and put off it.

### From hill to hill
- **The purse is the bills less the purchases.** A job's bill is added just once, and setting off
  takes £20 for each fresh goat and £40 for each bought pot. No purchase takes the purse below zero,
  and no entry in the ledger ever changes.
- **Setting off** succeeds just when a job has ended, every herd is at strength, and the cost is £0
  or the purse covers it. A refusal changes nothing.
- **The ticked goats, and no others, reach the next hill,** with the same name, mother, growth,
  tastes, stomach and count, and each herd in its order of age. The youngest are ticked at first.
- **A fresh goat** is grown, has no mother, has eaten and seen nothing, and counts as younger than
  the goats that you kept. Her name isn't that of any of your goats or their mothers, or one that
  any of your goats was born with. Her likings, and adding and removing her, are only tested.
- **The pots on arrival** are those that were left, one free unless there were six, and those that
  were paid for. That's never more than six.
- **The farm** is earned the first time that the purse reaches £2,000, and only then.
- **A saved game reads back as it was written.**
- **A job is given up only after a yes,** and "Start over" erases the browser's save only after one.
  That nothing else replaces your game with a new one, as after "Cancel", is only tested. An
  unreadable save is replaced by the next save, without asking.

### Checked or tested, but not proved
A proof says nothing about a call that panics, and none says that the page never does. A few limits
are **checked at run time**, where they aren't proved: that a plant's size is in range, that only a
tree is washed, that a goat's number is a real one, that a name is left for a kid or a fresh goat,
and that goats come to market with no herd under strength and no more than 36 in all.

A saved game is **checked as it's read,** against the rules on every type in it. Those cover the
number of pots and goats, each herd's strength, likings, hunger, stomachs and counts, the range of a
bill's pay and stars, that no two goats share a name, and that each purchase came after a bill and
could be afforded. A game that was edited by hand and keeps to those is believed.

The rest is **only tested**. That includes where goats walk and what they choose, how far a liking
falls in a stomachache (25 for each recent mouthful) or moves in company or sleep, and the layout of
a hill and how it grows.

- life/onlooker.tests keeps its own notes from where goats stand and what they eat, and checks the
  brief's three rules, the washed trees and the thought bubbles after every step, under scripted and
  random orders.
- life/playing.tests plays whole jobs. A careful player clears the first eight hills in a row, with
  the herds from the hill before, and pays for enough wash to bring three pots to each. After a job
  that spreads a taste for apple leaves, she cures her herds and clears the next four. Those are two
  routes, and no test says that herds can always be cured.
- life/career.tests makes random choices at four markets in a row, and keeps its own count of the
  purse, the pots and the goats. page/saving.tests cuts saved games short and breaks their rules.
- earning.tests, shopping.tests and reloading.tests give up, shop, reload, fill the storage, open a
  second tab and start over, on the page. They count each herd's rows against the cost, at its
  largest.
- life/naming.tests renames goats at random, and compares the world with one where none was renamed.
  renaming.tests does it on the page, with a mouse and by keyboard, and follows the names to the
  news, the market and later hills. page/saving.tests has a game from before there was renaming.
- pressing.tests leads, holds and washes with a mouse, a finger and the keyboard, and chooses herds
  at each stage of a press. choosing.tests presses the ends of goats, and drags from each kind of
  place. art/scene.tests compares the goat that a press finds with the one that's drawn on top, in
  random crowds and postures. doubling.tests clicks twice on buttons, dialogs and trees.
- fitting.tests checks that the controls are clear of the hill in eighteen common windows, with a
  touch screen and without, and that the market fits them. It checks that a phone can show all of
  the hill, at 300 pixels or more if it's held sideways, that the herd book shows every column or
  says that there are more, and that the widest name covers no liking.
- app.tests opens the page with a software GPU, presses it, reads its text, and looks in the picture
  for the plants, goats, goatherd, bubbles and signs. Many of those compare the page with a twin
  that runs the same code, so they check the page and not the rules.

Nothing checks the insects or the smoke, and it hasn't been run on a real GPU.

## Where the brief was silent
- A companion is any goat in sight, whichever herd it's from. A goat may try a plant after one
  sighting, but each has its own caution, and waits for more unless it's very hungry.
- A meal is recent for about twelve seconds, or until a stomachache.
- A dislike fades a little each night, as far as a liking of 0. Only the company of goats that eat
  the stuff brings the liking back. Hunger doesn't overcome a dislike, and no goat ever starves.
- A kid is born every 45 seconds, until there are 36 goats, if there's a grown, well-fed goat that
  has no kid at heel. It's never given a name that the herd book still has as someone's mother.
- No two goats have the same name, and a mother's name means just one goat, so a renaming that would
  break either rule is refused. Capitals count, so "daisy" isn't "Daisy". A character is what a
  reader would call one, such as an accented letter or an emoji, however it was typed.
- A renamed goat keeps the size that her first name gave her. While she's with you, no kid or fresh
  goat is given that name, though you may give it to any goat. A newcomer whose name you've already
  used, even with characters of no width in it, takes the next on the list. Those characters still
  count toward a name's length.
- A stomachache's bubble stays up for its full time, even if the goat grows curious meanwhile.
- A job that was lost or given up counts as a hill, in the ledger and toward the farm's tally.
- A market's fresh goats are taken as they come, and a reload offers the same ones. Adding one
  unticks nobody. Of those bought together, the last counts as the youngest.
- All that's bought at one market is one line in the ledger, and buying nothing leaves none.
- Opening or loading a game isn't a save, so it stops no other tab. An unreadable game stays in the
  browser, and brings its notice again, until the next save.

## The code
It's all in site/src, and each folder uses only those above it.

| Folder | What's in it | Start with |
|-|-|-|
| rules/ | Tastes, digestion, mouthfuls, the bill and the ledger, with their claims | pasture.stet |
| life/ | Walking, choosing, growing, being born and named, and going to market | world.stet, career.stet |
| art/ | The picture. It has no images: everything is painted from three kinds of brush mark | scene.stet |
| page/ | The page's state, its input, saving, and the cards, market and dialogs | game.stet |

The page uses Stet's look, icons, dialog, toasts, tooltips, menus, shortcuts, data_table and
gestures, and zoomable's buttons. It leaves `Zoomable` itself, which enlarges markup and pans on a
drag. Here a drag carries the bucket, and a zoom has to draw the hill again to stay sharp. It also
leaves `storage.slot`, which takes up another tab's save and writes over it, where this page has to
stop. And it leaves data_table's `grid`, which edits in place as a spreadsheet does. That would turn
the whole herd book into cells for a cursor, and keeps an edit on Tab, where a name is kept only by
Enter or "Save".
