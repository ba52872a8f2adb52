# Goats for Hire

This is a game about teaching goats what to eat. A landowner wants the brambles gone from her
hillside, and the young apple trees spared. You have a bucket and four rented herds, and each goat
eats only what it has learned to like: from its mother, from its companions and from its own
digestion. Mix the herds, and a taste for brambles or thistles spreads. So does a taste for apple
leaves. Clear hill after hill, and you can save up for a farm.

## Play a first job

You need Stet, and a browser that has WebGPU. Run this in the project's folder:

    stet run

1. Open http://127.0.0.1:8080, and press `p` to pause while you look round. The four brown
   Toggenburgs are in the brambles just above the lane. The other herds wait on the verge, below it.
2. The white Saanens are chosen, and the advice says "Dairy goats, raised on nothing but clover.
   Press the hill beside the Toggenburgs, and they'll learn by watching."
3. Click the brambles just above the Toggenburgs. If you hit a goat you'll choose her herd instead,
   so press `2` for the Saanens and try again.
4. Press `p` to go on. The goatherd fetches the Saanens, and their card says "8 on hire". They grow
   curious, and then try a mouthful. In about half a minute, the news says
   "The Saanens have taken to brambles."

To finish the job, teach the Bagots in the same way, and lead each herd on to more brambles when it
runs out. Leave the Guernseys on the verge for now, since they like apple leaves.

The buttons at the top zoom, pause and fast forward, and `?` lists the keys. With a keyboard, Tab to
the hill, aim with the arrows, and press with Space or Enter.

## What's proved, and what's only tested

    stet prove   # proves the claims
    stet test    # runs the tests, which takes a good while, since many draw in Chromium

Each rule below is listed under one of two labels. A rule that's **proved** holds for every input. A
rule that's **only tested** has no proof, and rests on the cases that the tests try. In short, how
goats learn, the money, and what goes from hill to hill are mostly proved. Where goats walk, and
what you see and press, are mostly only tested.

The proofs all share two gaps.
- The page around them is only tested. That covers passing a press or a key to the right goat, herd
  or tree, keeping time running, ending the job, saving and loading at the right moments, all that
  two tabs do, and all that's drawn or written.
- A proof says nothing about a call that panics, and none says that the page never does. A few
  limits aren't proved, and are checked as the game runs: that a plant's size is in range, that only
  a tree is washed, that a goat's number is a real one, that a name is left for a newcomer, and that
  goats come to market with no herd under strength and no more than 36 in all.

Nothing checks the insects or the smoke, and the game hasn't been run on a real GPU.

## The rules

The ground is a grid of plots, 52 from wall to wall.

### Eating and learning

Teach a herd by leaving it beside goats that eat something new. Or hold the bucket until it's very
hungry, and let it loose on whatever you want it to try.

**Proved**
- Every mouthful is subtracted from one plant and credited to one goat. The plant is on the goat's
  plot or one of the eight around it. Nothing but a bite shrinks a plant or changes a goat's count
  of mouthfuls. For each kind of plant, what's standing and what's been eaten add up to all that
  there has ever been.
- A goat samples an unfamiliar plant only when it's very hungry, or after seeing it eaten. It eats a
  familiar one only if it likes it, however hungry it is. Such a bite always succeeds if the plant
  is in reach and isn't a washed tree's last 6 mouthfuls. A refused bite changes nothing.
- A bite is seen by just the goats within three plots, whichever herd they're from, and teaches them
  only about that plant. Nothing else counts as seeing a plant eaten.
- A goat that wasn't born or raised liking a food comes to like it only by eating it or seeing it
  eaten. Each night's sleep wears every dislike down, but never turns one into a liking.
- Hunger rises by 2 a second, up to 100, and falls by 3 a mouthful. Nothing else changes it. A goat
  is very hungry from 80.
- Every goat digests once a second. A meal stays recent for twelve seconds of digestion, or until a
  stomachache.
- A mouthful that sits well for those twelve seconds raises the goat's liking for that food, by 2
  for clover and bracken, 4 for brambles and thistles, and 6 for apple leaves, up to 100.
- Ragwort and washed trees are bitter, and nothing else is. A stomachache comes in the fifth second
  after a bitter mouthful that's still recent, and at no other time.
- A stomachache lowers a goat's liking for each food in its recent meals, and for no other. Nothing
  else ever lowers a liking.
- A stripped tree stays dead, and no living plant is ever replaced.
- Goats and plants change only as time passes. No order of yours directly changes a goat's tastes,
  stomach or count, or a plant's size.
- A kid is born with exactly her mother's likes and dislikes, and joins her herd. Kids, and the
  goats of a new game, start with a hunger of 40 and have seen nothing eaten.

**Only tested**
- The plot that the rules above use for a goat, which is brought up to date whenever time moves on,
  is really the one under her as she bites.
- A goat may try a plant after one sighting, but each has its own caution, and waits for more unless
  it's very hungry. No goat ever starves.
- A stomachache takes 25 off a liking for each recent mouthful. Sleep brings a dislike back as far
  as 0, and from there only the company of goats that eat the stuff raises it.
- A kid is born every 45 seconds, until there are 36 goats, if there's a grown, well-fed goat that
  has no kid at heel.
- Nothing more is proved about how far a liking moves in company or sleep, where goats walk and what
  they choose, and how a hill is laid out and grows.

### Leading a herd

Choose a herd by its card, its key or one of its goats, and press or drag on the hill. It grazes
where you leave it, and drifts toward what it likes.

**Proved**
- Choosing a herd by key or card gives it no order. If you're holding the bucket, choosing a
  different herd ends that press, and choosing the same one leaves it be.
- A press can't pick up the bucket before it has done what it landed to do. If that's choosing
  another herd, that herd is then the chosen one, and the bucket is still down.

**Only tested**
- When choosing a herd ends a press, the bucket is put down. The herd that you were leading goes on
  to where the bucket was, and the new one waits for a fresh press.
- A press on any part of another herd's goat, or within a quarter of a plot of her, chooses her
  herd, and moves nobody unless it's dragged. Where goats overlap, the one in front counts.
- A finger goes by what's under it as it lands, as a mouse does, with the bucket or the brush.
- A double click gives no order. After a click or tap that's on a button, closes a dialog or washes
  a tree, the hill ignores a press that begins within half a second and 20 pixels of it, even one
  that you meant, and even if it's then dragged. The half second runs from when the click is lifted,
  and is real time, at any pace. Other presses, and keys, work at once.

### The bitter wash

A pot of wash paints one tree. Its leaves then give a stomachache, which can cure a herd of eating
them.

**Proved**
- A washed tree never dies. It stays washed, and loses none of its last 6 mouthfuls. Washing adds no
  leaves.
- No pot is lost. Those in hand and those on trees add up to the pots that you brought, which is
  three in a new game.
- You arrive at each later hill with the pots that were left, one free unless there were six, and
  those that you paid for. That's never more than six.

**Only tested**
- A press with the brush washes the tree that's under it. A miss wastes no wash, and leaves the
  brush in hand.
- While a washed tree has 6 mouthfuls or fewer, no goat goes to it, and no herd drifts toward it.

### The job and its bill

A job ends when the last bramble is eaten, or the fourth tree dies. You can also give it up, from
the menu.

**Proved**
- The job's books are made up once a second, from the brambles, thistles and living trees that are
  standing. They never change after the job is over.
- Hire goes up each second for each herd that's camped above the lane.
- The bill pays £6 for each 1% of the brambles that's gone, and £2 for each 1% of the thistles. It
  charges £80 for a lost tree, £1 for 8 seconds of a herd's hire, and £50 for giving up. A job
  counts as cleared, and earns the whole £600, only if the books show no brambles.
- A cleared job earns a star for the brambles, one if 75% of the thistles are gone, and one if no
  tree was lost. Any other job earns none, and worse work never earns more.
- A job is given up only after a yes, and that closes the books as they stand.

**Only tested**
- Nothing else adds to the hire, and the bill's total is the sum of its lines.
- The world waits while any dialog is open, including the bill, and no time passes at the market.

### The purse and the market

Each bill goes into your purse, even into debt, and the ledger lists every hill and purchase. "Next
hill" takes you to the market, where you choose which goats go on and buy wash.

**Proved**
- The purse is the bills less the purchases. A job's bill is added just once, and setting off takes
  £20 for each fresh goat and £40 for each bought pot. No purchase takes the purse below zero, and
  no entry in the ledger ever changes.
- The farm is earned the first time that the purse reaches £2,000, and only then.
- "Set off" succeeds just when a job has ended, every herd is at its old strength of 4, 8, 5 or 6,
  and the cost is £0 or the purse covers it. A refusal changes nothing.
- Each herd's youngest are ticked at first. The ticked goats, and no others, reach the next hill,
  with the same name, mother, growth, tastes, stomach and count, and each herd in its order of age.
- A fresh goat is grown, has no mother, has eaten and seen nothing, and counts as younger than the
  goats that you kept.

**Only tested**
- You can tick any of your own goats for free, and the rest retire. Nothing is paid until "Set off".
- A herd's pen lists all of its goats, and every fresh one that you've added.
- A fresh goat likes what her breed is raised on. Fresh goats are taken as they come, and a reload
  offers the same ones. Adding one unticks nobody, and you can remove her again. Of those bought
  together, the last counts as the youngest.
- All that's bought at one market is one line in the ledger, and buying nothing leaves none.
- A job that was lost or given up counts as a hill, in the ledger and toward the farm's tally.
- Nothing is deducted for the farm, and play goes on.

### Names

Rename a goat by the pencil beside her name in the herd book, during a job or after it. It's free.

**Proved**
- No two goats have the same name, and only renaming changes one.
- A new name loses the spaces at its ends, and is otherwise kept as it was typed. It's accepted just
  when it has at most 12 characters, and doesn't read as empty, as another goat's name, or as that
  of a retired mother who is still in the book. A refused name, or her present one, changes nothing.
- Renaming changes a goat's name, in her own entry and her kids', and nothing else. Every kid keeps
  the same mother, and the game isn't saved.
- A fresh goat's name isn't that of any of your goats or their mothers, or one that any of your
  goats was born with.

**Only tested**
- A name is read without U+200B to U+200D, U+2060 and U+FEFF, which have no width, and then without
  any spaces at its ends. Those characters still count toward its length.
- A character is what a reader would call one, such as an accented letter or an emoji, however it
  was typed, and a space is any of Unicode's. Capitals count, so "daisy" isn't "Daisy".
- Other lookalikes are allowed, such as "Mabel" with a Cyrillic "а", or a name made of some other
  blank character. A saved game keeps its names, even those that would now be refused.
- A renamed goat looks and behaves as before, and keeps the size that her birth name gave her. You
  may give that name to any goat. "Cancel" changes nothing.
- A kid or a fresh goat gets the first name on the game's list that doesn't read as the name, birth
  name or mother's name of any of your goats. So after a renaming, goats that come later may get
  other names, and so slightly different sizes.
- A new name is kept with the next save, so a reload before that undoes it.

### What you see

What a herd believes shows in thought bubbles, on its card and in the herd book.

**Proved**
- A herd's card is drawn from true counts of the goats that are keen on a food, curious about it and
  put off it.

**Only tested**
- The eye button turns gray every plant that the chosen herd doesn't like.
- A stomachache's bubble stays up for its full time, even if the goat grows curious meanwhile.
- A narrow window opens on part of the hill, and "Show all" or a pinch brings in the rest.

### Saving

The browser keeps the game when a job ends, when you enter the market, and when you set off. "Start
over" erases it all. It's in the hill's menu and at the market, as the ledger is.

**Proved**
- A saved game reads back as it was written.
- "Start over" erases the browser's save only after a yes.

**Only tested**
- A reload during a job restarts that hill, with the goats and pots that you arrived with. After the
  job it opens the market, with the bill paid, and forgets what you had chosen there.
- A saved game is checked as it's read, against the rules on every type in it. Those cover the
  number of pots and goats, each herd's strength, likings, hunger, stomachs and counts, the range of
  a bill's pay and stars, that no two goats share a name, and that each purchase came after a bill
  and could be afforded. A game that was edited by hand and keeps to those is believed.
- If the saved game can't be read or breaks a rule, the page says so and begins a new one. The
  unreadable game stays in the browser, and brings its notice again, until the next save replaces it
  without asking. Nothing else replaces your game unasked, and canceling "Start over" keeps it.
- If a save fails, the page says so and plays on.
- When another tab saves or starts over, this one stops, and offers only to load that game. Opening
  or loading a game isn't a save, so it stops no other tab.

## Limits
- **A dislike can be a dead end.** If every goat went off brambles at once, none could teach the
  others, and no hill could be cleared without fresh goats. In debt, that can mean starting over.
- **The advice may suggest teachers that also like apple leaves.** It looks only for a herd on the
  hill that likes brambles, so check its card before you bring another beside it.
- **A sideways window needs 640×360 pixels.** In a smaller one, the controls may cover each other
  or the hill. In any window, news may lie over the hill for a few seconds.
- **Removing the save from the browser stops an open game,** as another tab's save does. Its one
  button then begins a new game.
- **A browser has no lock on its storage.** If two tabs save within a few milliseconds, the later
  one wins and the other stops. A browser that's killed can lose its last minute's saves.

## The code
It's in site/src, where the code in each folder uses only the folders above it in this table.
app.stet puts the page together, and site/style.css lists the layouts and the windows that get them.

| Folder | What's in it | Start with |
|-|-|-|
| rules/ | Tastes, digestion, mouthfuls, the bill and the ledger, with their claims | pasture.stet |
| life/ | Walking, choosing, growing, being born and named, and going to market | world.stet and its parts in world/, career.stet |
| art/ | The picture, and what a press hits in it. It has no images, only three kinds of brush mark | scene.stet, picking.stet |
| page/ | The page's state, its input, saving, and the cards, market and dialogs | game.stet, frame.stet, press.stet, journey.stet |

A goat is saved through a stand-in, in life/flock.stet, which Stet can't compare with its record in
saved/. So after any change to `Goat`, `Breed`, `Food` or `Identity`, `stet check` may ask you to
vouch that old saves still read. page/saving.tests has one to try.

The page uses Stet's look, icons, dialog, toasts, tooltips, menus, shortcuts, data_table and
gestures, and zoomable's buttons. It leaves `Zoomable` itself, which enlarges markup and pans on a
drag. Here a drag carries the bucket, and a zoom has to draw the hill again to stay sharp. It also
leaves `storage.slot`, which takes up another tab's save and writes over it, where this page has to
stop. And it leaves data_table's `grid`, which edits in place as a spreadsheet does. That would turn
the whole herd book into cells for a cursor, and keeps an edit on Tab, where a name is kept only by
Enter or "Save".

### The tests
A module's own tests are beside it. These reach further than one module:
- life/onlooker.tests keeps its own notes from where goats stand and what they eat, and checks
  SPEC.md's three rules, the washed trees and the thought bubbles after every step, under scripted
  and random orders.
- life/playing.tests plays whole jobs. A careful player clears the first eight hills in a row, with
  the herds from the hill before, and pays for enough wash to bring three pots to each. After a job
  that spreads a taste for apple leaves, she cures her herds and clears the next four. Those are two
  routes, and no test says that herds can always be cured.
- life/career.tests makes random choices at four markets in a row, and keeps its own count of the
  purse, the pots and the goats.
- life/naming.tests renames goats at random, and compares the world with one where none was renamed.
- art/picking.tests compares the goat that a press finds with the one that's drawn on top, in random
  crowds and postures.
- page/saving.tests cuts saved games short, breaks their rules, and reads one from before there was
  renaming.

The tests at the top of site/src open the page, most with a software GPU. What they share is in
helpers/, and none imports another. Many compare the page with a twin that runs the same code, so
they check the page and not the rules.

| File | What it does |
|-|-|
| app.tests | It checks that the world waits behind dialogs, and uses the page at random. |
| drawing.tests | It looks in the picture for the plants, goats, goatherd, bubbles and signs. |
| cards.tests, book.tests | They read the cards, figures, advice and herd book, and follow the first job's steps above. |
| keys.tests | It uses the shortcuts, and reaches the tips by Tab. |
| pressing.tests | It leads, holds and washes with a mouse, a finger and the keyboard, and chooses herds at each stage of a press. |
| choosing.tests | It presses the ends of goats, and drags from each kind of place. |
| doubling.tests | It clicks twice on buttons, dialogs and trees. |
| jobs.tests, earning.tests | They win, lose and give up jobs, and follow the money. |
| shopping.tests | It shops, and counts each herd's rows against the cost, at its largest. |
| reloading.tests | It reloads, fills the storage, opens a second tab and starts over. |
| renaming.tests | It renames by mouse and keyboard, and follows the names to the news, the market and later hills. |
| fitting.tests | It checks that the controls clear the hill in eighteen common windows, with a touch screen and without, and that the market fits them. It checks that a phone can show all of the hill, at 300 pixels or more if it's held sideways, that the herd book shows every column or says that there are more, and that the widest name covers no liking. |
