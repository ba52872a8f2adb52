# Goats for Hire

A landowner wants the brambles gone from her hillside, and the young apple trees spared. You have a
bucket and four rented herds, and each goat eats only what it has learned to like: from its mother,
from its companions and from its own digestion. Mix the herds, and a taste for brambles or thistles
spreads. So does a taste for apple leaves.

    stet run     # serves it at http://127.0.0.1:8080, for a browser that has WebGPU
    stet prove   # proves the claims
    stet test    # runs the tests, which takes a few minutes, since many draw in Chromium

## What you can do
- **Lead a herd.** Choose it by its card or by one of its goats, and press or drag on the hill. It
  grazes where you leave it, and drifts toward what it likes. You pay while it's above the lane.
- **Teach it,** by leaving it beside goats that eat something new. Or hold the bucket until it's
  very hungry, and let it loose on whatever you want it to try.
- **Cure it.** You have bitter wash for three trees. Their leaves then give a stomachache, as
  ragwort does, and a goat blames that on everything that it has just eaten.
- **See what it believes,** in thought bubbles, on its card and in the herd book. The eye button
  turns gray every plant that the chosen herd doesn't like.
- **Finish the job.** It ends when the last bramble is eaten, or the fourth tree dies. Each herd then
  takes its youngest goats, and their tastes, to the next hill.

You can also zoom, pause and fast forward, and `?` lists the keys. Nothing is saved across a reload.

## The rules, and how they're checked
Plants and goats' tastes are whole numbers in a `Pasture`, which the rest of the program can change
only through its methods. These rules are **proved** of it:

- **Every mouthful is subtracted from one plant and credited to one goat.** A bite changes no other
  plant and no other goat's count. For each kind of plant, what's standing and what's been eaten
  always add up to all that has been supplied.
- **A goat samples an unfamiliar plant only when it's very hungry, or after seeing it eaten.** A
  familiar one it eats only if it likes it. A bite within reach that meets those terms always
  succeeds. It teaches just the goats within three plots, and only about that plant.
- **A stomachache lowers a goat's liking only for foods in its recent meals,** and lowers it for each
  of those that isn't already at the bottom. It comes only from a bitter mouthful. Eating, watching,
  sleeping and a meal that sits well never lower a liking.
- **A new kid has exactly its mother's likes and dislikes.**
- **Growing, seeding and washing never bring a stripped tree back,** or replace a living plant.

It's also proved of the bill that a job counts as cleared, and earns the whole bramble fee, only if
the survey finds no brambles, and that there's no fine unless it finds a tree missing.

The rest is **only tested**. That includes where goats walk and what they choose, that the pasture
is told where each one stands and which is a kid's mother, taking the survey, the sums on the bill,
and all that's drawn or written on the page. Some tests play whole jobs, and show that the first
eight hills can be cleared. Those in site/src/app.tests open the page with a software GPU, press it,
read its text, and look in the picture for the plants, goats, goatherd, bubbles and signs. Nothing
checks the insects or the smoke, and it hasn't been run on a real GPU.

## Where the brief was silent
- A companion is any goat in sight, whichever herd it's from. A goat may try a plant after one
  sighting, but each has its own caution, and waits for more unless it's very hungry.
- A meal is recent for about twelve seconds, or until a stomachache.
- A dislike fades a little each day, and in the company of goats that eat the stuff. Hunger doesn't
  overcome one, and no goat ever starves.
- A kid is born every 45 seconds or so, until there are 36 goats.

## The code
It's all in site/src, and each folder uses only those above it.

| Folder | What's in it | Start with |
|-|-|-|
| rules/ | Tastes, digestion, mouthfuls and the bill, with their claims | pasture.stet |
| life/ | Walking, choosing, growing, and being born | world.stet |
| art/ | The picture. It has no images: everything is painted from three kinds of brush mark | scene.stet |
| page/ | The page's state, its input, and the cards and dialogs | game.stet |

The page uses Stet's look, icons, dialog, toasts, tooltips, shortcuts, data_table and gestures, and
zoomable's buttons. It leaves `Zoomable` itself, which enlarges markup and pans on a drag. Here a
drag carries the bucket, and a zoom has to draw the hill again to stay sharp.
