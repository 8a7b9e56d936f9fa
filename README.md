# The Sealed Nursery

This is a forest to watch and to meddle with, drawn in the browser by WebGPU. It shows how a mother
hornbill decides when to leave her nest, and how the supply of figs changes her mind.

The hillside has nearly three hundred nests. Each mother has walled herself into a hollow, and her
mate brings figs to the slit. Once her feathers have regrown she has a choice: she can stay in and
keep the martens off, or break out and be a second beak. Left alone, trees fruit in turn, lean
seasons cross the hillside, and each pair nests again.

## Running it

You need Stet, Node 22.15 or later, and a browser that has WebGPU. This example brings a mother out
of her hollow.

1. Run `stet run` in this folder, and open http://127.0.0.1:8080.
2. Look at the card at the bottom left, which says "Sealed in". It follows the family whose hollow
   has a white ring.
3. Press **Strip nearby** on the card, in the first few seconds. The five fig trees nearest to her
   drop their figs, so her mate has to fly farther.
4. Press `f` for Fast forward, and watch her chicks' hunger rise toward the white tick that marks
   her limit.
5. Within half a minute her hollow turns blue. The card says "The mother is out", and "Two beaks
   bring figs, but nobody guards the chicks."

There's more that you can do.

- **Ripen or strip** fig trees by clicking or dragging, and watch the fans of flight paths move.
- **Sow strangler figs** in the crowns of nest trees that are far from any figs.
- **Click a hollow** to follow its family close up. The card shows what the mother is judging by,
  and what the father last heard beside what there is to hear now.
- **Feed that family by hand** with the card's Feed, or with `h`.
- **Scroll or pinch** to zoom, and pause or hurry time. Press `?` for a list of the keys.
- **With no mouse,** move a pointer with Shift and the arrows, and press `t` to touch what it's on.

A hollow is amber with its mother in, blue with her out, and red when a chick is starving. On its
way to red it glows pink or lilac.

## What is proved, and what is only tested

Each subject below has its rules in two lists. Those under "Proved" hold for any forest, with or
without stranglers, and `stet prove` proves them. They say where figs and seeds go, when a mother
leaves, what a father can know, and when a marten can do harm. Those under "Only tested" have no
proof, and `stet test --scripts` tries them on examples, though not in every detail.

The proofs have these limits.

- They don't say that the program never panics. A number that isn't proved to be in range, such as a
  tree's, is checked as it runs, and a bad one panics.
- "Nothing else changes" is about that moment. All the families pick from the same trees, so any
  difference spreads. Five minutes after one press of Feed, most families differ from what they
  would have been.
- They say what a bird may know and where it may act, but not which tree it chooses, or that it ever
  brings a fig. Nor do they say that a pair ever nests, or that a marten ever comes.
- They don't cover the page's clock, its controls, its words or its picture, or drawing the card's
  bars.

The page is tested in Chromium, with a GPU that's drawn in software and an emulated touch screen. It
hasn't been run on a real GPU, or on a real phone with its fonts. The scripts in test/ measure
screenshots, and need Python.

## The rules

Time moves in ticks, ten to a second. Hunger runs from 0 to 100, and a bird is starving from 85.

### Time

Proved:

- **Time passes for everyone.** No tick is skipped. Each family lives through every second, and each
  parent who's outside has one turn in every tick. Once the mother is out, a grown chick flies in
  each second that there is one.

Only tested:

- Each visit to the page starts from the same forest, and all counts begin when the page opens. If
  that forest is never sown or fed, its figs and chicks after 600 seconds match recorded figures.
- The clock keeps its pace, and trees can be touched while it's paused.
- Every pair goes on nesting, and every tree fruits. The forest recovers after a famine.

### Figs, and who eats them

Proved:

- **No fig is made or lost.** Each one that has ripened is on a tree or in a beak, or has been
  eaten, or has fallen. Figs fall only from trees.
- **Every fig that's handed over at a slit is eaten by exactly one of that family,** and nobody else
  changes, in that nest or any other. The parent who brought it eats it just when there's no mother
  inside and no hatched chick. It then changes nobody's hunger, and isn't counted as delivered, for
  this brood or the next.
- **The hungry eat first.** A chick is never passed over for anyone who's less hungry. A starving
  chick eats before its mother, and a starving mother before a chick whose hunger is below 50.

Only tested:

- A parent eats such figs on the perch, one at a time and at the pace of handing over. The close-up
  shows it, and the card says so of a father.
- The proofs don't fix where starving begins, how large an appetite is, how fast a chick grows, or
  how long it lasts without food.

### The mother's choice

Proved:

- **A mother can't leave until her flight feathers have regrown.** They grow by 2% in each second
  that she begins with her hunger below 25, and by 1% in any other, and nothing else regrows them.
  No chick starves to death before they're full. She's walled in only when she and her mate are on
  the perch, and she stays put until she's through the wall again.
- **She then decides from recent deliveries and her chicks' hunger.** She starts to break the wall
  when all her chicks are grown or gone, or when her hungriest chick has reached her own limit and
  the last 20 seconds brought fewer figs than the family needs, and at no other time. The family
  needs enough to make up for 20 seconds of her chicks' appetite, and of hers while she's inside. So
  she never sits by, able to fly, while a chick starves and nothing comes.

Only tested:

- The proofs don't fix the figure of 20 seconds.
- Her feathers take 50 seconds if she's well fed, and 75 if she gets nothing. The card says when
  hunger is slowing them.
- A mother can't die, but a chick can starve or be taken. No chick starves to death between its
  mother's feathers being full and her getting out. The claims alone would let her stay by a
  starving chick for as long as enough figs come.
- Plenty keeps more mothers in, but not all, since a large brood should need a second beak. With
  every tree kept ripe, about half stay until their brood is raised, the rest leave to help, and no
  chick starves. These are the shares who stay, over 900 seconds in three forests, and rounded down:

  | Trees | 2 eggs | 3 eggs | 4 eggs |
  |-|-:|-:|-:|
  | All kept ripe | 81% | 54% | 14% |
  | Left alone | 37% | 15% | 1% |
  | All kept bare | 0% | 0% | 0% |

### Foraging

A mother who's outside forages as a father does, and knows no more than he does.

Proved:

- **Fathers know only the begging from their last visit.** What a parent does in its turn depends on
  its own memory and luck, its load, what it last heard, and the figs in the trees, and on no
  family. It listens and hands over figs only on its own perch, and listens before it sets out
  again. It then hears its own family's begging at that moment, and never carries more figs than
  that asks for.
- **When the trees fruit depends on no family either,** given what the viewer has sown and touched.
  But a mother who's out picks figs that her mate can see, so she can change what he does. What's
  proved is that he does the same when he sees the same figs.
- **Hunger is heard.** A hungrier hollow never asks for fewer figs, a starving one asks for a full
  load, and only an empty one is silent.

Only tested:

- Louder begging brings more figs, and sooner. The proofs don't fix how loudly a given hunger begs.
- Birds find trees by sight, memory and search, and each pair's perch is at its own slit.
- Every father feeds most of his broods, but in a lean season he may find nothing before his mate
  breaks out.

### Martens

Proved:

- **A marten does no harm while the mother is inside,** even as she breaks the wall, **or while
  either parent is on the perch** to drive it off.

Only tested:

- Every terrace has a marten that prowls it.

### Ripening and stripping

Proved:

- **A touch with Ripen or Strip fills or empties one tree,** and changes no family.

Only tested:

- A sweep misses no tree. The card's Ripen nearby and Strip nearby reach the five fig trees that are
  nearest to its family, in a straight line from the hollow to the crown.
- Ripening a tree opens a fan of flights, and stripping it closes the fan.

### Feeding by hand

Proved:

- **Feed moves 5 figs from one tree to one family,** or all that the tree has if that's fewer, and
  takes no other tree's. They're shared out as a parent's are, one after another, and each eases
  hunger as much. They count among the figs of the last 20 seconds.
- **Feed is refused, and nothing changes, just when** every tree is bare or there's no mother or
  hatched chick inside. So you may press as often as you like, and even a full family eats the whole
  handful, as it does a parent's load.
- **A press of Feed does no harm at that moment.** Nobody gets hungrier, and no mother gains a
  reason to leave. It costs no seed, and no other family or tree changes, nor any bird, marten or
  record. The forest never uses Feed by itself.

Only tested:

- Feed and `h` feed the family on the card, also while paused, and the page says why if they're
  refused. Holding `h` feeds again and again, and with no card open it does nothing.
- The figs come from the nearest fig tree that has any, by the same straight line as Ripen nearby.
- The tree and the hollow both ripple. A handful is eaten at once, so the close-up shows the ripple,
  and no fig on its way. Feed never moves the view, even if the tree is out of sight.
- Feed can't keep a mother in once she has started on the wall. If she's leaving to help, the card
  says that she has made up her mind, however many figs have come since.

### Seeds and stranglers

A mother has *stayed* if, when she starts on the wall, she has a chick left and all that are left
are full grown.

Proved:

- **No seed is made or lost.** Those in hand, the saplings and the grown stranglers add up to the 3
  that you start with, and one more for every 20th mother who has stayed, up to 20 in all. Each
  mother who stays is counted once, and no other is. A tree has one strangler at most.
- **Sowing and pulling up change nothing but saplings and the seeds in hand.** The rule for sowing
  changes only the chosen tree, where it sows a sapling, or pulls one up and gives the seed back. It
  refuses just when that tree's strangler is grown, or a seed is needed and there's none.
- **A sapling is no fig tree until 60 seconds of the forest's time are up.** At the next tick it
  becomes one fig tree for good, with no figs, and no bird or family changes. It can't then be
  pulled up. A forest with nothing sown gains no tree.

Only tested:

- Sow always follows the rule for sowing, and the page says why if it's refused. With Sow, a touch
  on a hollow opens its card, and a drag moves the view. Any other touch goes to the nest tree whose
  crown is nearest.
- The birds, Ripen and Strip act as if a sapling weren't there, so a forest with one is the same as
  one without for 59 seconds.
- A grown strangler stands in its host's crown, starts ripening at once, fruits in turn, and is
  reached by every tool. No bird is told of it, but they find it. In no nest tree of the page's
  forest do a strangler's leaves, roots or figs hide a hollow, a slit or a perch.
- Sow marks the crowns of the 10 nest trees whose hollows are farthest from any fig tree or sapling,
  as the birds reckon distance.
- Sowing there pays. With twelve stranglers, each sown in the farthest tree, 25% of mothers stay
  over the next 3,600 seconds and 1,023 chicks are lost. With none it's 18% and 1,489.
- Choosing Sow slides the view just when it's fully zoomed out, no mark shows, and a slide would
  show one. A mark shows when its whole ring is in view and clear of the panels. Someone who has
  zoomed in means to sow there, so that view stays.
- The slide never zooms. It's one step, and as short as it can be, with some room around the mark if
  there's any. It happens in any window, and again if you choose Sow again, even if that takes the
  followed hollow out of sight.

### The card and the census

Proved:

- **The card's bars raise no false alarm.** None is red until a chick has reached its mother's
  limit, and the bar of figs is then red just when too few came.
- **The chicks on the nests' records add up to the census's totals.**

Only tested:

- The card and the census say what's so. What the card says of a mother agrees with its bars,
  however she's fed.
- A small screen's card has three bars: her feathers, the figs against those needed, and her
  hungriest chick with the tick for her limit. The third needs a hatched chick in the hollow, and an
  empty hollow has no bars.
- On a large screen, the census says how many of the last 100 mothers to start on the wall had
  stayed, and the card gives its nest's record. Neither line shows until it has something to count.
- A brood counts when its mother starts on the wall, and as one that she didn't stay for if she has
  no chick left. A chick counts when it flies or dies. Each is counted just once, on its own nest's
  record. A record's two sentences show separately, so a nest may have chicks counted and no brood
  yet.
- The family that's followed at the start, or after Next, has its hollow in view and clear of the
  panels, if any has. Next always moves to another family, and never moves the view. It comes back
  to one that's been followed lately sooner than choose one that's hidden.

### Touches and keys

Only tested:

- One touch does one thing, to what was drawn under it when it began. A tap on the forest does just
  what a click there does, even beside a button, and presses nothing that opens under the finger.
- With Ripen or Sow, a touch that only just misses a hollow opens its card, unless it's on a crown.
  Where a strangler's crown overlaps another fig tree's, a touch goes to the one whose middle is
  nearer.
- A click, tap or drag that begins on a panel does nothing to the forest. The space between the
  title and the census is forest, a drag from the forest carries on across them, and the wheel zooms
  over them.
- The keyboard's pointer does what a click does, but it touches the forest even behind a panel.
- A double click is two touches, and a held key repeats.

### The picture and the panels

Only tested:

- The picture shows each kind of thing where it should be.
- The panels fit any window of at least 320 by 568, or 568 by 320, at the browser's default font
  size, with a mouse or a touch screen. The title, the census, the card, the toolbar and the zoom
  buttons are each inside it and cover no other, and none of their buttons covers words. Help, a
  notice or a tooltip may lie over them while it shows.
- On a touch screen, every button is at least 32 pixels each way.
- The title and the hint have a contrast of at least 4.5 to 1, whatever is behind them. That's
  measured over the sun, a glowing hollow and pure white.
- With no WebGPU, the message that says so shows whole in all those windows. It may cover the
  panels, but it's opaque and nothing hides it.

## The code

| In site/ | What it has |
|-|-|
| src/rules/ | Families, begging and the ledger of figs, in whole numbers, with the claims |
| src/life/ | The hillside, the fruiting trees, the seeds and stranglers, and the birds' and martens' movements. Start at forest.stet, whose claims tie them to the rules |
| src/picture/ | The shaders. There are no images, and every shape is cut out of a quad. Start at scene.stet |
| src/page/ | The clock, the tools, the pointer, the keys, the view and the panels. simulation.stet holds the page's forest |
| layouts.css | The layouts for each size of window, and where each begins |

Each subject's tests are in a .tests file that's named for it, and src/helpers.tests has the steps
that the page's tests share. While you edit, `stet run --watch` keeps the open page up to date.

The page uses Stet's look, icons, dialog, tooltips, shortcuts, toasts, extra/gestures and the
buttons of extra/zoomable. It leaves zoomable's frame, which would enlarge the canvas's pixels where
a camera has to draw them afresh. A toast only says why a sowing or a feeding was refused, since
the forest has several events a second.
