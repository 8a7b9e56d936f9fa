# The Sealed Nursery

A hillside of nearly three hundred hornbill nests, drawn in the browser by WebGPU. Each mother has
walled herself into a hollow, and her mate brings figs to the slit. Once her feathers have regrown
she has a choice: stay in and keep the martens off, or break out and be a second beak.

- **Ripen or strip** fig trees by clicking or dragging, and watch the fans of flight paths move.
- **Sow strangler figs** in the crowns of nest trees that are far from any figs. They last for good,
  and you earn more seeds as mothers stay to raise their broods.
- **Click a hollow** to follow its family close up. The card shows what the mother is judging by,
  and what the father last heard beside what there is to hear now.
- **Feed that family by hand** with the card's Feed, or `h`, which brings it 5 figs at once.
- **Scroll or pinch** to zoom, and pause or hurry time. `?` lists the keys.
- **With no mouse,** Shift and the arrows move a pointer, and `t` touches what it's on.

A hollow is amber with its mother in, blue with her out, and red when a chick is starving. On its
way to red it glows pink or lilac. Left alone, trees fruit in turn, lean seasons cross the hillside,
and each pair nests again.

    stet run --watch     # serves it at http://127.0.0.1:8080
    stet prove           # proves the claims
    stet test --scripts  # runs the tests, some of them in Chromium

## Its rules

### Proved

These hold for any forest, with or without stranglers. Time moves in ticks, ten to a second. Hunger
runs from 0 to 100, and a bird is starving from 85.

- **Every fig that's handed over at a slit is eaten by exactly one of that family,** and nobody else
  changes, in that nest or any other. The parent who brought it eats it just when there's no mother
  inside and no hatched chick, and then no hunger or count of deliveries changes.
- **The hungry eat first.** A chick is never passed over for anyone who's less hungry. A starving
  chick eats before its mother, and a starving mother before a chick whose hunger is below 50.
- **No fig is made or lost.** Each one that has ripened is on a tree or in a beak, or has been
  eaten, or has fallen from a tree. A touch with Ripen or Strip fills or empties one tree, and
  changes no family.
- **Feed moves 5 figs from one tree to one family,** or all that the tree has if that's fewer.
  They're shared out and counted as a parent's are. Feed is refused, and nothing changes, just when
  every tree is bare or there's no mother or hatched chick inside. That it takes from the nearest
  tree with figs is only tested.
- **A press of Feed does no harm at that moment.** Nobody gets hungrier, and no mother gains a
  reason to leave. No other family or tree changes, nor any bird, marten, seed or record. The forest
  never uses Feed by itself.
- **Time passes for everyone.** No tick is skipped. Each family lives through every second, and each
  parent who's outside has one turn in every tick. Once the mother is out, a grown chick flies in
  each second that there is one.
- **A mother can't leave until her flight feathers have regrown.** They grow by 2% in each second
  that she begins with her hunger below 25, and by 1% in any other, and nothing else regrows them.
  No chick starves to death before they're full. She's walled in only when she and her mate are on
  the perch, and she stays put until she's through the wall again.
- **She then decides from recent deliveries and her chicks' hunger.** She starts to break the wall
  when all her chicks are grown or gone, or when her hungriest chick has reached her own limit and
  the last 20 seconds brought fewer figs than the family needs, and at no other time. The family
  needs enough to make up for 20 seconds of her chicks' appetite, and of hers while she's inside. So
  she never sits by, able to fly, while a chick starves and nothing comes.
- **Fathers know only the begging from their last visit.** What a parent does in its turn depends on
  its own memory and luck, its load, what it last heard, and the figs in the trees, and on no
  family. It listens and hands over figs only on its own perch, and listens before it sets out
  again. It then hears its own family's begging at that moment, and never carries more figs than
  that asks for. When the trees fruit depends on no family either, given what the viewer has sown
  and touched.
- **Hunger is heard.** A hungrier hollow never asks for fewer figs, a starving one asks for a full
  load, and only an empty one is silent.
- **A marten does no harm while the mother is inside,** even as she breaks the wall, **or while
  either parent is on the perch.**
- **The card's bars raise no false alarm.** None is red until a chick has reached its mother's
  limit, and the bar of figs is then red just when too few came.
- **No seed is made or lost.** Those in hand, the saplings and the grown stranglers add up to 3, and
  one more for every 20th mother who has stayed, up to 20. Each mother who stays is counted once,
  and no other is. A tree has one strangler at most.
- **Sowing and pulling up change nothing but saplings and the seeds in hand.** The rule for sowing
  changes only the chosen tree, and refuses just when its strangler is grown, or a seed is needed
  and there's none. That Sow always follows that rule is only tested.
- **A sapling is no fig tree until its 60 seconds are up.** At the next tick it becomes one fig
  tree, with no figs, and no bird or family changes. It can't then be pulled up. A forest with
  nothing sown gains no tree.
- **The chicks on the nests' records add up to the census's totals.** That each chick who flies or
  dies is counted, and only once, is only tested.

### Where the proofs stop

- They don't say that the program never panics. A number that isn't proved to be in range, such as a
  tree's, is checked as it runs, and a bad one panics.
- "Nothing else changes" is about that moment. All the families pick from the same trees, so any
  difference spreads. Five minutes after one press of Feed, most families differ from what they
  would have been.
- A mother who's out picks figs that her mate can see, so she can change what he does. What's proved
  is that he does the same when he sees the same figs.
- The proofs say what a bird may know and where it may act, but not which tree it chooses, or that
  it ever brings a fig. Nor do they say that a pair ever nests, or that a marten ever comes.
- They don't cover the page's clock, its controls, its words or its picture, or drawing the card's
  bars.

### Only tested

- No chick starves to death between its mother's feathers being full and her getting out. The claims
  alone would let her stay by a starving chick for as long as enough figs come.
- The numbers: the 20 seconds that she judges by, where starving begins, how large an appetite is,
  how loudly a given hunger begs, how fast a chick grows, and how long it lasts without food.
- Each pair's perch is at its own slit. Every pair goes on nesting, every tree fruits, and every
  terrace has a marten that prowls it. Every father feeds most of his broods, but in a lean season
  he may find nothing before his mate breaks out.
- Louder begging brings more figs, and sooner. Birds find trees by sight, memory and search.
- Ripening a tree opens a fan of flights, and stripping it closes the fan. The forest recovers after
  a famine.
- Plenty keeps more mothers in, but not all. With every tree kept ripe, about half stay until their
  brood is raised, the rest leave to help, and no chick starves. These are the shares who stay, over
  900 seconds in three forests, and rounded down:

  | Trees | 2 eggs | 3 eggs | 4 eggs |
  |-|-:|-:|-:|
  | All kept ripe | 81% | 54% | 14% |
  | Left alone | 37% | 15% | 1% |
  | All kept bare | 0% | 0% | 0% |

- A forest that's never sown or fed has the same figs and chicks after 600 seconds as it had before
  there were seeds or Feed. One with a sapling is the same as one without for 59 seconds.
- A grown strangler stands in its host's crown, ripens at once, fruits in turn, is found by birds,
  and is reached by every tool. In no nest tree of the page's forest do its leaves, roots or figs
  hide a hollow, a slit or a perch.
- The marks are on the ten farthest nests, and sowing there pays. With twelve stranglers, each sown
  in the farthest tree, 25% of mothers stay over the next 3,600 seconds and 1,023 chicks are lost.
  With none it's 18% and 1,489.
- The census counts the last 100 mothers, and each brood and chick is on its own nest's record.
- The picture shows each kind of thing where it should be, and the card and the census say what's
  so. site/src/app.tests reads the pixels, on a GPU that's drawn in software. The page hasn't been
  run on a real one.
- The clock keeps its pace, a touch goes to what's drawn under it, and a sweep misses no tree. A tap
  and the keyboard's pointer do what a click does, and no touch on a panel reaches the forest.
- The panels fit the windows that are named under "Touches and panels", and the hollow that's chosen
  to follow is in view and clear of them. That's measured in Chromium, with an emulated touch
  screen, and not on a real phone or with its fonts.
- What the card says of a mother agrees with its bars, however she's fed.
- Feed and `h` feed the family on the card, and the tree and the hollow ripple. Sow slides the view
  just when it's fully zoomed out, no mark shows and a slide would show one. It never zooms.
- The title and the hint can be read over the sun, a glowing hollow and pure white, and nothing
  hides the message about WebGPU or shows through it. The scripts in test/ measure those from
  screenshots, and need Python.

### What the owner has settled

- **A parent eats a fig that nobody is inside to take,** on the perch, one at a time and at the pace
  of handing over. The close-up shows it, and the card says so of a father. That fig isn't counted
  as delivered, for this brood or the next, and changes nobody's hunger. Figs fall only from trees.
- **Hunger slows her feathers.** They gain 2% in a second that she begins with her hunger below 25,
  and otherwise 1%, and then the card says so. They take 50 seconds if she's well fed, and 75 if she
  gets nothing.
- **A mother can't die.**
- **Plenty needn't keep every mother in,** since a large brood should need a second beak. The
  table above has the share who stay for each size of clutch.
- **A small screen's card has three bars:** her feathers, the figs against those needed, and her
  hungriest chick with the tick for her limit. The third needs a hatched chick in the hollow, and an
  empty hollow has none.
- **The bar of figs is red** only when too few came and her hungriest chick has reached her limit.
- **The title and the hint** have a contrast of at least 4.5 to 1, whatever is behind them.
- **The family that's followed at the start, or after Next,** has its hollow in view and clear of
  the panels, if any has.

### Seeds and stranglers

- **Earning.** You start with 3 seeds. A mother has *stayed* if, when she starts on the wall, she
  has a chick left and all that are left are full grown. Every 20th who stays earns you a seed,
  until you've had 20 in all. All counts begin when the page opens.
- **Sowing.** With Sow, a touch on a hollow opens its card, and a drag moves the view. Any other
  touch goes to the nest tree whose crown is nearest. It sows a sapling there, or pulls one up and
  gives the seed back. If the strangler is grown, or you have no seed, the page says so.
- **Where to sow.** Sow marks the crowns of the 10 nest trees whose hollows are farthest from any
  fig tree or sapling, as the birds reckon distance. If no mark is in view and clear of the panels
  when you choose Sow, and the view is fully zoomed out, it slides so that one is, where it can
  without zooming. Someone who has zoomed in means to sow there, so that view stays.
- **Growing.** A sapling takes 60 seconds of the forest's time, and until then the birds, Ripen and
  Strip act as if it weren't there. Then it starts ripening, from no figs, and is a fig tree like
  any other for good. No bird is told of it. It never hides a hollow, a slit or a perch.
- **Whether it paid.** On a large screen, the census says how many of the last 100 mothers to start
  on the wall had stayed, and the card gives its nest's record. A brood counts when she starts on
  the wall, and a chick when it flies or dies. Neither line shows until it has something to count.
- **No seed is made or lost,** and no tree has two stranglers. Sowing and pulling up change no
  family, bird or fig, and a forest that's never sown lives as it did before there were seeds.

### Feeding by hand

- **Feed,** on the card or by `h`, takes 5 figs from the nearest fig tree that has figs, and passes
  them through the slit at once, also while paused. Nearest is as "Ripen nearby" reckons it, in a
  straight line from the hollow to the crown. The tree and the hollow both ripple.
- **They're shared out as a parent's are,** one after another, and each eases hunger as much. They
  count among the figs of the last 20 seconds.
- **It costs no seed,** and you may press as often as you like. With no card open, `h` does nothing.
- **Feed can't keep a mother in once she has started on the wall.** If she's leaving to help, the
  card says that she has made up her mind, however many figs have come since.
- **Feed doesn't refuse a family for being full.** It eats the whole handful, as it does a parent's
  load.
- **Feeding one family changes no other** at the moment of the press, and a forest that's never fed
  lives as it did before.

### Touches and panels

- **One touch does one thing, to what was drawn under it when it began,** by finger as by mouse. A
  tap on the forest does just what a click there does, even beside a button, and presses nothing
  that opens under the finger.
- **A click, tap or drag that begins on a panel does nothing to the forest.** The space between the
  title and the census is forest, a drag from the forest carries on across them, and the wheel zooms
  over them.
- **The panels fit any window of at least 320 by 568, or 568 by 320,** at the browser's default font
  size, with a mouse or a touch screen. The title, the census, the card, the toolbar and the zoom
  buttons are each inside it and cover no other, and none of their buttons covers words. Help, a
  notice or a tooltip may lie over them while it shows.
- **On a touch screen, every button is at least 32 pixels each way.**
- **With no WebGPU,** the message that says so shows whole in all those windows. It's opaque, and
  may cover the panels.
- **A double click is two touches, and a held key repeats.**
- **The keyboard's pointer touches the forest even behind a panel.**
- **Ripen nearby and Strip nearby,** on the card, reach the five fig trees nearest to that hollow.

### Where the brief was silent

A mother who's outside forages as a father does, and knows no more than he does. A chick can starve
or be taken, and a parent on the perch drives a marten off. Each visit to the page starts from the
same forest, and trees can be touched while it's paused.

- With Sow, as with Ripen, a touch that only just misses a hollow opens its card, unless it's on a
  crown.
- Where a strangler's crown overlaps another fig tree's, a touch goes to the one whose middle is
  nearer.
- A record's two sentences show separately, so a nest may have chicks counted and no brood yet.
- A mother with no chick left counts as a brood that she didn't stay for.
- Next always moves to another family. It comes back to one that's been followed lately sooner than
  choose one that's hidden, and never moves the view.
- If the nearest tree with figs has fewer than 5, Feed takes those that it has, and no other tree's.
- Feed takes no fig if nobody is inside to eat it. The page says so, as when every tree is bare.
- A handful is eaten at once, so the close-up shows the ripple, and no fig on its way.
- Feed never moves the view, even if the tree is out of sight. Holding `h` feeds again and again.
- Sow slides the view in one step, and as little as it can, with some room around the mark if
  there's any. A mark is in view when its whole ring is. It does so in any window, and again if you
  choose Sow again, even if that takes the followed hollow out of sight.

## The code

| In site/src | What it has |
|-|-|
| rules/ | Families, begging and the ledger of figs, in whole numbers, with the claims |
| life/ | The hillside, the fruiting trees, the seeds and stranglers, and the birds' and martens' movements. Start at forest.stet, whose claims tie them to the rules |
| picture/ | The shaders. There are no images, and every shape is cut out of a quad. Start at scene.stet |
| page/ | The pointer, the camera and the panels |

The page uses Stet's look, icons, dialog, tooltips, shortcuts, toasts, extra/gestures and the
buttons of extra/zoomable. It leaves zoomable's frame, which would enlarge the canvas's pixels where
a camera has to draw them afresh. A toast only says why a sowing or a feeding was refused, since
the forest has several events a second.
