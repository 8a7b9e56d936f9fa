# Reviews

## 2027-01-09, at 93d19e6

I found two bugs, both in the page's layout, and none in the forest's rules.

### What I tried

- Two runs of two forest hours each, with random ripening, stripping and sowing, and about 5,700
  presses of Feed. No fig went missing, no mother left early, no chick starved to death with its
  mother inside, and nothing panicked.
- In the page: 30 presses of `h` and then 300 seconds, which gave the same census as the rules do by
  themselves; holding `h` until every tree was bare; feeding a mother who's breaking out; keys while
  Help is open; losing the GPU; and Next, Sow and zoom in windows from 320 by 200 to 5120 by 400.
- 27 sizes of phone and tablet with a touch screen, Sow's slide on two of them, and a browser with
  no WebGPU. All of this was in Chromium, with a GPU that's drawn in software.

### Bugs

**1. On a touch screen, the toolbar runs off common phones, and panels cover each other.**

- Input: open the page on a device with a touch screen. In a test, that's
  `tab = open_blank_tab(); tab.add_touch_screen(); tab.add_gpu(); tab.resize(412, 800); tab.visit("/")`.
- Right answer: every panel is inside the window and covers no other. README.md says that "the
  panels fit windows from 320 pixels wide".
- What it did:

  | Window | What shows |
  |-|-|
  | 402, 412, 414 or 430 wide | The toolbar is 436 wide, so both ends are cut off, by 17 pixels each at 402. At 412, Ripen and Help are partly off the screen. |
  | 320 by 568 | The toolbar is 334 wide, and is cut off by 7 pixels at each end. |
  | 834 by 1112 | The toolbar covers the card's corner, and the end of its Next button. |
  | 568 by 320 | The card covers the lower half of the census. |
  | 412 by 800 | The card's close button lies over the last word of "She can't leave until her feathers have regrown." |

  With two digits on Sow, the toolbar is 8 pixels wider still. It then runs off at 440 too, and
  meets the card at 1024 by 768. Some of every button stays in reach. Upright phones from 360 to
  393 wide are fine.

**2. On a small screen, the card hides the message that the browser has no WebGPU.**

- Input: open the page with no WebGPU at 800 by 390, with a mouse, or at 844 by 390 with a touch
  screen. In a test, that's `tab = open_blank_tab(); tab.resize(800, 390); tab.visit("/")`.
- Right answer: "This page needs a browser that has WebGPU." can be read, since nothing else says
  why there's no forest.
- What it did: the card opens by itself on top of the message, which shows through it too faintly to
  notice. The visitor sees a black page, and a family for whom time never passes. At 320 by 568 with
  a touch screen, only "This page needs" is clear of the card.

### For the owner to decide

- **In time, one press of Feed changes nearly every family.** The ticket says that feeding one
  family changes no other. That holds at the press, and README.md says that forests then drift
  apart. I fed one family once as the page opened, at each of five nests, and compared that forest
  with an unfed one. Of the 282 families, 1 differed after 10 seconds, 1 to 4 after a minute, 12 to
  67 after two minutes, and 254 to 274 after five. Is "at the press" what you meant?
- **Feed can't keep in a mother who has started on the wall, and the card doesn't say so.** Pause as
  the page opens, follow nest 244, which is breaking out, and press `h` four times. The card says
  "Too little is coming. She's going to help." above "31 of 15 needed", with no chick's hunger over
  15, and she leaves. Should it say that she has already made up her mind?
- **A full family can be fed the whole forest.** Holding `h` while paused gave two chicks with no
  hunger and their mother every fig, and the card said "3614 of 5 needed". The ticket allows any
  number of presses, and a minute later no chick had starved. Should Feed refuse when nobody is
  hungry?

## 2027-01-09, at b87ad33

A second review of the same code, looking where the first didn't. I found two more bugs, both in the
page, and none in the forest's rules. The two above are still open.

### What I tried

- The built page in plain Chromium, with its own mouse, key and touch events: taps where the card
  will open, held keys, Caps Lock, a double click with Sow, scrolling Help by key, opening Help in
  the middle of a sweep, larger default fonts, and the close-up of a nest at the forest's edge.
- Five minutes of running with the drawing turned off, in which the browser's memory stayed level,
  and then, in another run, 60 cards, 60 resizes and a window of 5120 by 1440 at twice the density.
- A forest hour with six famines and all 20 seeds sown. My own count of 19,208 chicks that flew or
  died matched the census, and the card never called a starving chick fed.
- Ripen nearby after a famine, at each of 218 hungry nests. A fig always came within 18 seconds.
- The touch screen was emulated, and the GPU was drawn in software.

### Bugs

**1. On a touch screen, tapping a hollow also presses the card's button that opens under the
finger.** That can strip five trees, feed a family, follow the wrong one, or close the card again.

- Input: with no card open, tap a hollow that's where one of the card's buttons will be. In a test:

      tab = open_blank_tab(); tab.add_touch_screen(); tab.add_gpu(); tab.resize(390, 800)
      tab.set_gpu_drawing(false); tab.visit("/"); tab.click("Pause"); tab.click("Close the card")
      tab.finger_down(css("#forest"), 232.0, 718.0); tab.finger_up()

- Right answer: that family's card opens, and nothing else happens, as with a mouse in the same
  place. The hint says to touch "a hollow to look inside", and README.md says that "a touch goes to
  what's drawn under it".
- What it did:

  | Window | Tap | Also pressed | What happened |
  |-|-|-|-|
  | 390 by 800 | 232, 718 (nest 274) | Strip nearby | With Ripen chosen, five trees were stripped, and the ripe one in the middle of the screen lost its 292 figs. |
  | 844 by 390 | 23, 300 (nest 207) | Feed | The card says "8 of 5 needed" and hunger 0. After a mouse's click it says "3 of 5 needed" and hunger 18. |
  | 844 by 390 | 452, 280 (nest 218) | Next | The card shows another family. |
  | 390 by 800 | 371, 548 (nest 242) | Close the card | No card stays open, so the tap seems to do nothing. |

  At 844 by 390, 15 hollows in the first view are where a button will be, and 5 of them are under
  Strip nearby. With Explore it needn't be a hollow: at 390 by 800, taps 704 down and 50, 140, 250
  and 340 across pressed each of the four buttons in turn.

**2. With a larger font set in the browser, the toolbar covers the card, and the close-up can
vanish.**

- Input: set Chromium's default font size to 24, which is "Very large", and open the page at 1366 by
  657 with a mouse. I set it by DevTools' `Page.setFontSizes`.
- Right answer: no panel covers another, and the card has its close-up. README.md says that "the
  panels fit windows from 320 pixels wide", and that a click follows a family "close up".
- What it did: the toolbar covers 39 pixels of the card, with about half of Next, and the close-up
  is 0 pixels high. At size 20, which is "Large", the toolbar covers 33 pixels of the card at 1100
  by 700, and 1366 by 657 is fine.

### For the owner to decide

- **A click on the census or the title goes through to the forest.** At 1440 by 900, choose Sow and
  click the census at 1250, 70. A seed is spent on the nearest crown, and after 60 seconds it can't
  be had back. Should those two panels stop a click?
- **Sow's second click undoes its first.** A double click on a crown sows a sapling and pulls it up,
  so nothing is sown and nothing says why. Holding `p` likewise pauses and resumes with each repeat
  of the key. Should a quick repeat be ignored?
