// The keyboard's commands, and the dialog that explains them and the forest.
import shading { vec2 }
import extra/gestures
import widgets/dialog
import widgets/shortcuts { Command }
import ./pointer
import ./session

type Action =
  | ripen
  | strip
  | explore
  | sow
  | left
  | right
  | up
  | down
  | touch
  | pause
  | hurry
  | feed
  | next_family
  | explain

live commands = [
  Command { id: Action.ripen, label: "Ripen trees", keys: "r" },
  Command { id: Action.strip, label: "Strip trees", keys: "s" },
  Command { id: Action.explore, label: "Explore", keys: "e" },
  Command { id: Action.sow, label: "Sow strangler figs", keys: "g" },
  Command { id: Action.left, label: "Point left", keys: "shift+left" },
  Command { id: Action.right, label: "Point right", keys: "shift+right" },
  Command { id: Action.up, label: "Point up", keys: "shift+up" },
  Command { id: Action.down, label: "Point down", keys: "shift+down" },
  Command { id: Action.touch, label: "Touch what you're pointing at", keys: "t" },
  Command { id: Action.pause, label: "Pause", keys: "p" },
  Command { id: Action.hurry, label: "Fast forward", keys: "f" },
  Command { id: Action.feed, label: "Feed the family that you're following", keys: "h" },
  Command { id: Action.next_family, label: "Follow another family", keys: "n" },
  Command { id: Action.explain, label: "Show this", keys: "?" },
]

var listener = shortcuts.Listener()
var is_open = false

pub fn open() { @is_open = true }

pub fn press_key(event: KeyEvent) {
  if @listener.press(event, @commands) is some(chosen) { return perform(chosen) }
  (width, height) = Window.size()

  // None of the page's buttons uses these keys, so they move the view whichever has the focus.
  for_forest = KeyEvent { ..event, target_is_self: true }
  if gestures.key(for_forest, F64(width), F64(height)) is some(motion) { session.follow(motion) }
}

fn perform(chosen: Action) {
  match chosen {
    :ripen => session.choose(:ripen)
    :strip => session.choose(:strip)
    :explore => session.choose(:explore)
    :sow => session.choose(:sow)
    :left => pointer.steer(vec2(-1, 0))
    :right => pointer.steer(vec2(1, 0))
    :up => pointer.steer(vec2(0, -1))
    :down => pointer.steer(vec2(0, 1))
    :touch => pointer.click_by_key()
    :pause => session.toggle_pause()
    :hurry => session.toggle_speed()
    :feed => session.feed_watched()
    :next_family => session.watch_another()
    :explain => open()
  }
}

pub view Help() {
  if not @is_open { return }

  <dialog.Dialog aria-label="About the forest" on.close={@is_open = false}>
    <h2 tabindex="-1" autofocus>"About the forest"</h2>
    <p>
      "A mother hornbill walls herself into a hollow, sheds her flight feathers and lays. The father "
      "passes figs through a slit, and all that he knows of his family is the begging that he last "
      "heard there."
    </p>
    <p>
      "Once her feathers have regrown, she has a choice. Inside, she keeps the martens off. Outside, "
      "she's a second beak. She leaves when too few figs are coming and a chick's hunger passes her "
      "limit, which is the white tick on its bar."
    </p>
    <ul class="legend">
      <li class="sealed">"Amber is a mother sealed in, or a father's path home."</li>
      <li class="helping">"Blue is a hollow that she has left, or her own path home."</li>
      <li class="hungry">"Pink or lilac is a hollow on its way to red."</li>
      <li class="starving">"Red is a hollow where a chick is starving."</li>
      <li class="empty-beak">"Violet is the path of an empty beak."</li>
      <li class="strangler">"Jade is a strangler fig that you've sown."</li>
      <li class="mark">"Green rings mark where to sow."</li>
    </ul>
    <p>
      "To help by hand, press Feed on a family's card. It takes 5 figs from the nearest fig tree "
      "that has any, and passes them through the slit at once, even while paused. They're shared out "
      "as a parent's are, and count among the figs that she judges by. It costs no seed, so press as "
      "often as you like. Feed can't keep her in once she has started on the wall."
    </p>
    <p>
      "You start with 3 seeds. A mother has stayed if, when she starts on the wall, she has a chick "
      "left and all that are left are full grown. Every 20th who stays earns you a seed, until "
      "you've had 20."
    </p>
    <p>
      "Choose Sow and touch a nest tree's crown to sow a strangler fig, or touch a sapling to pull it "
      "up and get the seed back. After 60 seconds of the forest's time it's a fig tree like any "
      "other, for good, which the birds have to find for themselves. Sow rings the 10 trees whose "
      "hollows are farthest from any fig tree or sapling. If none shows and you're fully zoomed "
      "out, it slides the view to one."
    </p>
    <p>
      "To see whether it paid, a large screen's census says how many of the last 100 mothers stayed, "
      "and the card gives its nest's record since the page opened."
    </p>
    <p>
      "Scroll or pinch to zoom. The arrow keys, or a drag with the right button, move the view."
    </p>
    <shortcuts.Sheet commands={@commands}/>
    <button class="primary" on.click={@is_open = false}>"Back to the forest"</button>
  </dialog.Dialog>
}
