// The keyboard's commands, and the dialog that explains them and the forest.
import extra/gestures
import widgets/dialog
import widgets/shortcuts { Command }
import ./session

type Action = ripen | strip | explore | pause | hurry | next_family | explain

live commands = [
  Command { id: Action.ripen, label: "Ripen trees", keys: "r" },
  Command { id: Action.strip, label: "Strip trees", keys: "s" },
  Command { id: Action.explore, label: "Explore", keys: "e" },
  Command { id: Action.pause, label: "Pause", keys: "p" },
  Command { id: Action.hurry, label: "Fast forward", keys: "f" },
  Command { id: Action.next_family, label: "Follow another family", keys: "n" },
  Command { id: Action.explain, label: "Show this", keys: "?" },
]

var listener = shortcuts.Listener()
var is_open = false

pub fn open() { @is_open = true }

pub fn press_key(event: KeyEvent) {
  if @listener.press(event, @commands) is some(chosen) { return perform(chosen) }
  (width, height) = Window.size()

  // None of the page's buttons uses these keys, so they move the view whichever has the focus.
  for_forest = KeyEvent { ..event, target_is_self: true }
  if gestures.key(for_forest, F64(width), F64(height)) is some(motion) { session.follow(motion) }
}

fn perform(chosen: Action) {
  match chosen {
    :ripen => session.choose(:ripen)
    :strip => session.choose(:strip)
    :explore => session.choose(:explore)
    :pause => session.toggle_pause()
    :hurry => session.toggle_speed()
    :next_family => session.watch_another()
    :explain => open()
  }
}

pub view Help() {
  if not @is_open { return }

  <dialog.Dialog aria-label="About the forest" on.close={@is_open = false}>
    <h2 tabindex="-1" autofocus>"About the forest"</h2>
    <p>
      "A mother hornbill walls herself into a hollow, sheds her flight feathers and lays. The father "
      "passes figs through a slit, and all that he knows of his family is the begging that he last "
      "heard there."
    </p>
    <p>
      "Once her feathers have regrown, she has a choice. Inside, she keeps the martens off. Outside, "
      "she's a second beak. She leaves when too few figs are coming and a chick's hunger passes her "
      "limit, which is the white tick on its bar."
    </p>
    <ul class="legend">
      <li class="amber">"Amber is a mother sealed in, or a father's path home."</li>
      <li class="blue">"Blue is a hollow that she has left, or her own path home."</li>
      <li class="red">"Red is a hollow where a chick is starving."</li>
      <li class="violet">"Violet is the path of an empty beak."</li>
    </ul>
    <p>
      "Scroll or pinch to zoom. The arrow keys, or a drag with the right button, move the view."
    </p>
    <shortcuts.Sheet commands={@commands}/>
    <button class="primary" on.click={@is_open = false}>"Back to the forest"</button>
  </dialog.Dialog>
}
