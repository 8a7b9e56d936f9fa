// The dialog that explains the forest, and lists the keys.
import widgets/dialog
import widgets/shortcuts
import ./keys

var is_open = false

pub fn open() { @is_open = true }

pub view Help() {
  if not @is_open { return }

  <dialog.Dialog aria-label="About the forest" on.close={@is_open = false}>
    <h2 tabindex="-1" autofocus>"About the forest"</h2>
    <p>
      "A mother hornbill walls herself into a hollow, sheds her flight feathers and lays. The father "
      "passes figs through a slit, and all that he knows of his family is the begging that he last "
      "heard there."
    </p>
    <p>
      "Once her feathers have regrown, she has a choice. Inside, she keeps the martens off. Outside, "
      "she's a second beak. She leaves when too few figs are coming and a chick's hunger passes her "
      "limit, which is the white tick on its bar."
    </p>
    <ul class="legend">
      <li class="sealed">"Amber is a mother sealed in, or a father's path home."</li>
      <li class="helping">"Blue is a hollow that she has left, or her own path home."</li>
      <li class="hungry">"Pink or lilac is a hollow on its way to red."</li>
      <li class="starving">"Red is a hollow where a chick is starving."</li>
      <li class="empty-beak">"Violet is the path of an empty beak."</li>
      <li class="strangler">"Jade is a strangler fig that you've sown."</li>
      <li class="mark">"Green rings mark where to sow."</li>
    </ul>
    <p>
      "To help by hand, press Feed on a family's card. It takes 5 figs from the nearest fig tree "
      "that has any, and passes them through the slit at once, even while paused. They're shared out "
      "as a parent's are, and count among the figs that she judges by. It costs no seed, so press as "
      "often as you like. Feed can't keep her in once she has started on the wall."
    </p>
    <p>
      "You start with 3 seeds. A mother has stayed if, when she starts on the wall, she has a chick "
      "left and all that are left are full grown. Every 20th who stays earns you a seed, until "
      "you've had 20."
    </p>
    <p>
      "Choose Sow and touch a nest tree's crown to sow a strangler fig, or touch a sapling to pull it "
      "up and get the seed back. After 60 seconds of the forest's time it's a fig tree like any "
      "other, for good, which the birds have to find for themselves. Sow rings the 10 trees whose "
      "hollows are farthest from any fig tree or sapling. If none shows and you're fully zoomed "
      "out, it slides the view to one."
    </p>
    <p>
      "To see whether it paid, a large screen's census says how many of the last 100 mothers stayed, "
      "and the card gives its nest's record since the page opened."
    </p>
    <p>
      "Scroll or pinch to zoom. The arrow keys, or a drag with the right button, move the view."
    </p>
    <shortcuts.Sheet commands={keys.commands}/>
    <button class="primary" on.click={@is_open = false}>"Back to the forest"</button>
  </dialog.Dialog>
}
