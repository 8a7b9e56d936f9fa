// What each key does.
import shading { vec2 }
import extra/gestures
import widgets/shortcuts { Command }
import ./clock
import ./following
import ./help
import ./pointer
import ./tools { Tool }
import ./viewport

pub type Action =
  | choose(Tool)
  | left
  | right
  | up
  | down
  | touch
  | pause
  | hurry
  | feed
  | next_family
  | explain

pub live commands = [
  Command { id: Action.choose(:ripen), label: "Ripen trees", keys: "r" },
  Command { id: Action.choose(:strip), label: "Strip trees", keys: "s" },
  Command { id: Action.choose(:explore), label: "Explore", keys: "e" },
  Command { id: Action.choose(:sow), label: "Sow strangler figs", keys: "g" },
  Command { id: Action.left, label: "Point left", keys: "shift+left" },
  Command { id: Action.right, label: "Point right", keys: "shift+right" },
  Command { id: Action.up, label: "Point up", keys: "shift+up" },
  Command { id: Action.down, label: "Point down", keys: "shift+down" },
  Command { id: Action.touch, label: "Touch what you're pointing at", keys: "t" },
  Command { id: Action.pause, label: "Pause", keys: "p" },
  Command { id: Action.hurry, label: "Fast forward", keys: "f" },
  Command { id: Action.feed, label: "Feed the family that you're following", keys: "h" },
  Command { id: Action.next_family, label: "Follow another family", keys: "n" },
  Command { id: Action.explain, label: "Show this", keys: "?" },
]

var listener = shortcuts.Listener()

pub fn press(event: KeyEvent) {
  if @listener.press(event, @commands) is some(chosen) { return perform(chosen) }
  (width, height) = Window.size()

  // None of the page's buttons uses these keys, so they move the view whichever has the focus.
  for_forest = KeyEvent { ..event, target_is_self: true }
  if gestures.key(for_forest, F64(width), F64(height)) is some(motion) { viewport.follow(motion) }
}

fn perform(chosen: Action) {
  match chosen {
    :choose(tool) => tools.choose(tool)
    :left => pointer.steer(vec2(-1, 0))
    :right => pointer.steer(vec2(1, 0))
    :up => pointer.steer(vec2(0, -1))
    :down => pointer.steer(vec2(0, 1))
    :touch => pointer.click_by_key()
    :pause => clock.toggle_pause()
    :hurry => clock.toggle_speed()
    :feed => tools.feed_followed()
    :next_family => following.move_on()
    :explain => help.open()
  }
}
