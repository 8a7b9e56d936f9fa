// The notice that says why a sowing or a feeding was refused.
import widgets/toasts

// A toast that's awaited goes when its action stops, so only the latest reason shows.
pub action show(reason: Text) {
  restart if running

  _ = await toasts.show_with_button(reason, "OK", duration: 5s)
}

pub fn clear() { show.stop() }
