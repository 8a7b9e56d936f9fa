// Which family the card follows.
import page { Rect }
import ./panels
import ./simulation
import ./spotlight
import ./viewport

const nests_remembered = 12

// The nest that the card follows, and the last few that it has followed.
pub var nest: Size? = none
var seen: List<Size> = []

pub fn start(chosen: Size) {
  @nest = chosen
  @seen.push(chosen)
  if @seen.size > nests_remembered { _ = @seen.remove(0) }
}

pub fn stop() { @nest = none }

// Moves on to another family, whose hollow is in view and clear of the panels if any is. A card's
// size depends on its family, so the choice is made again until drawing it shows no new box.
pub action move_on() {
  restart if running

  viewport.fit_window()
  last = @nest
  var hidden = List<Rect>()
  loop {
    nests = spotlight.best_first(simulation.forest, viewport.lookout, hidden, @seen)
    best = nests.filter(other => other != last)[0]
    @nest = best
    await next_draw()
    boxes = panels.boxes()
    if boxes.all(box => hidden.has(box)) { return start(best) }
    hidden += boxes
  }
}
