// The page: the forest fills the window, and a few controls float over it.
import extra/gestures
import extra/zoomable/buttons
import ./page/banner { Banner }
import ./page/card { Card }
import ./page/lookout { closest_zoom }
import ./page/session
import ./page/stage { Stage }
import ./page/toolbar { Toolbar }

fn press_key(event: KeyEvent) {
  (width, height) = Window.size()
  if gestures.key(event, F64(width), F64(height)) is some(motion) { session.follow(motion) }
}

task follow_a_first_family {
  session.fit_window()
  session.watch_another()
}

view Page() {
  <main class="dark" on.keydown={press_key(event)}>
    <Stage/>
    <Banner/>
    if session.watched is some(nest) { <Card nest={nest}/> }
    <Toolbar/>
    <buttons.Buttons
      can_zoom_in={session.lookout.zoom < closest_zoom}
      can_zoom_out={session.lookout.zoom > 1}
      on.zoom={session.zoom_by(value)}
    />
  </main>
}
