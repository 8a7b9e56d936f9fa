// The page: the forest fills the window, and a few controls float over it.
import extra/zoomable/buttons
import widgets/toasts
import ./page/banner { Banner }
import ./page/card { Card }
import ./page/following
import ./page/help { Help }
import ./page/keys
import ./page/lookout { closest_zoom }
import ./page/pointer
import ./page/stage { Stage }
import ./page/toolbar { Toolbar }
import ./page/viewport

task follow_a_first_family { following.move_on() }

view Page() {
  <main class="dark" on.keydown={keys.press(event)} on.touchend={pointer.end_touch(event)}>
    <Stage/>
    <Banner/>
    if following.nest is some(nest) { <Card nest={nest}/> }
    <Toolbar/>
    <div class="zoom">
      <buttons.Buttons
        can_zoom_in={viewport.lookout.zoom < closest_zoom}
        can_zoom_out={viewport.lookout.zoom > 1}
        on.zoom={viewport.zoom_by(value)}
      />
    </div>
    <Help/>
    <toasts.ToastList/>
  </main>
}
