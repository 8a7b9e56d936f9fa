test "zooming keeps the place that's under the pointer" {
  var lookout = Lookout.new()
  lookout.resize(vec2(1000, 625))
  expect lookout.place_under(vec2(250, 100)) == vec2(500, 200)
  lookout.move(vec2(250, 100), 4)
  expect lookout.place_under(vec2(250, 100)) == vec2(500, 200)
  expect lookout.camera().size == vec2(500, 312.5)
}

data Gesture { x: u8, y: u8, magnify: u8, shift_x: i16, shift_y: i16 }

test "no window or gesture shows past the edges" (
  width: u16,
  height: u16,
  gestures: List<Gesture>,
) {
  var lookout = Lookout.new()
  lookout.resize(vec2(F32(width), F32(height)))
  for gesture in gestures {
    shift = vec2(F32(gesture.shift_x), F32(gesture.shift_y))
    lookout.move(vec2(F32(gesture.x), F32(gesture.y)), F32(gesture.magnify) / 32, shift)
    camera = lookout.camera()
    far_corner = camera.top_left + camera.size
    expect camera.top_left.x > -0.01 and camera.top_left.y > -0.01
    expect far_corner.x < hillside.width + 0.01 and far_corner.y < hillside.height + 0.01
  }
}
