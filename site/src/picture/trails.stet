// The paths that birds have flown, which fan out from each ripe tree and slowly fade.
import gpu { Buffer }
import graphics { RenderPass }
import shading { Rgb, Vec2, abs, exp, rgb, saturate, smoothstep }
import ../life/flight { Arc }
import ../life/forest { Forest, Trail, trail_seconds }
import ../rules/ledger { mother_of, nest_of }
import ./light { Light }

const segments = 20

const laden_color = rgb(0.95, 0.42, 0.07)
const mother_color = rgb(0.08, 0.55, 0.95)
const searching_color = rgb(0.13, 0.075, 0.2)

// An empty beak's path fades sooner, or a famine would bury the fans in a tangle.
const searching_seconds = 8

// The flight took `seconds`, and began `age` seconds ago. Each part of it shows for `lifetime`.
pub data Ribbon { arc: Arc, seconds: F32, age: F32, lifetime: F32, color: Rgb }

pub fn ribbons(forest: Forest) -> List<Ribbon> {
  all = forest.trails.map(trail => Ribbon {
    arc: trail.flight.arc,
    seconds: trail.flight.seconds,
    age: F32(forest.time - trail.flight.start),
    lifetime: if trail.is_laden { trail_seconds } else { searching_seconds },
    color: color_of(trail),
  })

  all.filter(ribbon => ribbon.age < ribbon.seconds + ribbon.lifetime)
}

fn color_of(trail: Trail) -> Rgb {
  if not trail.is_laden { return searching_color }
  if trail.parent == mother_of(nest_of(trail.parent)) { mother_color } else { laden_color }
}

// `side` runs from -1.0 to 1.0 across the ribbon, and the bird passed here `age` seconds ago.
data Point { side: F32, age: F32, progress: F32 }

// Corners go from side to side along the part that's been flown.
fn Ribbon.corner(self, number: Size, light: Light) -> (Vec2, Point) {
  progress = F32(number / 2) / segments * saturate(@age / @seconds)
  side = F32(number % 2) * 2 - 1
  half_width = max(@arc.scale(progress) * 0.45, light.pixel * 1.25)
  at = @arc.point(progress) + @arc.heading(progress).perpendicular() * (side * half_width)
  (at, Point { side, age: @age - progress * @seconds, progress })
}

fn Point.strength(self, lifetime: F32) -> F32 {
  fading = smoothstep(lifetime, 0, @age) * 0.7 + exp(@age * -1.2) * 0.9
  ends = smoothstep(0, 0.06, @progress) * smoothstep(1, 0.97, @progress)
  fading * ends * saturate(1 - abs(@side))
}

pub fn draw(edit pass: RenderPass, ribbons: Buffer<Ribbon>, light: Light) {
  camera = pass.camera
  pass.draw(
    :triangle_strip,
    segments * 2 + 2,
    ribbons.size,
    :add,
    (number, k) => {
      ribbon = try ribbons.items().get(k)
      (at, point) = ribbon.corner(number, light)
      (camera.project(at), (point, ribbon.color, ribbon.lifetime))
    },
    (_, (point, color, lifetime), _) => color.with_alpha(point.strength(lifetime)),
  )
}
