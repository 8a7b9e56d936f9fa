// Rings that pick out what the viewer is pointing at or following, and where to sow.
import shading { Vec2, gray, rgb }
import ../life/forest { Forest }
import ../life/hillside { FigTree, NestTree }
import ../rules/ledger { father_of, mother_of }
import ./effects { Ring, ripen_color, strip_color }

const sow_color = rgb(0.3, 1.4, 1.1)
const place_color = rgb(0.4, 1.6, 0.02)

pub fn around_fig_tree(tree: FigTree, will_ripen: Bool) -> Ring {
  color = if will_ripen { ripen_color } else { strip_color }
  Ring { at: tree.crown, radius: (tree.crown_size().x + 10) * tree.scale, color: color * 0.6 }
}

pub fn around_crown(tree: NestTree) -> Ring {
  Ring { at: tree.crown, radius: 32 * tree.scale, color: sow_color }
}

pub fn places_to_sow(forest: Forest) -> List<Ring> {
  forest.stranglers.places_to_sow(forest.hillside).map(nest => {
    tree = forest.hillside.nest_trees[nest]
    Ring { at: tree.crown, radius: 21 * tree.scale, color: place_color }
  })
}

pub fn around_nest(tree: NestTree) -> Ring {
  Ring { at: tree.hollow, radius: 27 * tree.scale, color: gray(1.4) }
}

// `pixel` is how much of the forest one of the window's pixels covers.
pub fn pointer_at(place: Vec2, pixel: F32) -> Ring {
  Ring { at: place, radius: 5 * pixel, color: gray(3) }
}

// The nest, and each parent that's away from it.
pub fn around_family(forest: Forest, nest: Size) -> List<Ring> {
  var rings: List<Ring> = [around_nest(forest.hillside.nest_trees[nest])]
  for parent in [father_of(nest), mother_of(nest)] {
    bird = forest.birds[parent]
    if bird.is_home(forest.time) { continue }
    (arc, progress) = (bird.flight.arc, bird.flight.progress(forest.time))
    rings.push(Ring { at: arc.point(progress), radius: 16 * arc.scale(progress), color: gray(1) })
  }

  rings
}
