// Whether a point is buried in the truck. The warnings ask this, and so do placing and dragging. No
// line of sight depends on it, and it's only tested.
import ./solid { Point, Slope, Solid }
import ./vehicle { Scene }

// A way out from a point. It's a hair counterclockwise of (x, z), as seen from the right, and a
// hair to the left or the right as y is -1 or 1, so it never runs along a wall.
data Way { x: Slope, y: Slope, z: Slope }

// A point on a seam is in several parts at once, and is said to be in the one that lies this way.
// So a lamp that's shut under a piece is inside what the piece stands on.
const back_left_and_down = Way { x: -1, y: -1, z: -1 }

// The name of the part that a point is buried in. A point on a seam is inside no part, but it's
// buried too if every way out is filled.
pub fn part_around(scene: Scene, point: Point) -> Text? {
  if part_at(scene, point) is some(name) { return name }

  touched = scene.obstacles.filter(it => touches(it.solid, point))
  named = try touched.first_where(it => fills(it.solid, point, back_left_and_down))

  // Any wedge of air, however thin, begins at some part's edge, unless it takes up a whole side, as
  // it does beside a door. Any one way on each side finds that, and the left has just been tried.
  ways = [Way { ..back_left_and_down, y: 1 }] + touched.flat_map(it => ways_past(it.solid, point))
  if ways.all(way => touched.any(it => fills(it.solid, point, way))) { named.name } else { none }
}

fn part_at(scene: Scene, point: Point) -> Text? {
  scene.obstacles.first_where(obstacle => obstacle.solid.contains(point))?.name
}

// Whether the point is in the solid or on its surface.
fn touches(shape: Solid, point: Point) -> Bool { shape.walls.all(wall => wall.depth(point) >= 0) }

// Whether the very first step along the way is inside the solid.
fn fills(shape: Solid, point: Point, way: Way) -> Bool {
  shape.walls.all(wall => {
    inward = Int(wall.x) * way.x + Int(wall.y) * way.y + Int(wall.z) * way.z
    turning_inward = Int(wall.z) * way.x - Int(wall.x) * way.z
    (wall.depth(point), inward, turning_inward) > (0, 0, 0)
  })
}

// The ways that skim the outside of each edge of the outline that the point is on.
fn ways_past(shape: Solid, point: Point) -> List<Way> {
  edges = shape.walls.filter(wall => wall.y == 0 and wall.depth(point) == 0)
  edges.flat_map(wall => on_both_sides(-wall.z, wall.x))
}

fn on_both_sides(x: Slope, z: Slope) -> List<Way> { [Way { x, y: -1, z }, Way { x, y: 1, z }] }
