// The street around the vehicle, which gives a sense of walking and hides nothing.
import ./camera { Camera, Vector }

const skyline_distance = 300.0

fn on_road(x: (F64, F64), y: (F64, F64)) -> List<Vector> {
  [(x.0, y.0), (x.1, y.0), (x.1, y.1), (x.0, y.1)].map(it => Vector { x: it.0, y: it.1 })
}

const whole_street = (-skyline_distance, skyline_distance)

pub const roadway: List<List<Vector>> = [on_road(whole_street, (-6.4, 2.6))]

pub const markings: List<List<Vector>> = List.filled_by(
  30,
  i => on_road((F64(i * 6 - 90), F64(i * 6 - 87)), (-2.1, -1.95)),
) + [on_road(whole_street, (2.1, 2.25)), on_road(whole_street, (-6.05, -5.9))]

// A flat shape on the skyline, between two bearings and two heights.
fn upright(degrees: (F64, F64), z: (F64, F64)) -> List<Vector> {
  [(degrees.0, z.0), (degrees.1, z.0), (degrees.1, z.1), (degrees.0, z.1)].map(it => {
    angle = it.0.to_radians()
    Vector { x: skyline_distance * angle.cos(), y: skyline_distance * angle.sin(), z: it.1 }
  })
}

// The remainders here only make the skyline look irregular.
fn floors(building: Int) -> Int { 2 + building * building * 7 % 11 }

pub const buildings = List.filled_by(
  120,
  i => upright((F64(i * 3), F64(i * 3) + 2.6 + F64(i % 2)), (0.0, F64(floors(i) * 3 + 2))),
)

pub const windows = List.filled_by(480, i => {
  left = F64(i / 4 * 3) + 0.3 + F64(i % 4) * 0.55
  sill = F64(i * 37 % 23 % floors(i / 4) * 3 + 2)
  upright((left, left + 0.22), (sill, sill + 1.3))
})

pub fn path(shapes: [List<Vector>], camera: Camera) -> Text {
  shapes.map(corners => camera.path(corners)).join("")
}
