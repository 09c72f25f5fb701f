// Colors a vehicle's faces, and adds the windows, ribs and hubs that make it recognizable.
import ../rules/parts { Finish, Part }
import ./camera { Camera, Vector }
import ./faces { Face }
import ./hiding

pub data Color { hue: Int, saturation: Int, lightness: F64 }
pub data Patch { path: Text, color: Color }

table color_of(finish: Finish) -> Color {
  :paint or :glass => Color { hue: 212, saturation: 20, lightness: 58.0 }
  :ribbed          => Color { hue: 208, saturation: 38, lightness: 38.0 }
  :steel           => Color { hue: 218, saturation: 14, lightness: 27.0 }
  :tire            => Color { hue: 220, saturation: 14, lightness: 11.0 }
  :blade or :brush => Color { hue: 10, saturation: 52, lightness: 40.0 }
  :piece           => Color { hue: 150, saturation: 22, lightness: 42.0 }
}

const window_color = Color { hue: 212, saturation: 50, lightness: 15.0 }
const moonlight = Vector { x: 0.45, y: 0.2, z: 0.87 }

pub fn vehicle(parts: [Part], camera: Camera) -> List<Patch> {
  var patches = List<Patch>()
  for face in faces.in_painting_order(parts.filter(part => not part.is_piece()), camera) {
    brightness = brightness_of(face)
    patches.push(Patch {
      path: camera.path(face.corners),
      color: color_of(face.finish).times(brightness),
    })

    if trim(face) is some((shapes, color)) {
      path = shapes.map(corners => camera.path(corners)).join("")
      patches.push(Patch { path, color: color.times(brightness) })
    }
  }

  for showing in hiding.pieces_from(parts, camera.eye).flat_map(it => it) {
    patches.push(Patch {
      path: showing.scraps.map(corners => camera.path(corners)).join(""),
      color: color_of(:piece).times(brightness_of(showing.face)),
    })
  }

  patches
}

fn brightness_of(face: Face) -> F64 { 0.78 + 0.36 * face.outward.dot(moonlight) }

fn Color.times(self, brightness: F64) -> Color {
  Color { ..self, lightness: @lightness * brightness }
}

fn trim(face: Face) -> (List<List<Vector>>, Color)? {
  is_side = face.outward.y != 0.0
  match face.finish {
    :glass if face.outward.z.abs() < 0.9 => ([shrunk(face, 0.8)], window_color)
    :tire if is_side => ([shrunk(face, 0.5)], color_of(:steel).times(1.5))
    :ribbed => (panels(face, if is_side { 5 } else { 3 }), color_of(:ribbed).times(0.8))
    :blade | :brush => (panels(face, 8), color_of(:blade).times(0.85))
    else => none
  }
}

fn shrunk(face: Face, scale: F64) -> List<Vector> {
  var middle = Vector {}
  for corner in face.corners { middle += corner / F64(face.corners.size) }

  face.corners.map(corner => middle.toward(corner, scale))
}

// A row of recessed panels along a face that has four corners. A narrow face has none.
fn panels(face: Face, count: Int) -> List<List<Vector>> {
  [a, b, c, d] = face.corners else return []
  if min((b - a).dot(b - a), (d - a).dot(d - a)) < 0.1 { return [] }

  List.filled_by(count, i => {
    (from, to) = ((F64(i) + 0.1) / F64(count), (F64(i) + 0.9) / F64(count))
    [(from, 0.1), (to, 0.1), (to, 0.9), (from, 0.9)].map(
      ((along, up)) => a.toward(b, along).toward(d.toward(c, along), up)
    )
  })
}
