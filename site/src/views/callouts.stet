// Where a picture puts its lamps' numbers. Each is on its lamp, unless that's too close to another.
// Then it moves out to a free place, and a line leads back to a dot where the lamp is.
import ./plan_shapes { Dot }

// What a picture takes in, and how large its numbers' discs are.
pub data Frame { left: F64, top: F64, width: F64, height: F64, radius: F64 }

pub fn Frame.view_box(self) -> Text { "{@left} {@top} {@width} {@height}" }

fn Frame.has_room_at(self, dot: Dot) -> Bool {
  @left + @radius <= dot.x <= @left + @width - @radius
    and @top + @radius <= dot.y <= @top + @height - @radius
}

// How far apart the middles of two discs have to be, allowing for their rims.
fn Frame.spacing(self) -> F64 { @radius * 2.2 }

// `lamp` is an index in the design, `place` is where it is, and `disc` is where its number is.
pub data Callout { key lamp: Int, place: Dot, disc: Dot }

pub fn Callout.is_moved(self) -> Bool { @disc != @place }

pub fn lay_out(lamps: [(Int, Dot)], frame: Frame) -> List<Callout> {
  var callouts = lamps.map(((lamp, place)) => Callout { lamp, place, disc: place })
  for i, (_, place) in lamps {
    crowd = lamps.map(it => it.1).filter(it => it.distance_to(place) < frame.spacing())
    if crowd.size > 1 { callouts[i].disc = free_place(place, crowd, callouts, frame) }
  }

  callouts
}

// The nearest place where a disc covers no lamp and no other disc. One that also keeps the lines
// clear of the discs is worth going a few rings further for.
fn free_place(place: Dot, crowd: [Dot], callouts: [Callout], frame: Frame) -> Dot {
  for (rings, must_be_tidy) in [(8, true), (40, false)] {
    for ring in 0..rings {
      for disc in ring_round(place, crowd, ring, frame) {
        is_free = frame.has_room_at(disc)
          and callouts.all(
            it => min(it.place.distance_to(disc), it.disc.distance_to(disc)) >= frame.spacing()
          )

        if is_free and (not must_be_tidy or is_tidy(place, disc, callouts, frame)) { return disc }
      }
    }
  }

  panic("sixteen lamps can't fill a picture")
}

// Places every 10° round a lamp, starting with those that are away from the rest of its crowd. The
// first ring is long enough for all of their discs.
fn ring_round(place: Dot, crowd: [Dot], ring: Int, frame: Frame) -> List<Dot> {
  count = F64(crowd.size)
  middle = Dot { x: crowd.sum(it => it.x) / count, y: crowd.sum(it => it.y) / count }
  away = F64(middle.bearing_to(place))
  distance = frame.spacing() * (max(1.2, count / 4.0) + F64(ring) / 2.0)
  List.filled_by(36, i => {
    turn = F64((i + 1) / 2 * 10)
    place.toward(if i % 2 == 0 { away - turn } else { away + turn }, distance)
  })
}

// Whether this disc would be off every line, and its own line would pass under no disc.
fn is_tidy(place: Dot, disc: Dot, callouts: [Callout], frame: Frame) -> Bool {
  callouts.all(other => {
    is_in_crowd = not other.is_moved() and other.place.distance_to(place) < frame.spacing()
    distance_to_line(disc, other.place, other.disc) > frame.radius
      and (is_in_crowd or distance_to_line(other.disc, place, disc) > frame.radius)
  })
}

fn distance_to_line(dot: Dot, from: Dot, to: Dot) -> F64 {
  if from == to { return dot.distance_to(from) }
  (x, y) = (to.x - from.x, to.y - from.y)
  share = (((dot.x - from.x) * x + (dot.y - from.y) * y) / (x * x + y * y)).clamp(0.0, 1.0)
  dot.distance_to(Dot { x: from.x + share * x, y: from.y + share * y })
}
