import ../rules/design { max_lamps }
import ../rules/fitting { Fitting }
import ../rules/vehicle { Pose, Scene, Truck }
import ./outline { from_side }
import ./plan_layout
import ./plan_shapes { from_above }
import ./sheet_pictures { side_frame, top_frame }

fn expect_readable(places: [Dot], frame: Frame) {
  callouts = lay_out(List.filled_by(places.size, i => (i, places[i])), frame)
  expect callouts.map(it => it.place) == places
  for callout in callouts {
    others = callouts.filter(it => it.lamp != callout.lamp)
    expect frame.has_room_at(callout.disc)
    expect others.all(it => it.disc.distance_to(callout.disc) > frame.radius * 2.0)
    expect others.all(it => it.place.distance_to(callout.disc) > frame.radius * 2.0)
    if others.all(it => it.place.distance_to(callout.place) > frame.radius * 2.5) {
      expect not callout.is_moved()
    }
  }
}

test "no number covers another, or another's lamp, and one with room to spare stays on its own" (
  fittings: [Fitting; max_lamps],
  pose: Pose,
) {
  (lowered, posed) = (Scene(Truck(:plow), :lowered), Scene(Truck(:plow), pose))

  // Drawing them all toward the first makes crowds of every size.
  for shrink in [1, 2, 5, 20, 1000] {
    first = fittings[0]
    crowded = fittings.map(it => Fitting {
      ..it,
      x: first.x + (it.x - first.x) / shrink,
      y: first.y + (it.y - first.y) / shrink,
      z: first.z + (it.z - first.z) / shrink,
    })

    expect_readable(crowded.map(it => from_above(it.place(posed))), plan_layout.frame)
    expect_readable(crowded.map(it => from_above(it.place(lowered))), top_frame)
    expect_readable(crowded.map(it => from_side(it.place(lowered))), side_frame)
  }
}
