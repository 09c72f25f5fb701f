// The settings that apply to the whole vehicle.
import ../rules/design { longest_tick, shortest_tick }
import ../rules/sight { Viewer, furthest_walk, nearest_walk }
import ../rules/track { max_ticks, min_ticks }
import ../state/editor { change_setup }
import ./number_field { AmpsField, NumberField }

pub view SetupForm() {
  live setup = editor.design.setup

  <div class="fields two">
    <label class="double">
      "Unit, for the printout"
      <input
        placeholder="Such as Plow 14"
        value={@setup.unit}
        on.change={change_setup(it => it.unit = value.trim())}
      />
    </label>

    <h3 class="double">"The flasher"</h3>
    <NumberField
      label="Loop (ticks)"
      number={editor.design.length}
      range={(min_ticks, max_ticks)}
      unit=" ticks"
      on.accept={editor.change(editor.saved.resized(value))}
    />
    <NumberField
      label="One tick (ms)"
      number={@setup.tick_ms}
      range={(shortest_tick, longest_tick)}
      unit=" ms"
      on.accept={change_setup(it => it.tick_ms = value)}
    />
    <small class="double muted">
      "A shorter loop cuts the end off every track, and a longer one adds dark ticks."
    </small>

    <h3 class="double">"Your limits"</h3>
    <NumberField
      label="Longest gap (ticks)"
      number={@setup.gap_limit}
      range={(0, max_ticks)}
      unit=" ticks"
      on.accept={change_setup(it => it.gap_limit = value)}
    />
    <AmpsField
      label="Peak current (A)"
      current={@setup.current_limit}
      on.accept={change_setup(it => it.current_limit = value)}
    />

    <h3 class="double">"The walk around"</h3>
    <label>
      "Viewer"
      <select value={@setup.walk.viewer} on.change={change_setup(it => it.walk.viewer = value)}>
        for viewer in Viewer.all { <option value={viewer.name}>{viewer.label}</option> }
      </select>
    </label>
    <NumberField
      label="Distance (m)"
      number={@setup.walk.distance}
      range={(nearest_walk, furthest_walk)}
      unit=" m"
      on.accept={change_setup(it => it.walk.distance = value)}
    />
    <small class="double muted">
      "Every check is made from this distance, "
      "with the eye {@setup.walk.viewer.eye_height} cm above the road."
    </small>
  </div>
}
