// The settings that apply to the whole vehicle.
import ../rules/sight { Viewer }
import ../state/editor { change_setup }
import ./amps_field { AmpsField }

pub view SetupForm() {
  live setup = editor.design.setup

  <div class="fields two">
    <label class="double">
      "Unit, for the printout"
      <input
        placeholder="Such as Plow 14"
        value={@setup.unit}
        on.change={change_setup(it => it.unit = value.trim())}
      />
    </label>

    <h3 class="double">"The flasher"</h3>
    <label>
      "Loop (ticks)"
      <input
        type="number"
        value={editor.design.length}
        on.change={editor.change(editor.saved.resized(value))}
      />
    </label>
    <label>
      "One tick (ms)"
      <input
        type="number"
        value={@setup.tick_ms}
        on.change={change_setup(it => it.tick_ms = value)}
      />
    </label>
    <small class="double muted">
      "A shorter loop cuts the end off every track, and a longer one adds dark ticks."
    </small>

    <h3 class="double">"Your limits"</h3>
    <label>
      "Longest gap (ticks)"
      <input
        type="number"
        value={@setup.gap_limit}
        on.change={change_setup(it => it.gap_limit = value)}
      />
    </label>
    <AmpsField
      label="Peak current (A)"
      current={@setup.current_limit}
      on.change={change_setup(it => it.current_limit = value)}
    />

    <h3 class="double">"The walk around"</h3>
    <label>
      "Viewer"
      <select value={@setup.walk.viewer} on.change={change_setup(it => it.walk.viewer = value)}>
        for viewer in Viewer.all { <option value={viewer.name}>{viewer.label}</option> }
      </select>
    </label>
    <label>
      "Distance (m)"
      <input
        type="number"
        value={@setup.walk.distance}
        on.change={change_setup(it => it.walk.distance = value)}
      />
    </label>
    <small class="double muted">
      "Every check is made from this distance, "
      "with the eye {@setup.walk.viewer.eye_height} cm above the road."
    </small>
  </div>
}
