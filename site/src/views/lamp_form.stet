// The selected lamp's settings.
import icons { Icon }
import ../rules/design { Lamp, Link }
import ../rules/fitting {
  Fitting, highest_reach, last_bearing, longest_reach, narrowest_beam, widest_beam, widest_reach,
}
import ../rules/mounting
import ../rules/placing
import ../rules/track { Preset, Track }
import ../state/editor { change_lamp }
import ./number_field { AmpsField, NumberField }
import ./side_view { SideView }
import ./words

pub view LampForm(index: Size) {
  lamp = editor.design.lamps.get(index) else return

  <div class="fields">
    <label class="double">
      "Name of lamp {index + 1}"
      <input value={lamp.name} on.change={change_lamp(index, it => it.name = value.trim())}/>
    </label>
    <AmpsField
      label="Draw (A)"
      current={lamp.draw}
      on.accept={change_lamp(index, it => it.draw = value)}
    />
  </div>
  <SideView index={index} fitting={lamp.fitting}/>
  <Mounting index={index} fitting={lamp.fitting}/>
  <Warnings index={index} lamp={lamp}/>
  <Beam index={index} fitting={lamp.fitting}/>
  <Timing index={index} lamp={lamp}/>
  <Buttons index={index}/>
}

view Mounting(index: Size, fitting: Fitting) {
  <div class="fields">
    <NumberField
      label="Ahead (cm)"
      number={fitting.x}
      range={(-longest_reach, longest_reach)}
      unit=" cm"
      on.accept={change_lamp(index, it => it.fitting.x = value)}
    />
    <NumberField
      label="Right (cm)"
      number={fitting.y}
      range={(-widest_reach, widest_reach)}
      unit=" cm"
      on.accept={change_lamp(index, it => it.fitting.y = value)}
    />
    <NumberField
      label="Height (cm)"
      number={fitting.z}
      range={(0, highest_reach)}
      unit=" cm"
      on.accept={change_lamp(index, it => it.fitting.z = value)}
    />
  </div>
  <label>
    <input
      type="checkbox"
      role="switch"
      checked={fitting.rides_body}
      on.change={change_lamp(index, it => it.fitting.rides_body = checked)}
    />
    "Tips with the body"
  </label>
}

view Warnings(index: Size, lamp: Lamp) {
  live support = placing.nearest_part(lamp.fitting, editor.truck)

  for i, problem in mounting.problems(lamp.fitting, editor.truck) key i {
    <p class="alert warning" role="status">{words.for_problem_in_form(problem, index, lamp)}</p>
  }
  if @support.tips != lamp.fitting.rides_body {
    <p class="alert warning" role="status">{words.for_nearest_part(@support)}</p>
  }
}

view Beam(index: Size, fitting: Fitting) {
  <div class="fields">
    <NumberField
      label="Beam (°)"
      number={fitting.beam}
      range={(narrowest_beam, widest_beam)}
      unit="°"
      on.accept={change_lamp(index, it => it.fitting.beam = value)}
    />
    <NumberField
      label="Aim (°)"
      number={fitting.aim}
      range={(0, last_bearing)}
      unit="°"
      wraps
      disabled={fitting.beam == 360}
      on.accept={change_lamp(index, it => it.fitting.aim = value)}
    />
    <small class="muted">
      if fitting.beam == 360 { "It shines every way." } else { "0° is ahead, 90° is right." }
    </small>
  </div>
}

view Timing(index: Size, lamp: Lamp) {
  live length = lamp.track.length()

  fn choose(preset: Preset?) {
    chosen = preset else return
    change_lamp(index, it => it.track = chosen.track(it.track.length(), offset: it.track.offset))
  }

  <div class="fields">
    <label>
      "Pattern"
      <select value={lamp.track.preset()} on.change={choose(value)}>
        <option value="" disabled>"Custom"</option>
        for preset in Preset.all.filter(it => it.fits(@length)) {
          <option value={preset.name}>{preset.label}</option>
        }
      </select>
    </label>
    <NumberField
      label="Offset (ticks)"
      number={lamp.track.offset}
      range={(0, @length - 1)}
      unit=" ticks"
      wraps
      data-tip="Delays this lamp alone, even if it's linked"
      on.accept={change_lamp(index, it => it.track = Track { ..it.track, offset: value })}
    />
    <label>
      "Link"
      <select
        data-tip="Lamps that share a link slide together, and suggestions keep them in step"
        value={lamp.link}
        on.change={change_lamp(index, it => it.link = value)}
      >
        <option value="">"None"</option>
        for link in Link.all { <option value={link.name}>{link.label}</option> }
      </select>
    </label>
  </div>
  <label>
    <input
      type="checkbox"
      role="switch"
      data-tip="Suggest offsets leaves this lamp where it is, and any that are linked to it"
      checked={lamp.is_pinned}
      on.change={change_lamp(index, it => it.is_pinned = checked)}
    />
    "Pin offset"
  </label>
}

view Buttons(index: Size) {
  fn add_twin() {
    editor.change(placing.with_twin(editor.saved, index))
    editor.select(editor.saved.lamps.size - 1)
  }

  fn remove() {
    editor.change(editor.saved.without_lamp(index))
    editor.select(none)
  }

  <div class="row">
    <button
      class="small"
      disabled={not placing.has_room(editor.design)}
      data-tip="Adds a twin on the other side, half a loop later"
      on.click={add_twin()}
    >
      <Icon name={icons.copy_plus}/>"Mirror"
    </button>
    <button class="small ghost end" on.click={remove()}>
      <Icon name={icons.trash_2}/>"Remove"
    </button>
  </div>
}
