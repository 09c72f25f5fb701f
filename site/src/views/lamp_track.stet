// One lamp's row among the tracks, where its flashes are painted.
import icons { Icon }
import ../rules/design { Lamp }
import ../rules/sight
import ../rules/track { Tick }
import ../state/editor
import ../state/playback
import ../state/viewer
import ./drags
import ./strips
import ./words

pub view LampTrack(index: Size, lamp: Lamp) {
  live seen = sight.of(lamp.fitting, viewer.scene, viewer.eye)

  <div class="lane" class.selected={editor.selected == index} data-lamp={index + 1}>
    <button
      class="lane-name plain"
      aria-label="Lamp {index + 1}: {lamp.name}"
      aria-description={if lamp.is_pinned { "Offset pinned" } else { none }}
      on.click={editor.select(index)}
    >
      <span class="lamp-number">"{index + 1}"</span>
      <span class="name">{lamp.name}</span>
      if lamp.link is some(link) {
        <span class="link-tag"><Icon name={icons.link}/>{link.label}</span>
      }
      if lamp.is_pinned { <span class="pin"><Icon name={icons.pin}/></span> }
      <small class="sight" class.clear={@seen is :clear}>{words.for_sight(@seen)}</small>
    </button>
    <Painter index={index} lamp={lamp} is_dimmed={@seen is not :clear}/>
    <span class="slide">
      <Slide index={index} lamp={lamp} ticks={-1}/>
      <Slide index={index} lamp={lamp} ticks={1}/>
    </span>
  </div>
}

// A stroke that begins on a dark tick lights all that it covers, and one on a lit tick darkens
// them.
view Painter(index: Size, lamp: Lamp, is_dimmed: Bool) {
  var stroke_start: Tick? = none

  fn tick_under(event: PointerEvent) -> Tick {
    length = editor.saved.length
    (event.x / event.width * F64(length)).floor().to_int_clamped(0, length - 1)
  }

  fn begin(event: PointerEvent) {
    if not await drags.begin(event) { return }
    @stroke_start = tick_under(event)
    extend(event)
  }

  fn extend(event: PointerEvent) {
    if not drags.is_by(event) { return }
    start = @stroke_start else return
    end = tick_under(event)
    drags.change_lamp(index, it => {
      it.track = it.track.painted(min(start, end), max(start, end), not it.track.is_lit(start))
    })
  }

  fn flip(tick: Tick) {
    editor.change_lamp(
      index,
      it => it.track = it.track.painted(tick, tick, not it.track.is_lit(tick)),
    )
  }

  <div
    class="lane-strip"
    role="application"
    tabindex="0"
    aria-label="Track {index + 1}"
    aria-describedby="track-keys"
    on.pointerdown={await begin(event)}
    on.pointermove={extend(event)}
    on.keydown.left.prevent={playback.pause_at(playback.tick - 1)}
    on.keydown.right.prevent={playback.pause_at(playback.tick + 1)}
    on.keydown.enter={flip(playback.tick)}
  >
    <strips.Flashes lit={lamp.track.played()} is_dimmed={is_dimmed}/>
  </div>
}

view Slide(index: Size, lamp: Lamp, ticks: Int) {
  live way = if ticks < 0 { "earlier" } else { "later" }
  live company = if lamp.link is some(link) { ", with the rest of link {link.label}" } else { "" }

  <button
    class="plain"
    aria-label="Slide lamp {index + 1} {@way}"
    data-tip="One tick {@way}{@company}"
    on.click={editor.change(editor.saved.slid(index, ticks))}
  >
    <Icon name={if ticks < 0 { icons.chevron_left } else { icons.chevron_right }}/>
  </button>
}
