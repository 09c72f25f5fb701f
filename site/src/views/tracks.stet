// The loop: a track for each lamp, and under them what the viewer sees and what's drawn.
import icons { Icon }
import ../rules/current
import ../state/editor
import ../state/playback
import ../state/viewer
import ./lamp_track { LampTrack }
import ./strips { percent }
import ./words

pub view Tracks() {
  <section class="panel tracks" aria-label="Flash tracks">
    <Transport/>
    <div class="lanes">
      <Ruler/>
      for index, lamp in editor.design.lamps key index { <LampTrack index={index} lamp={lamp}/> }
      if editor.design.lamps.is_empty() {
        <p class="empty">"There are no lamps yet. Double-click the outline to place one."</p>
      }
      <SeenLane/>
      <CurrentLane/>
      <Playhead/>
    </div>
  </section>
}

view Transport() {
  <header>
    <h2>"Flash tracks"</h2>
    <button class="small play" on.click={playback.toggle()}>
      if playback.is_playing {
        <Icon name={icons.pause}/>"Pause"
      } else {
        <Icon name={icons.play}/>"Play"
      }
    </button>
    <button class="small ghost" aria-pressed={playback.is_slow} on.click={playback.toggle_slow()}>
      "¼ speed"
    </button>
    <span id="tick" class="muted number">"Tick {playback.tick}"</span>
    <small class="hint muted">"Drag along a track to paint or erase flashes."</small>
    <span id="track-keys" hidden>
      "The left and right arrows choose a tick, and Enter flips it."
    </span>
  </header>
}

view Ruler() {
  live length = editor.design.length

  <div class="lane ruler">
    <span class="lane-name muted">"Loop of {words.ticks_and_time(@length, editor.design)}"</span>
    <div class="lane-strip">
      for tick in 0..@length by 4 { <span style.left="{percent(tick, @length)}%">"{tick}"</span> }
      <input
        type="range"
        aria-label="Tick"
        min="0"
        max={@length - 1}
        style.padding-inline="{percent(1, @length * 2)}%"
        value={playback.tick}
        on.input={playback.pause_at(value)}
      />
    </div>
  </div>
}

view SeenLane() {
  <div id="seen" class="lane total">
    <span class="lane-name">
      <b>"Seen from {viewer.bearing}°"</b><small>"gaps in ticks"</small>
    </span>
    <div class="lane-strip">
      <strips.Gaps seen={viewer.spot.seen} limit={editor.design.setup.gap_limit}/>
    </div>
  </div>
}

view CurrentLane() {
  <div id="current" class="lane total">
    <span class="lane-name">
      <b>"Current"</b>
      <small class="number">{words.amps(current.at(editor.design, playback.tick))}</small>
    </span>
    <div class="lane-strip">
      <strips.CurrentBars design={editor.design} top={current.peak(editor.design)}/>
    </div>
  </div>
}

view Playhead() {
  <div class="lane overlay">
    <div class="lane-strip">
      <div
        class="playhead"
        style.left="{percent(playback.tick, editor.design.length)}%"
        style.width="{percent(1, editor.design.length)}%"
      ></div>
    </div>
  </div>
}
