// One lamp's row among the tracks.
import ../rules/design { Lamp }
import ../rules/sight
import ../state/viewer
import ./strips
import ./words

pub view LampTrack(index: Size, lamp: Lamp) {
  live sight_of_lamp = sight.of(lamp.fitting, viewer.scene, viewer.eye)

  <div class="lane" data-lamp={index + 1}>
    <span class="lane-name">
      <span class="lamp-number">"{index + 1}"</span>
      <span class="name">{lamp.name}</span>
      if lamp.link is some(link) {
        <span class="link-tag" title="Link {link.label}">{link.label}</span>
      }
      <small class="sight" class.clear={@sight_of_lamp is :clear}>
        {words.for_sight(@sight_of_lamp)}
      </small>
    </span>
    <div class="lane-strip">
      <strips.Flashes lit={lamp.track.played()} is_dimmed={@sight_of_lamp is not :clear}/>
    </div>
  </div>
}
