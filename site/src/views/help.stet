import icons { Icon }
import widgets/dialog
import widgets/shortcuts
import ../rules/equipment { max_pieces }
import ./keys

pub view HelpButton() {
  var is_open = false

  <button class="ghost" on.click={@is_open = true}><Icon name={icons.info}/>"Help"</button>
  if @is_open {
    <dialog.Dialog aria-label="How it works" on.close={@is_open = false}>
      <header class="row">
        <h2>"How it works"</h2>
        <button class="end" on.click={@is_open = false}>"Close"</button>
      </header>
      <ol>
        <li>
          <b>"Equip the truck. "</b>
          "In the Equipment tab, switch off the parts that this truck doesn't have, "
          "and add up to {max_pieces} pieces, such as a cab shield or a sign. "
          "A piece is a box: type its rear, left, bottom corner, measured as a lamp's place is, and its size. "
          "It blocks light and holds lamps as any part does, "
          "and has to touch a part or a held piece that moves as it does. "
          "Nothing checks whether the rising body strikes it."
        </li>
        <li>
          <b>"Place the lamps. "</b>
          "Double-click the outline to add one, drag it to move it, and turn its white handle to aim it. "
          "The white arc is where it can be seen from. Drag on the side view to set its height."
        </li>
        <li>
          <b>"Paint their flashes. "</b>
          "Drag along a track, or use the arrow keys and Enter. Lamps that share a link slide together."
        </li>
        <li>
          <b>"Walk around. "</b>
          "Drag the eye round the ring, which is thickest where the dark lasts longest. "
          "The dashed circle is your limit. "
          "A lamp counts only when it's lit, facing the viewer and unobstructed. "
          "Try it with the body raised."
        </li>
        <li>
          <b>"Pin what's already programmed. "</b>
          "Switch on Pin offset in the Lamp tab, and Suggest offsets leaves that lamp's offset as it is, "
          "along with any lamps that are linked to it. You can still change it yourself."
        </li>
        <li><b>"Lower the peak. "</b>"Apply the suggested offsets, and print the settings."</li>
      </ol>
      <shortcuts.Sheet commands={keys.commands}/>
    </dialog.Dialog>
  }
}
