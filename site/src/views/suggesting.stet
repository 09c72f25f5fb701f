// Offers better offsets, and shows what they'd change before they're applied.
import fields
import icons { Icon }
import extra/data_table { column }
import widgets/dialog
import ../rules/current
import ../rules/design { Design }
import ../rules/suggestion
import ../rules/survey
import ../rules/vehicle { Pose }
import ../state/editor
import ./strips
import ./words

pub view SuggestButton() {
  var is_open = false

  <button class="primary" on.click={@is_open = true}>
    <Icon name={icons.zap}/>"Suggest offsets"
  </button>
  if @is_open {
    <Suggestion before={editor.saved} on.close={@is_open = false}/>
  }
}

view Suggestion(before: Design, on.close) {
  // This follows the design, so it can't go stale if another tab changes that.
  live suggested = suggestion.for_design(before)

  fn apply(after: Design) {
    editor.change(after)
    on.close()
  }

  <dialog.Dialog class="suggestion" aria-label="Suggested offsets" on.close={on.close()}>
    if @suggested is some(after) {
      <h2>"Lower the peak by {words.amps(current.peak(before) - current.peak(after))}"</h2>
      <p class="muted">
        "Only offsets change. Linked lamps move together, "
        "and nowhere on the walk does the longest gap grow past your limit."
      </p>
      <Pins design={before}/>
      <div class="comparison">
        <Outcome title="Now" design={before} top={current.peak(before)}/>
        <Outcome title="Suggested" design={after} top={current.peak(before)}/>
      </div>
      <Moves before={before} after={after}/>
      <footer class="row">
        <button class="end" on.click={on.close()}>"Keep mine"</button>
        <button class="primary" autofocus on.click={apply(after)}>"Apply offsets"</button>
      </footer>
    } else {
      <h2>"No lower peak was found"</h2>
      <p class="muted">
        "The search found nothing under {words.amps(current.peak(before))} that keeps linked lamps together "
        "and lets no spot's longest gap grow past your limit. "
        "Shorter flashes or fewer links would give it more room."
      </p>
      <Pins design={before} advice="Unpinning one may help."/>
      <footer class="row"><button class="end" on.click={on.close()}>"Close"</button></footer>
    }
  </dialog.Dialog>
}

view Pins(design: Design, advice: Str = "") {
  live pinned = design.lamps.filter(lamp => lamp.is_pinned)
  live keeps_others_still =
    design.lamps.any(lamp => not lamp.is_pinned and @pinned.any(it => it.is_linked_to(lamp)))

  if @pinned.is_empty() { return }

  <p class="pins">
    <b>"Pinned: "</b>"{words.for_pins(design)}."
    if @keeps_others_still { " A lamp that's linked to a pinned one stays as it is too." }
    if not advice.is_empty() { " {advice}" }
  </p>
}

view Outcome(title: Str, design: Design, top: Int) {
  <div class="outcome">
    <h3>"{title} "<b>{words.amps(current.peak(design))}</b></h3>
    <div class="chart"><strips.CurrentBars design={design} top={top}/></div>
    for pose in Pose.all {
      spots = survey.all_around(design, pose)
      <p>"Longest gap, {pose.label.lower_ascii()} "<b>{words.for_gap(survey.darkest(spots))}</b></p>
    }
  </div>
}

pub data Move { number: Int, name: Text, link: Text, from: Int, to: Int }
pub Move is fields.Fields

const columns: List<data_table.Column> = [
  column("number", "Lamp"), column("name", "Name"), column("link", "Link"),
  column("from", "Offset now"), column("to", "Suggested"),
]

view Moves(before: Design, after: Design) {
  live moves = List.filled_by(before.lamps.size, i => Move {
    number: i + 1,
    name: before.lamps[i].name,
    link: before.lamps[i].link?.label else "–",
    from: before.lamps[i].track.offset,
    to: after.lamps[i].track.offset,
  })

  live table = data_table.table(@moves.filter(it => it.from != it.to), it => "{it.number}", columns)

  <data_table.Table table={@table} label="Offsets that change" cards={false}/>
}
