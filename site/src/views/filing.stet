// The page keeps one design for each kind of vehicle, and files keep the rest of the fleet's.
import browser
import icons { Icon }
import json
import uploads
import widgets/menus
import widgets/toasts
import ../rules/design { Design }
import ../rules/stock
import ../state/editor
import ./words

action open_file(file: File) {
  queue if running

  text = await Files.read_text(file)
  opened = json.try_decode<Design>(text else "") else {
    toasts.show("That isn't a design saved by this page, so nothing was changed.", kind: :error)
    return
  }

  editor.choose_vehicle(opened.vehicle)
  replace_design(opened, "Opened {words.title(opened)}.")
}

fn replace_design(next: Design, news: Str) {
  toasts.show(if next == editor.saved { news } else { "{news} Undo brings back what was there." })
  editor.change(next)
  editor.select(none)
  editor.pick_piece(none)
  editor.show_pane(:findings)
}

fn save_file() {
  Files.download(File([json.encode(editor.saved)], "{words.title(editor.saved)} lamps.json"))
}

pub view FileButtons() {
  <uploads.FileButton
    class="ghost"
    accept=".json"
    multiple={false}
    on.files={for file in value { open_file(file) }}
  >
    <Icon name={icons.folder_open}/>"Open"
  </uploads.FileButton>
  <button class="ghost" on.click={save_file()}><Icon name={icons.download}/>"Save file"</button>
  <menus.Menu class="ghost">
    view label() { <Icon name={icons.rotate_ccw}/>"Start over" }
    <menus.MenuItem
      on.click={replace_design(stock.for_vehicle(editor.vehicle), "The stock design is back.")}
    >
      "With the stock design"
    </menus.MenuItem>
    <menus.MenuItem
      on.click={replace_design(Design { ..editor.saved, lamps: [] }, "The lamps are gone.")}
    >
      "With no lamps"
    </menus.MenuItem>
  </menus.Menu>
}
