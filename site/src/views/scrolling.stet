// A page that gets shorter while it's scrolled to the bottom would jump from under the pointer, as
// when picking a lamp puts away a long list of findings. So a press keeps it at the length it
// needs.
//
// presses.stet says how this shares a press with the other files.
import browser

// In pixels.
pub var least_height = 0.0

pub fn listen() {
  window.on_pointerdown(_ => keep_length(), capture: true)

  // A mouse's press on a picture takes any entry before the press itself is heard.
  window.on_change(_ => keep_length(), capture: true)
}

fn keep_length() { @least_height = window_bottom() }

// How far down the page the window reaches, or 0 if it's at the top and so can't jump.
fn window_bottom() -> F64 {
  if window.scroll_y <= 0.0 { return 0.0 }
  min(window.scroll_y + F64(window.inner_height), F64(document.document_element.scroll_height))
}

// The spare room goes as it's scrolled out of sight, or once the window's size changes.
task give_back {
  run while @least_height > 0.0

  window.on_scroll(_ => @least_height = min(@least_height, window_bottom()))
  await Window.wait_for(["resize"])
  @least_height = 0.0
}
