// Four files share each press of the pointer. They act in this order.
//
// As it goes down:
// 1. double_clicks drops it if it's the second half of a double click on a button that has gone.
//    No control hears it then.
// 2. scrolling keeps the page from getting shorter, whatever the press goes on to change.
// 3. On a picture or a track, drags has entries take what's being typed, and then opens a draft.
// 4. At the mousedown, which comes after the pointerdown, double_clicks looks again, since only now
//    has the browser counted the clicks. If it drops the press, it cancels the drag from step 3.
// 5. On a button or a switch, entries leaves the focus in the field that's being typed in.
//
// As it comes up:
// 6. drags saves the draft, when the page calls `drags.end`.
// 7. entries takes the entry that waited in step 5.
// 8. double_clicks notes which button is clicked, for the next step 1, and then that button works.
//
// A finger sends its mousedown only as it lifts from a tap, so its steps 4 and 5 come after 6.
import ./double_clicks
import ./entries
import ./scrolling

// double_clicks and scrolling listen on the window as an event comes in, so they hear it before any
// control does. entries listens on the document, after the controls. drags hears from the views.
pub fn listen() {
  double_clicks.listen()
  entries.listen()
  scrolling.listen()
}
