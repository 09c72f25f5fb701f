// A flash pattern editor for a work truck's amber lamps.
import widgets/tabs
import widgets/toasts
import widgets/tooltips
import ./views/drags
import ./views/keys
import ./views/plan { Plan }
import ./views/presses
import ./views/preview { Preview }
import ./views/scrolling
import ./views/sidebar { Sidebar }
import ./views/top_bar { TopBar }
import ./views/tracks { Tracks }

view Page() {
  // A drag ends here, since the element that it began on may have gone by then.
  <main
    class="dark"
    style.min-height="{scrolling.least_height}px"
    on.mount={presses.listen()}
    on.keydown={keys.press(event)}
    on.pointerup={drags.end(event)}
    on.pointercancel={if drags.is_by(event) { drags.cancel() }}
  >
    <TopBar/>
    <tabs.Panel id="vehicles" class="bench">
      <Plan/>
      <Preview/>
      <Tracks/>
      <Sidebar/>
    </tabs.Panel>
    <toasts.ToastList/>
    <tooltips.Tooltips/>
  </main>
}
