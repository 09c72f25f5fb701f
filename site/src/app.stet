// A flash pattern editor for a work truck's amber lamps.
import widgets/tabs
import widgets/toasts
import widgets/tooltips
import ./views/keys
import ./views/plan { Plan }
import ./views/preview { Preview }
import ./views/sidebar { Sidebar }
import ./views/top_bar { TopBar }
import ./views/tracks { Tracks }

view Page() {
  <main class="dark" on.keydown={keys.press(event)}>
    <TopBar/>
    <tabs.Panel id="vehicles" class="bench">
      <Plan/>
      <Preview/>
      <Tracks/>
      <Sidebar/>
    </tabs.Panel>
    <toasts.ToastList/>
    <tooltips.Tooltips/>
  </main>
}
