// A flash pattern editor for a work truck's amber lamps.
import widgets/tabs
import ./views/plan { Plan }
import ./views/preview { Preview }
import ./views/top_bar { TopBar }
import ./views/tracks { Tracks }

view Page() {
  <main class="dark">
    <TopBar/>
    <tabs.Panel id="vehicles" class="bench">
      <Plan/>
      <Preview/>
      <Tracks/>
    </tabs.Panel>
  </main>
}
