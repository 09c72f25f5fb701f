import ./checks

pub view Sidebar() {
  <aside class="panel sidebar" aria-label="Checks and settings">
    <checks.Summary/>
    <checks.Findings/>
  </aside>
}
