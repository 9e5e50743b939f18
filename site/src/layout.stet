// Arranges the picture and the panels. layout.css has a table of which window gets which layout.

pub view Layout(is_replay: Bool, children: view()) {
  <main class.replaying={is_replay}>children()</main>
}
