// Keeps a race from opening out of view after a reload, Back or Forward.
//
// Stet's router puts the old scroll back, and has no setting to stop that. If the page is now too
// short for it, the router keeps trying for seconds. So for one frame the page is long enough for
// any scroll, and once the router has had its way, this goes to the top before anything is painted.
pub view OpenAtTop() {
  var is_arriving = true

  task go_to_top {
    loop {
      _ = await Window.next_frame()
      @is_arriving = false
      Window.scroll_into_view("top")
      await Window.wait_for(["popstate", "pageshow"])
      @is_arriving = true
    }
  }

  if @is_arriving { <div class="runway"></div> }
}
