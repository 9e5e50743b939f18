// The sign that there's more to scroll to.
import browser
import icons { Icon }

// This goes last in a column. It shows at the window's foot while the column's end is out of view.
pub view MoreBelow() {
  var has_more = false

  fn watch(end: HTMLElement) {
    IntersectionObserver(sightings => {
      for sighting in sightings { @has_more = not sighting.is_intersecting }
    }).observe(end)
  }

  <p class="more" class.shown={@has_more}>"More below" <Icon name={icons.chevrons_down}/></p>
  <div class="column-end" on.mount={watch(element)}></div>
}
