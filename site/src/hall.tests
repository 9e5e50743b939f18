import test_tabs { open_tab }
import ./looking { picture_in }

with test_tabs

test "each lane shows a different child, and the panel hides her legs" {
  tab = open_tab("/")
  picture = picture_in(tab)
  var seen = Set<Text>()
  for lane in 0..4 {
    (child, x) = picture.find_child(lane)
    seen.add(child.title)
    expect picture.is_bare_panel(lane, x)
  }

  expect seen.size == 4
}
