import test_tabs { css, open_blank_tab, wait }
import ./looking { picture_in }
import ./playing { answer }

with test_tabs

test "someone who has asked for less motion finds the second race paused too" {
  tab = open_blank_tab()
  tab.set_reduced_motion(true)
  tab.visit("/")
  tab.set_frame_rate(4)
  tab.click("Resume")
  answer(tab, [0, 1, 2, 3])
  tab.click("Next race")
  expect tab.texts(css(".call")) == ["Paused"]
  picture = picture_in(tab)
  before = List.filled_by(4, lane => picture.find_child(lane))
  wait(1s)
  expect List.filled_by(4, lane => picture.find_child(lane)) == before
}
