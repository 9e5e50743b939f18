import test_tabs { css, wait }
import ./helpers/canvas { picture_in }
import ./helpers/page { listed_picks, names, open_page, pick }
import ./helpers/samples { sample_rounds }

with test_tabs

test "a whole race can be played from the keyboard" {
  tab = open_page()
  [a, b, c, d] = names(tab) else never
  for key in ["2", "c", "4", "1", "3"] { tab.press(key) }
  expect listed_picks(tab) == [d, a, c, b]
  for key in ["enter", "s", "r"] { tab.press(key) }
  expect tab.is_visible("Take the belts away")
  for key in ["r", "enter"] { tab.press(key) }
  expect tab.texts(css(".progress [aria-current]")) == ["2"]
}

test "keys can't reveal a race early, or change an answer once it's given" {
  tab = open_page()
  for key in ["s", "r"] { tab.press(key) }
  expect tab.is_visible("Who would win on solid floor?")
  pick(tab, [0, 1, 2])
  tab.click("Stop the belts")
  for key in ["1", "c", "r"] { tab.press(key) }
  expect listed_picks(tab) == names(tab)
}

test "a held key picks once" {
  tab = open_page()
  tab.key_down("2")
  tab.key_repeat("2")
  expect listed_picks(tab) == [names(tab)[1]]
}

test "a pause holds the picture still, and stopping the belts ends it" {
  tab = open_page(frame_rate: 60)
  tab.click("Pause")
  before = picture_in(tab).look_at(0)
  wait(1s)
  expect picture_in(tab).look_at(0) == before and tab.is_visible("Paused")
  pick(tab, [0, 1, 2])
  tab.click("Stop the belts")
  wait(1500ms)
  expect tab.texts(css(".call")) == ["Ready…"]
}

test "someone who has asked for less motion starts with the picture paused" {
  tab = open_page(wants_less_motion: true)
  expect tab.is_visible("Paused")
  tab.click("Resume")
  expect not tab.is_visible("Paused")
}

test "races are forgotten only after a yes" {
  tab = open_page(rounds: sample_rounds())
  tab.press("?")
  tab.click("Forget my races")
  tab.click("Cancel")
  tab.click("Back to the race")
  expect tab.texts(css(".score")) == ["220 points"]
  tab.click("How to play")
  tab.click("Forget my races")
  tab.click("Forget")
  expect tab.texts(css(".score")) == ["0 points"] and tab.count(css("dialog")) == 0
  tab.reload()
  expect tab.is_visible("3 more races to measure your eye")
}
