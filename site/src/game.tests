import test_tabs { BrowserTab, css, wait }
import ./helpers/canvas { picture_in }
import ./helpers/page { answer, listed_picks, mouse_screen, open_page, store_flights, store_rounds }
import ./helpers/samples { flight_of, sample_rounds }

with test_tabs

test "someone who has asked for less motion finds the second race paused too" {
  tab = open_page(wants_less_motion: true)
  tab.click("Resume")
  answer(tab, [0, 1, 2, 3])
  tab.click("Next race")
  expect tab.texts(css(".call")) == ["Paused"]
  picture = picture_in(tab)
  before = picture.look_at_all()
  wait(1s)
  expect picture.look_at_all() == before
}

// Whether the picture moves in the next second.
fn is_moving(tab: BrowserTab) -> Bool {
  picture = picture_in(tab)
  before = picture.arrow_colors()
  wait(1s)
  picture.arrow_colors() != before
}

// The ways to a race or to a pass. Each has the races that were played before it, and the buttons
// that are pressed, where "answer" is a whole race, "elsewhere" is another tab finishing a trip,
// and "landed" is one finishing today's flight.
const ways: List<(Int, List<Text>)> = [
  (0, ["reload"]),
  (0, ["answer", "Next race"]),
  (0, ["answer", "Replay", "Next race"]),
  (0, ["answer", "Pause", "Next race"]),
  (8, ["New trip"]),
  (0, ["forget"]),
  (0, ["answer", "Replay", "forget"]),
  (8, ["forget"]),
  (8, ["reload"]),
  (7, ["answer", "Get your boarding pass"]),
  (7, ["answer", "Replay", "Get your boarding pass"]),
  (0, ["answer", "elsewhere", "Next race"]),
  (8, ["elsewhere", "New trip"]),
  (0, ["Today’s flight"]),
  (0, ["link"]),
  (0, ["link", "answer", "Next race"]),
  (0, ["link", "answer", "Back to my trip"]),
  (0, ["landed", "Today’s flight"]),
]

fn take_step(tab: BrowserTab, step: Str) {
  match step {
    "reload" => tab.reload()
    "answer" => answer(tab, [0, 1, 2, 3])
    "elsewhere" => store_rounds(tab, List.filled(8, sample_rounds()[1]))
    "link" => tab.visit("/?flight=2027-03-01")
    "landed" => store_flights(tab, [flight_of("2027-03-01", "★★★★★★★★")])
    "forget" => for button in ["How to play", "Forget my races", "Forget"] { tab.click(button) }
    button => tab.click(button)
  }
}

test "whatever led to a race or a pass, it moves by itself just if less motion isn't asked for" {
  set_time_limit(120s)
  ((played, steps), wants_less) = (ways[each(0..ways.size)], each(true, false))
  tab = open_page(rounds: List.filled(played, sample_rounds()[0]))

  // The device's setting can change while the page is open.
  tab.set_reduced_motion(wants_less)
  for step in steps { take_step(tab, step) }
  expect is_moving(tab) == not wants_less

  // No notice covers a pass.
  expect tab.is_visible("Paused") == (wants_less and tab.count(css(".pass")) == 0)
}

test "the real race and a replay play at once, even for someone who has asked for less motion" {
  tab = open_page(wants_less_motion: true)
  if each(true, false) { tab.click("Resume") }
  page.pick(tab, [0, 1, 2])
  tab.click("Stop the belts")
  expect is_moving(tab) and not tab.is_visible("Paused")
  tab.click("Skip")
  tab.click("Replay")
  expect is_moving(tab) and not tab.is_visible("Paused")
}

test "pressing the notice starts a race that began paused, with nobody ranked" {
  tab = open_page()
  tab.set_reduced_motion(true)
  answer(tab, [0, 1, 2, 3])
  tab.click("Next race")
  tab.click("Paused")
  expect is_moving(tab) and not tab.is_visible("Paused") and listed_picks(tab) == []
}

test "at every stage, pressing the notice ends a pause and picks nobody, even where it's over a lane" {
  set_time_limit(120s)
  tab = open_page(rounds: List.filled(7, sample_rounds()[0]), screen: mouse_screen(667, 375))
  notice = css(".call > *", text: "Paused")
  for step in ["Stop the belts", "Skip", "Replay", "Get your boarding pass", "New trip"] {
    tab.press("p")
    (box, picks) = (tab.bounding_box(notice), tab.count(css(".place")))
    expect box.overlaps(tab.bounding_boxes(css(".lane, .gate"))[0])
    tab.point_at(notice, box.width / 2.0, box.height - 2.0)
    tab.pointer_down()
    tab.pointer_up()
    expect not tab.is_visible("Paused") and tab.is_visible("Pause")
    expect tab.count(css(".place")) == picks
    if step == "Stop the belts" { page.pick(tab, [0, 1, 2]) }
    tab.click(step)
  }
}
