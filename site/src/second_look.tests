import test_tabs { css, wait }
import ./helpers/canvas { picture_in }
import ./helpers/page {
  answer, answered_race, desktop, names, open_page, rows_by_lane, shown_drift,
}
import ./helpers/samples { Player, guesser }

with test_tabs

test "the slider takes the children from the speeds that were seen to their own" {
  tab = open_page()
  answer(tab, [0, 1, 2, 3])
  (rows, drift) = (rows_by_lane(tab), shown_drift(tab))
  tab.click("Replay")
  for share in [0, 50, 100, 150] {
    tab.type("Share to subtract", "{share}")
    speeds =
      rows.map(row => (100 * row.seen - share * (row.belt - drift)) * row.own / row.own.abs())
    expect tab.texts(css(".seeming")) == speeds.map(speed => (F64(speed) / 100.0).to_fixed(2))
    expect tab.texts(css(".leading .seeming"))[0] == (F64(speeds.max() else 0) / 100.0).to_fixed(2)
  }

  tab.click("All of it")
  for lane, notch in tab.bounding_boxes(css(".notch")) {
    bar = tab.bounding_boxes(css(".fill"))[lane]
    expect (bar.x + bar.width).is_near(notch.x + notch.width / 2.0, 1.0)
  }
}

test "with all of each belt subtracted, the canvas moves each child at her own speed" {
  tab = open_page(frame_rate: 25)
  answer(tab, [0, 1, 2, 3])
  rows = rows_by_lane(tab)
  tab.click("Replay")
  tab.click("All of it")
  wait(80ms)
  picture = picture_in(tab)
  runners = answered_race(tab).runners
  before = List.filled_by(4, lane => picture.find_middle(lane, runners[lane].heading))
  wait(560ms)
  for lane, row in rows {
    moved = picture.find_middle(lane, runners[lane].heading) - before[lane]
    expect moved.is_near(picture.distance(F64(row.own), 560), 3.0)
  }
}

test "a replay offers the player's own share, and leaves the answer and the score alone" {
  tab = open_page(rounds: Player { percent: 40 }.play_many(4, 1))
  answer(tab, [0, 1, 2, 3])
  result = tab.screen()
  tab.click("Replay")
  expect tab.is_disabled(names(tab)[0])
  tab.click("Your eye")
  expect tab.is_visible("You subtract about {tab.value("Share to subtract")}% of a belt")
  tab.click("Result")
  expect tab.screen() == result
}

test "a replay offers no share of the player's own while the estimate is unclear" {
  tab = open_page(rounds: guesser.play_many(7, 1))
  answer(tab, [0, 1, 2, 3])
  tab.click("Replay")
  expect tab.texts(css(".meter h2")) == ["No clear pattern yet"]
  expect tab.texts(css(".presets button")) == ["None", "All of it"]
}

test "each replay begins at 0%, with the children where they started" {
  set_time_limit(120s)
  tab = open_page(screen: desktop)
  answer(tab, [0, 1, 2, 3])
  (race, picture) = (answered_race(tab), picture_in(tab))
  for _ in 0..2 {
    tab.click("Replay")
    expect tab.value("Share to subtract") == "0"
    for lane, runner in race.runners {
      expect picture.find_middle(lane, runner.heading).is_near(picture.middle_after(runner, 0), 1.0)
    }

    tab.click("All of it")
    wait(1s)
    tab.click("Result")
    wait(1s)
  }
}
