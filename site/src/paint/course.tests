import test_tabs { wait }
import ../helpers/canvas { picture_in }
import ../helpers/page { answered_race, desktop, open_page, phone, pick }

with test_tabs

test "on solid floor, each child runs at her own speed from the start to the checkered line" {
  set_time_limit(120s)
  tab = open_page(screen: each(desktop, phone))
  pick(tab, [0, 1, 2])
  tab.click("Stop the belts")
  (race, picture) = (answered_race(tab), picture_in(tab))
  (start, finish) = (0.25 * picture.width, 0.88 * picture.width)

  // They set off 2,700 ms after the click, and the fastest child of all would take 3,080 more.
  wait(3s)
  for run_ms in [300, 1300, 2300] {
    for lane, runner in race.runners {
      middle = picture.find_middle(lane, :forward)
      expect middle.is_near(start + picture.distance(F64(runner.speed), run_ms), 1.0)
      expect not picture.is_bare_panel(lane, middle.to_int_clamped() - 10)
      expect picture.find_mark(:finish_square, lane, finish - 20.0).is_near(finish, 1.0)
    }

    wait(1s)
  }
}
