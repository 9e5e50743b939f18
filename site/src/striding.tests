// The children's strides, as the canvas shows them.
import math { tau }
import test_tabs { BrowserTab, wait }
import ./eye { Share }
import ./helpers/canvas { Picture, picture_in }
import ./helpers/page {
  answer, answered_race, clock_at, desktop, noon, open_page, phone, pick, play,
}
import ./helpers/samples { day, flight_of, flown, races_on }
import ./race { Lane, Race, Runner, lanes }

with test_tabs
with Clock = clock_at(noon)

fn strides_in(ms: Int, speed: Int) -> F64 { F64(ms) / (3360.0 / F64(speed)) }

// A head is lifted twice in each stride. Each lane begins 17/56 of a stride ahead of the last.
fn lift_after(lane: Lane, strides: F64) -> F64 {
  4.0 * (tau * (strides + F64(lane) * 17.0 / 56.0)).sin().abs()
}

// Goes to the first moment of one of today's races, where the first is 0.
fn fly_to(tab: BrowserTab, index: Int) -> Race {
  tab.click("Today’s flight")
  play(tab, flown(day("2027-01-09"), "★".repeat(index)))
  races_on(day("2027-01-09"))[index]
}

fn stop_belts(tab: BrowserTab) {
  pick(tab, [0, 1, 2])
  tab.click("Stop the belts")
}

fn middle_on_floor(picture: Picture, speed: Int, run_ms: Int) -> F64 {
  0.25 * picture.width + picture.distance(F64(speed), run_ms)
}

// How high each child's head is, and how far her front shoe reaches.
fn poses_on_floor(picture: Picture, race: Race, run_ms: Int) -> List<(F64, Int)> {
  lanes.map(lane => {
    middle = middle_on_floor(picture, race.runners[lane].speed, run_ms)
    (picture.find_lift(lane, middle, :forward), picture.find_toe(lane, middle))
  })
}

test "in the real race, each child bobs twice to each stride of her own" {
  set_time_limit(120s)
  (screen, is_flight) = each((desktop, false), (phone, true))
  tab = open_page(screen: screen)
  flight_race = if is_flight { some(fly_to(tab, 0)) } else { none }
  stop_belts(tab)
  (race, picture) = (flight_race else answered_race(tab), picture_in(tab))

  // They set off 2,700 ms after the click.
  wait(2750ms)
  for run_ms in 50..3080 by 250 {
    for lane, runner in race.runners {
      lift = picture.find_lift(lane, middle_on_floor(picture, runner.speed, run_ms), :forward)
      expect lift.is_near(lift_after(lane, strides_in(run_ms, runner.speed)), 0.5)
    }

    wait(250ms)
  }
}

test "whatever her speed, a child's feet are as they were once she has covered a stride's ground" {
  set_time_limit(120s)
  tab = open_page(screen: desktop)
  race = fly_to(tab, 1)
  stop_belts(tab)
  picture = picture_in(tab)
  wait(3s)

  // At speeds of 3, 6, 4 and 5, a stride takes 20, 10, 15 and 12 of these steps.
  tab.set_frame_rate(125)
  var toes = List<List<Int>>()
  for step in 0..26 {
    toes.push(poses_on_floor(picture, race, 300 + 56 * step).map(pose => pose.1))
    wait(56ms)
  }

  for lane, steps in [20, 10, 15, 12] {
    reach = toes.map(all => all[lane])
    for step in steps..reach.size { expect (reach[step] - reach[step - steps]).abs() <= 1 }
    expect (reach.max() else never) - (reach.min() else never) >= 8
  }
}

test "a pause in the real race holds each pose, and the strides go on from it" {
  set_time_limit(120s)
  tab = open_page(screen: desktop)
  race = fly_to(tab, 0)
  stop_belts(tab)
  picture = picture_in(tab)
  wait(3500ms)
  before = poses_on_floor(picture, race, 800)
  tab.click("Pause")
  wait(1250ms)
  expect poses_on_floor(picture, race, 800) == before
  tab.click("Resume")
  wait(250ms)
  for lane, pose in poses_on_floor(picture, race, 1050) {
    expect pose.0.is_near(lift_after(lane, strides_in(1050, race.runners[lane].speed)), 0.5)
  }
}

test "the losers hold the same poses at the finish, whether the race was watched or skipped" {
  set_time_limit(120s)
  tab = open_page(screen: desktop)
  race = fly_to(tab, 0)
  wait(each(0ms, 750ms))
  stop_belts(tab)
  if each(true, false) { tab.click("Skip") }

  // By now the confetti has gone.
  wait(9s)
  picture = picture_in(tab)
  for lane, strides in [3.0 + 2.0 / 3.0, 4.0 + 7.0 / 12.0, 7.0 + 1.0 / 3.0] {
    middle = middle_on_floor(picture, race.runners[lane].speed, 3080)
    expect picture.find_lift(lane, middle, :forward).is_near(lift_after(lane, strides), 0.5)
  }
}

// Checks the bob of each child who is well in view, and returns how many were. `crossed` is how
// many ticks she has gone across the view, and `strides` is how many she should have taken.
fn check_bobs(
  picture: Picture,
  race: Race,
  crossed: fn(Runner) -> Int,
  strides: fn(Runner) -> F64,
) -> Int {
  var in_view = 0
  for lane, runner in race.runners {
    middle = picture.middle_after(runner, crossed(runner))
    if not (30.0 < middle < picture.width - 30.0) { continue }
    lift = picture.find_lift(lane, middle, runner.heading)
    expect lift.is_near(lift_after(lane, strides(runner)), 0.5)
    in_view += 1
  }

  in_view
}

test "in a replay, each head keeps its own beat, wherever the slider is and however it's moved" {
  set_time_limit(120s)
  (screen, index) = each((desktop, 0), (phone, 1))
  shares: List<Share> = each([0], [100], [0, 50, 150, 20, 100])
  tab = open_page(screen: screen)
  (race, picture) = (fly_to(tab, index), picture_in(tab))
  answer(tab, [0, 1, 2, 3])
  tab.click("Replay")
  var sightings = 0, followed_ms = 0
  for frame in 0..14 {
    (ms, share) = (250 * frame, shares[frame % shares.size])
    tab.type("Share to subtract", "{share}")
    sightings += check_bobs(
      picture,
      race,
      runner => runner.own_velocity() * ms + (runner.belt - race.drift) * (ms - followed_ms),
      runner => strides_in(ms, runner.speed),
    )

    wait(250ms)
    followed_ms += 250 * share / 100
  }

  expect sightings >= 40
}

// Watches a race from its first moment, and checks each child's bob against the beat of a speed.
fn check_beats(tab: BrowserTab, race: Race, speed_for_beat: fn(Runner) -> Int) {
  picture = picture_in(tab)
  var sightings = 0
  for ms in 0..=1250 by 250 {
    if ms > 0 { wait(250ms) }
    sightings += check_bobs(
      picture,
      race,
      runner => (runner.floor_velocity() - race.drift) * ms,
      runner => strides_in(ms, speed_for_beat(runner)),
    )
  }

  expect sightings >= 18
}

test "heads keep their own beats behind a pass, and one beat in each race that's still to answer" {
  set_time_limit(120s)
  races = races_on(day("2027-01-09"))
  tab = open_page(flights: [flight_of("2027-01-09", "★★★★★★★★")], screen: desktop)
  tab.click("Today’s flight")
  check_beats(tab, races[7], runner => runner.speed)
  for button in ["How to play", "Forget my races", "Forget"] { tab.click(button) }
  check_beats(tab, races[0], _ => 6)
  answer(tab, [0, 1, 2, 3])
  for button in ["Replay", "Next race"] { tab.click(button) }
  check_beats(tab, races[1], _ => 6)
}
