import test_tabs { wait }
import ./helpers/canvas { picture_in, units_per_stride }
import ./helpers/page {
  answer, desktop, names, open_page, pick, result_rows, rows_by_lane, shown_drift,
}

with test_tabs

test "each lane shows a different child, and the panel hides her legs" {
  tab = open_page()
  picture = picture_in(tab)
  var seen = Set<Text>()
  for lane in 0..4 {
    (child, x) = picture.find_child(lane)
    seen.add(child.title)
    expect picture.is_bare_panel(lane, x)
  }

  expect seen.size == 4
}

test "the children and the arrows on the canvas move as the result's table says" {
  set_time_limit(120s)
  tab = open_page(frame_rate: 25)
  wait(80ms)
  picture = picture_in(tab)
  children = List.filled_by(4, lane => picture.find_child(lane))
  arrows = List.filled_by(4, lane => picture.find_arrow(lane, children[lane].1))
  signs = List.filled_by(4, lane => picture.arrow_sign(lane, arrows[lane]))
  eyes = List.filled_by(4, lane => picture.find_eyes(lane).0)
  own_sign = picture.own_arrow_sign()
  wait(560ms)
  later = List.filled_by(4, lane => picture.find_child(lane).1)
  later_arrows = List.filled_by(4, lane => picture.find_arrow(lane, later[lane]))
  expect children.map(((child, _)) => Text(child.title)) == names(tab)

  answer(tab, [0, 1, 2, 3])
  drift = shown_drift(tab)
  expect own_sign * drift > 0
  for lane, row in rows_by_lane(tab) {
    moved = F64(later[lane] - children[lane].1)
    expect moved.is_near(F64(row.own + row.belt - drift) * units_per_stride, 3.0)

    // The arrows are 60 units apart, and any one of them may have been found.
    error = F64(later_arrows[lane] - arrows[lane]) - F64(row.belt - drift) * units_per_stride
    expect (error + 30.0).floor_mod(60.0).is_near(30.0, 3.0)
    expect signs[lane] * row.belt > 0 and eyes[lane] * row.own > 0
  }
}

test "at the finish, each child has covered the course in proportion to her speed, and has her medal" {
  tab = open_page()
  answer(tab, [0, 1, 2, 3])
  picture = picture_in(tab)
  rows = result_rows(tab)
  for place, row in rows {
    lane = names(tab).find(row.name) else panic("{row.name} has no lane")
    (child, left) = picture.find_child(lane)
    expect child.title == row.name

    // The course runs from 240 to 845, and the edge of her shirt is some 10 behind her middle.
    middle = 240 + 605 * row.own.abs() / rows[0].own.abs()
    expect (left + 10 - middle).abs() <= 14
    medal = ["#ffcf3f", "#dfe5f2", "#e09a5e", "#8f9abd"][place]
    expect picture.color(lane, middle - 69, 28) == medal
  }
}

test "heads bob just the same in one race as in another" {
  set_time_limit(120s)
  tab = open_page(frame_rate: 25)
  var levels = List<List<Int>>()
  for _ in 0..2 {
    answer(tab, [0, 1, 2, 3])
    tab.click("Next race")
    wait(280ms)
    picture = picture_in(tab)
    levels.push(List.filled_by(4, lane => picture.find_eyes(lane).1))
  }

  // An eye's edge is blurred, so it may be found a unit higher or lower.
  for lane in 0..4 { expect (levels[0][lane] - levels[1][lane]).abs() <= 1 }
  expect (levels[0].max() else 0) - (levels[0].min() else 0) >= 3
}

test "nobody jumps when the belts begin to stop" {
  tab = open_page(screen: desktop)
  pick(tab, [0, 1, 2])
  wait(500ms)
  picture = picture_in(tab)
  before = List.filled_by(4, lane => picture.find_child(lane))
  tab.click("Stop the belts")
  expect tab.is_visible("Belts stopping…")
  expect List.filled_by(4, lane => picture.find_child(lane)) == before
}
