import test_tabs { wait }
import ./helpers/canvas { Look, Mark, Picture, picture_in }
import ./helpers/page {
  answer, desktop, names, open_page, phone, pick, result_rows, rows_by_lane, shown_drift,
}

with test_tabs

// The left edge of an arrow on each belt, on the side of the picture that its child isn't on.
fn clear_arrows(picture: Picture, looks: [Look]) -> List<F64> {
  List.filled_by(4, lane => {
    part = if looks[lane].eye_x < picture.width / 2.0 { 0.75 } else { 0.1 }
    picture.find_mark(:arrow, lane, part * picture.width)
  })
}

test "the children and the arrows on the canvas move as the result's table says" {
  set_time_limit(120s)
  tab = open_page(screen: each(desktop, phone), frame_rate: 25)
  picture = picture_in(tab)
  looks = picture.look_at_all()
  arrows = clear_arrows(picture, looks)
  signs = List.filled_by(4, lane => picture.arrow_sign(lane, arrows[lane].to_int_clamped()))
  own_sign = picture.own_arrow_sign()

  // That's a whole stride, so each child is in the same pose again.
  wait(560ms)
  later = picture.look_at_all()
  later_arrows = clear_arrows(picture, later)
  expect looks.map(look => Text(look.child.title)) == names(tab) and Set.of(names(tab)).size == 4

  answer(tab, [0, 1, 2, 3])
  (drift, gap) = (shown_drift(tab), picture.distance(1.0, Mark.arrow.gap))
  expect own_sign * drift > 0
  for lane, row in rows_by_lane(tab) {
    moved = later[lane].eye_x - looks[lane].eye_x
    expect moved.is_near(picture.distance(F64(row.own + row.belt - drift), 560), 1.0)

    // Any one of the arrows may have been found.
    error = later_arrows[lane] - arrows[lane] - picture.distance(F64(row.belt - drift), 560)
    expect (error + gap / 2.0).floor_mod(gap).is_near(gap / 2.0, 1.0)
    faces_right = looks[lane].eye_x > F64(looks[lane].shirt)
    expect signs[lane] * row.belt > 0 and faces_right == (row.own > 0)
  }
}

test "at the finish, each child has covered the course in proportion to her speed, and has her medal" {
  tab = open_page()
  answer(tab, [0, 1, 2, 3])
  picture = picture_in(tab)
  rows = result_rows(tab)
  for place, row in rows {
    lane = names(tab).find(row.name) else panic("{row.name} has no lane")
    look = picture.look_at(lane)
    expect look.child.title == row.name

    // The course runs from 240 to 845, and the edge of her shirt is some 10 behind her middle.
    middle = 240 + 605 * row.own.abs() / rows[0].own.abs()
    expect (look.shirt + 10 - middle).abs() <= 14
    medal = ["#ffcf3f", "#dfe5f2", "#e09a5e", "#8f9abd"][place]
    expect picture.color(lane, middle - 69, 28) == medal
  }
}

test "nobody jumps when the belts begin to stop" {
  tab = open_page(screen: desktop)
  pick(tab, [0, 1, 2])
  wait(500ms)
  picture = picture_in(tab)
  before = picture.look_at_all()
  tab.click("Stop the belts")
  expect tab.is_visible("Belts stopping…")
  expect picture.look_at_all() == before
}
