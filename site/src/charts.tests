import test_tabs { BrowserTab, css }
import ./helpers/page { open_page, store_flights }
import ./helpers/samples { Player, day, flight_of }

with test_tabs

// Where each match is, read against the chart's own grid: in days from the left, and in its units.
fn read_off(tab: BrowserTab, chart: Str, mark: Str, days: Int, most: Int) -> List<(Int, Int, Int)> {
  grid = tab.bounding_boxes(css("{chart} .grid"))
  (zero, full) = (grid[0], grid[grid.size - 1])
  tab.bounding_boxes(css("{chart} {mark}")).map(box => {
    across = F64(days) * (box.x + box.width / 2.0 - zero.x) / zero.width
    inset = if mark == "circle" { box.height / 2.0 } else { 0.0 }
    [low, high] = [box.y + box.height - inset, box.y + inset].map(
      y => F64(most) * (zero.y - y) / (zero.y - full.y)
    ) else never
    (nearest(across), nearest(low), nearest(high))
  })
}

fn nearest(number: F64) -> Int { number.round().to_int() else never }

test "one flight has no chart" {
  tab = open_page(flights: [flight_of("2027-01-09", "★★★★★★★★"), flight_of("2027-01-08", "★")])
  tab.click("My flights")
  expect tab.count(css("tbody tr")) == 1 and tab.count(css("figure")) == 0
}

test "the charts place points and eye by date, and an unclear eye has only its points" {
  (first, last) = (
    Player { percent: 20 }.fly(day("2026-12-30")),
    Player { percent: 135, noise: 0.8 }.fly(day("2027-01-09")),
  )
  tab = open_page(flights: [last, first])
  tab.click("My flights")
  expect tab.count(css("figure")) == 2
  store_flights(tab, [last, first, flight_of("2027-01-07", "★★★✗✗✗✗✗")])
  expect tab.texts(css("#points-chart text")) == ["0", "400", "800", "2026-12-30", "2027-01-09"]
  expect read_off(tab, "#points-chart", "circle", 10, 800)
    == [(10, last.points(), last.points()), (8, 300, 300), (0, first.points(), first.points())]

  (early, late) = (first.eye(), last.eye())
  expect tab.texts(css("tbody td:last-child")) == ["{late.share}%", "–", "{early.share}%"]
  expect tab.texts(css("#eye-chart text"))[..4] == ["0%", "50%", "100%", "150%"]
  expect read_off(tab, "#eye-chart", "circle", 10, 150)
    == [(10, late.share, late.share), (0, early.share, early.share)]
  expect read_off(tab, "#eye-chart", ".range", 10, 150)
    == [(10, late.low, late.high), (0, early.low, early.high)]
  expect read_off(tab, "#eye-chart", ".exact", 10, 150) == [(5, 100, 100)]
}
