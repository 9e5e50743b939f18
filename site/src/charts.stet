// The charts of a player's points and eye, by date.
import time { Date }
import ./journey { Kind }
import ./logbook { Flight }

// A chart is 320 units wide, and its marks lie within these edges.
const left = 40.0
const right = 310.0
const top = 8.0
const bottom = 88.0

data Axes { first: Date, last: Date, most: Int }

fn Axes.x(self, date: Date) -> F64 {
  start = @first.day_number()
  left + (right - left) * F64(date.day_number() - start) / F64(@last.day_number() - start)
}

fn Axes.y(self, value: Int) -> F64 { bottom - (bottom - top) * F64(value) / F64(@most) }

// The log has the latest date first. One flight is too few to chart.
pub view Charts(log: List<Flight>) {
  [latest, .., earliest] = log else return
  points = Axes { first: earliest.date, last: latest.date, most: Kind.flight.most_points() }
  eye = Axes { ..points, most: 150 }

  <Chart
    id="points-chart"
    caption="Points"
    axes={points}
    ticks={[0, points.most / 2, points.most]}
    unit=""
  >
    <polyline
      points={log.map(flight => "{points.x(flight.date)},{points.y(flight.points())}").join(" ")}
    />
    for flight in log key flight.date {
      <circle cx={points.x(flight.date)} cy={points.y(flight.points())} r="2.5">
        <title>"{flight.date}: {flight.points()} points"</title>
      </circle>
    }
  </Chart>
  <Chart
    id="eye-chart"
    caption="Your eye, with its likely range"
    axes={eye}
    ticks={[0, 50, 100, 150]}
    unit="%"
  >
    <line class="exact" x1={left} x2={right} y1={eye.y(100)} y2={eye.y(100)}/>
    for flight in log key flight.date {
      (found, x) = (flight.eye(), eye.x(flight.date))
      if not found.is_known() { continue }
      <line class="range" x1={x} x2={x} y1={eye.y(found.low)} y2={eye.y(found.high)}/>
      <circle cx={x} cy={eye.y(found.share)} r="2.5">
        <title>"{flight.date}: {found.share}%, likely {found.low}–{found.high}%"</title>
      </circle>
    }
  </Chart>
}

view Chart(caption: Str, axes: Axes, ticks: List<Int>, unit: Str, children: view(), ...figure) {
  <figure ...>
    <figcaption>{caption}</figcaption>
    <svg viewBox="0 0 320 106" role="img" aria-label="{caption}, by date">
      for tick in ticks {
        <line class="grid" x1={left} x2={right} y1={axes.y(tick)} y2={axes.y(tick)}/>
        <text x={left - 7.0} y={axes.y(tick) + 3.5} text-anchor="end">"{tick}{unit}"</text>
      }
      <text x={left} y={bottom + 15.0}>"{axes.first}"</text>
      <text x={right} y={bottom + 15.0} text-anchor="end">"{axes.last}"</text>
      children()
    </svg>
  </figure>
}
