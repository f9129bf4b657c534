// One wheel's readings over time, with a fitted line between each two lathe visits and the
// forecast after them.
import locale
import ../rules/history { History, Line, Point }
import ../words
import ./axes

const left = 40.0
const right = 510.0
const top = 22.0
const bottom = 240.0

data Scale { first_day: Int, last_day: Int, low: F64, high: F64 }

fn Scale.x(self, day: Int) -> F64 {
  tenths(left + (right - left) * F64(day - @first_day) / F64(@last_day - @first_day))
}

fn Scale.y(self, size: F64) -> F64 {
  tenths(bottom - (bottom - top) * (size - @low) / (@high - @low))
}

fn Scale.path(self, points: [Point]) -> Text {
  "M" + points.map(point => "{@x(point.day)} {@y(point.size)}").join("L")
}

fn tenths(pixels: F64) -> F64 { (pixels * 10.0).round() / 10.0 }

pub view WearChart(history: History, label: Str, limit_name: Str, today: Int) {
  live ticks = axes.size_ticks(history.low, history.high)
  live scale = Scale {
    first_day: history.first_day,
    last_day: history.last_day,
    low: F64(@ticks[0]),
    high: F64(@ticks[@ticks.size - 1]),
  }

  <svg class="wear-chart" viewBox="0 0 520 266" role="img" aria-label={label}>
    <Grid scale={@scale} ticks={@ticks}/>
    if history.limit is some(limit) {
      y = @scale.y(limit)
      <rect class="beyond" x={left} y={y} width={right - left} height={bottom - y}/>
      <line class="limit" x1={left} x2={right} y1={y} y2={y}/>
      <text class="limit" x={left + 4.0} y={y - 5.0}>{limit_name}</text>
    }
    for day in history.lathe_days { <Marker x={@scale.x(day)} name="lathe"/> }
    if today >= history.first_day { <Marker x={@scale.x(today)} name="today"/> }
    <path class="partners" d={history.partners.map(run => @scale.path(run)).join("")}/>
    for i, line in history.fits key i { <Fit scale={@scale} line={line}/> }
    if history.ahead is some(line) {
      <path class="ahead" d={@scale.path([line.from, line.to])}/>
    }
    for i, point in history.readings key i {
      <circle
        cx={@scale.x(point.day)}
        cy={@scale.y(point.size)}
        r="3"
        data-tip="{point.size.to_fixed(1)} mm on {words.day(point.day)}"
      />
    }
  </svg>
}

view Grid(scale: Scale, ticks: List<Int>) {
  for size in ticks {
    y = scale.y(F64(size))
    <line class="grid" x1={left} x2={right} y1={y} y2={y}/>
    <text x={left - 7.0} y={y + 4.0} text-anchor="end">"{size}"</text>
  }
  for month in axes.month_ticks(scale.first_day, scale.last_day) key month.day_number() {
    x = scale.x(month.day_number())
    <line class="grid" x1={x} x2={x} y1={bottom} y2={bottom + 5.0}/>
    <text x={x} y={bottom + 19.0} text-anchor="middle">
      if month.month == 1 { "{month.year}" } else { {locale.month_name(month.month, short: true)} }
    </text>
  }
}

// Today's name is at the foot of its line, since a lathe visit may be on the same day.
view Marker(x: F64, name: Literal) {
  <g class={name}>
    <line x1={x} x2={x} y1={top - 4.0} y2={bottom}/>
    if name == "today" {
      <text x={x + 4.0} y={bottom - 5.0}>{name}</text>
    } else {
      <text x={x} y={top - 8.0} text-anchor="middle">{name}</text>
    }
  </g>
}

// A line has its rate written under it, if there's room.
view Fit(scale: Scale, line: Line) {
  live from = scale.x(line.from.day)
  live to = scale.x(line.to.day)

  <path class="fit" d={scale.path([line.from, line.to])}/>
  if @to - @from > 90.0 {
    middle = scale.y((line.from.size + line.to.size) / 2.0)
    <text class="rate" x={(@from + @to) / 2.0 + 20.0} y={middle + 28.0} text-anchor="end">
      "{line.rate} a year"
    </text>
  }
}
