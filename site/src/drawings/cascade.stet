// A bar for each wheel, from the scrap size up, with its cuts at the top. An arc leads from each
// wheel that forces a cut to the wheels that follow it.
import ../rules/limits { Limits }
import ../rules/plans { Step }
import ../rules/wheels { Layout, Mm, Wheel, axle_of, wheel_name }

const width = 640.0
const top = 84.0
const bottom = 270.0

data Scale { layout: Layout, scrap: Mm, largest: Mm }

// Each gap is a fraction of a bar's place: a small one between axles, and more between bogies.
fn Scale.place(self) -> F64 {
  width / (F64(@layout.wheel_count()) + 0.25 * F64(@layout.axle_count()) + 0.25)
}

fn Scale.x(self, wheel: Wheel) -> F64 {
  bogie_gap = if @layout.tie(0, wheel) == :car { 0.5 } else { 0.0 }
  (@place() * (F64(wheel) + 0.5 + 0.25 * F64(axle_of(wheel)) + bogie_gap)).round()
}

fn Scale.y(self, diameter: Mm) -> F64 {
  share = F64(max(diameter - @scrap, 0)) / F64(max(@largest - @scrap, 1))
  ((bottom - (bottom - top) * share) * 10.0).round() / 10.0
}

fn height_of(step: Step) -> Mm { step.start.diameter }

pub view Cascade(steps: List<Step>, layout: Layout, limits: Limits) {
  live scale = Scale {
    layout,
    scrap: limits.scrap_diameter,
    largest: steps.map(height_of).max() else panic("a car has wheels"),
  }

  <svg
    class="cascade"
    viewBox="0 0 {width} 326"
    role="img"
    aria-label="How the cuts spread from wheel to wheel"
  >
    for step in steps key step.wheel { <Bar step={step} scale={@scale}/> }
    for step in steps key step.wheel {
      if step.follows is some(leader) {
        <Arc from={steps[leader]} to={step} scale={@scale}/>
      }
    }
    <line class="scrap" x1="0" x2={width} y1={bottom} y2={bottom}/>
    <text class="scrap" x={width / 2.0} y="322">
      "The bars stand on the scrap size, {limits.scrap_diameter} mm"
    </text>
  </svg>
}

view Bar(step: Step, scale: Scale) {
  live x = scale.x(step.wheel)
  live kept = scale.y(step.after.diameter)
  live matched = scale.y(step.after.diameter + step.forced_cut)
  live whole = scale.y(height_of(step))
  live thickness = (scale.place() * 0.82).round()
  live left = @x - @thickness / 2.0

  <g class="bar" class.replaced={step.is_replaced()} class.right={step.wheel % 2 == 1}>
    <rect class="own" x={@left} width={@thickness} y={@whole} height={@matched - @whole}/>
    <rect class="forced" x={@left} width={@thickness} y={@matched} height={@kept - @matched}/>
    <rect class="kept" x={@left} width={@thickness} y={@kept} height={bottom - @kept}/>
    <text class="cut" x={@x} y={@whole - 6.0}>
      if step.cut() > 0 { "−{step.cut()}" } else if step.is_replaced() { "swap" }
    </text>
    <text class="name" x={@x} y={bottom + 17.0}>{wheel_name(step.wheel)}</text>
    <text class="size" x={@x} y={bottom + 33.0}>"{step.after.diameter}"</text>
  </g>
}

// A longer arc flies higher, so that it clears the shorter ones.
view Arc(from: Step, to: Step, scale: Scale) {
  live start = scale.x(from.wheel)
  live end = scale.x(to.wheel)
  live landing = scale.y(height_of(to)) - 22.0
  live peak = top - 42.0 - 58.0 * (@end - @start).abs() / width

  <g class="arc" data-from={wheel_name(from.wheel)} data-to={wheel_name(to.wheel)}>
    <path d="M{@start} {scale.y(height_of(from)) - 22.0}C{@start} {@peak} {@end} {@peak} {@end} {@landing - 6.0}"/>
    <path class="head" d="M{@end} {@landing}l-4 -7h8z"/>
  </g>
}
