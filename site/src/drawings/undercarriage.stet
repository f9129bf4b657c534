// A car's wheels as they sit on its axles and bogies. The caller draws each wheel, and what's at
// the middle of each axle.
import icons { Icon }
import ../rules/limits { Limits }
import ../rules/wheels { Layout, Length, Mm, Wheel, wheel_name }

pub view Undercarriage(layout: Layout, wheel: view(Wheel), axle: view(Wheel)) {
  <div class="undercarriage" data-layout={layout.name}>
    <span class="front"><Icon name={icons.chevrons_left}/>"Front"</span>
    for bogie in 0..2 {
      <div class="bogie">
        for position in 0..layout.axles_per_bogie {
          left = 2 * (bogie * layout.axles_per_bogie + position)
          <div class="wheelset">
            wheel(left)
            <div class="axle">axle(left)</div>
            wheel(left + 1)
          </div>
        }
      </div>
    }
  </div>
}

// The drawing exaggerates. The hub stands for the scrap size and the dotted ring for a new wheel,
// so that the tire between them is the metal that can be used.
const scrap_radius = 21.0
const new_radius = 46.0

fn radius(diameter: Mm, limits: Limits) -> F64 {
  usable = F64(limits.new_diameter - limits.scrap_diameter)
  share = F64(diameter - limits.scrap_diameter) / usable
  scrap_radius + (new_radius - scrap_radius) * share.clamp(0.0, 1.0)
}

// `diameter` is the size after any cuts, which are drawn as rings round it.
pub view Disc(wheel: Wheel, limits: Limits, diameter: Length, own_cut: Mm = 0, forced_cut: Mm = 0) {
  <svg class="disc" viewBox="-48 -48 96 96" aria-hidden="true">
    <circle class="as-new" r={new_radius}/>
    <circle class="own" r={radius(diameter + forced_cut + own_cut, limits)}/>
    <circle class="forced" r={radius(diameter + forced_cut, limits)}/>
    <circle class="tire" r={radius(diameter, limits)}/>
    <circle class="hub" r={scrap_radius}/>
    <text y="5.5">{wheel_name(wheel)}</text>
  </svg>
}
