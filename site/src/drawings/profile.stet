// A slice through the edge of a wheel as it sits on the rail, which shows what a flange is and how
// much of this one has gone.
import ../rules/limits { Limits }
import ../rules/wheels { Length }

// The back of the flange is at the left. A full one is drawn this wide, whatever its size.
const back = 30.0
const full_width = 78.0

pub view Profile(flange: Length, limits: Limits) {
  live face = face_at(flange, limits)
  live limit = face_at(limits.thinnest_flange, limits)

  <svg
    class="profile"
    viewBox="0 0 260 190"
    role="img"
    aria-label="The flange is {flange} mm thick"
  >
    <path
      class="rail"
      d="M124 190V158Q112 152 112 136V112Q112 93 134 92H206Q228 93 228 112V136Q228 152 216 158V190Z"
    />
    <path class="as-new" d={outline(back + full_width)}/>
    <path class="metal" d={outline(@face)}/>
    <line class="limit" x1={@limit} x2={@limit} y1="60" y2="168"/>
    <text class="limit" x={@limit - 4.0} y="180" text-anchor="middle">
      "limit {limits.thinnest_flange}"
    </text>
    <path class="gauge" d="M{back} 112H{@face}M{back} 107v10M{@face} 107v10"/>
    <text class="size" x={back + 6.0} y="103">"{flange}"</text>
    <text x="176" y="66" text-anchor="middle" class="size">"tread"</text>
    <text x="170" y="135" text-anchor="middle">"rail"</text>
  </svg>
}

fn face_at(flange: Length, limits: Limits) -> F64 {
  back + full_width * (F64(flange) / F64(limits.full_flange)).clamp(0.3, 1.2)
}

fn outline(face: F64) -> Text {
  tip = (back + face) / 2.0
  flange = "V118Q{back} 156 {tip} 156Q{face - 8.0} 156 {face} 112"
  "M{back} 0{flange}Q{face + 4.0} 92 {face + 28.0} 90L250 84V0Z"
}
