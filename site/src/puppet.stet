// The puppet's portrait. It shows only the features that the player has been told, or has found.
import ./loads { Load }
import ./patterns { repeat_length }
import ./pose { Pose, cuff_end, half_width }
import ./sock { Feature, Sock }
import ./sock_view { path_of }

pub type Mood = lost | curious | dismayed | overjoyed

const head = "M40 246C44 200 36 160 30 112C25 62 58 36 104 38C136 39 160 46 186 56"
  + "C214 67 212 104 184 106L124 108C128 150 120 200 124 246Z"

const jaw = "M124 108L176 108C198 110 196 137 174 139C156 141 138 143 126 152"
const forgotten = "#b9b6c0"

pub view Puppet(sock: Sock, load: Load, known: [Feature], mood: Mood) {
  fn yarn(feature: Feature) -> Literal {
    if known.has(feature) { load.yarn(sock.style(feature)).color } else { forgotten }
  }

  <svg class="puppet {mood.name}" viewBox="0 0 224 250" aria-hidden="true">
    <defs>
      <clipPath id="puppet-head"><path d={head}/></clipPath>
      <Fabric sock={sock} load={load} has_pattern={known.has(:pattern)}/>
    </defs>
    <g class="body">
      <g class="jaw">
        <path class="mouth" d="M110 70L178 66Q162 92 176 112L110 112Z"/>
        <ellipse class="tongue" cx="153" cy="109" rx="19" ry="9"/>
      </g>
      <path class="hair" d="M72 48Q54 34 58 12M76 46Q70 24 80 8M68 52Q50 48 40 30"/>
      <path d={head} fill="url(#puppet-fabric)"/>
      <g class="inked" clip-path="url(#puppet-head)">
        <rect class="cuff" x="20" y="208" width="120" height="50" fill={yarn(:cuff)}/>
        <circle class="heel" cx="36" cy="76" r="38" fill={yarn(:heel)}/>
        <circle class="toe" cx="216" cy="82" r="50" fill={yarn(:toe)}/>
      </g>
      <path class="inked" d={head} fill="none"/>
      <g class="jaw">
        <path d="{jaw}L116 146L118 112Z" fill="url(#puppet-fabric)"/>
        <path class="inked" d={jaw} fill="none"/>
      </g>
      for (feature, x, y) in question_marks key feature {
        if not known.has(feature) { <text x={x} y={y}>"?"</text> }
      }
      <Eye x={104.0} y={40.0} size={21.0}/>
      <Eye x={141.0} y={42.0} size={17.0}/>
    </g>
  </svg>
}

const question_marks: List<(Feature, Int, Int)> = [
  (:cuff, 82, 237), (:heel, 54, 92), (:toe, 185, 92), (:pattern, 81, 165),
]

// One repeat of the same pattern that the socks in the heap have.
view Fabric(sock: Sock, load: Load, has_pattern: Bool) {
  <pattern
    id="puppet-fabric"
    patternUnits="userSpaceOnUse"
    patternTransform="rotate(8) scale(1.35)"
    viewBox="{-half_width} {cuff_end + repeat_length} {2.0 * half_width} {repeat_length}"
    width={2.0 * half_width}
    height={repeat_length}
  >
    <rect x="-30" width="60" height="100" fill={load.wool}/>
    if has_pattern {
      <path d={path_of(Pose {}, load.pattern(sock.pattern).polygons())} fill={load.dye}/>
    }
  </pattern>
}

pub view Eye(x: F64, y: F64, size: F64) {
  <g class="eye" transform="translate({x} {y}) scale({size / 20.0})">
    <circle class="inked" r="20" fill="white"/>
    <g class="pupil">
      <circle r="9.5"/>
      <circle cx="3" cy="-3.5" r="2.6" fill="white"/>
    </g>
  </g>
}
