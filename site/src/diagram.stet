// A large sock with its features labeled, and a ring around those that were skipped most.
import ./footprint { Footprint }
import ./geometry { Point }
import ./loads { Load }
import ./pose { Pose }
import ./skips { most_skipped }
import ./sock { Feature, Sock }
import ./sock_view { Drawing, Ring }
import ./tally { Tally }

const upright = Footprint(Pose { ankle: 1.15 })

table label_place(feature: Feature) -> Point {
  :cuff    => Point { x: 92.0, y: 16.0 }
  :heel    => Point { x: -72.0, y: 172.0 }
  :toe     => Point { x: 150.0, y: 190.0 }
  :pattern => Point { x: 104.0, y: 92.0 }
}

pub view Diagram(sock: Sock, load: Load, skips: Tally) {
  <svg class="diagram" viewBox="-106 -24 290 244" aria-hidden="true">
    <Drawing sock={sock} pose={upright.pose} load={load}/>
    for feature in Feature.all {
      <Label feature={feature} is_most_skipped={most_skipped(skips).has(feature)}/>
    }
  </svg>
}

view Label(feature: Feature, is_most_skipped: Bool) {
  live from = label_place(feature)
  live window = upright.window(feature)
  live to = @window.center()

  <g class="label" class.flagged={is_most_skipped}>
    <line x1={@from.x} y1={@from.y} x2={@to.x} y2={@to.y}/>
    if is_most_skipped { <Ring around={@window}/> }
    <rect x={@from.x - 32.0} y={@from.y - 11.0} width="64" height="22" rx="11"/>
    <text x={@from.x} y={@from.y + 4.0}>{feature.name}</text>
  </g>
}
