// Draws one sock, inside an <svg>.
import ./geometry { Disc }
import ./loads { Load }
import ./outlines
import ./pose { Pose, Spot, cuff_end }
import ./sock { Sock }

// The `d` of an SVG path that has these polygons, bent into a pose.
pub fn path_of(pose: Pose, polygons: [List<Spot>]) -> Text {
  var path = ""
  for polygon in polygons {
    corners = pose.place_all(polygon).map(point => "{point.x.to_fixed(1)} {point.y.to_fixed(1)}")
    path.add("M{corners.join("L")}Z")
  }

  path
}

const cuff_ribs = List.filled_by(5, i => {
  across = 7.5 * F64(i - 2)
  ends: List<Spot> = [Spot { along: 4.0, across }, Spot { along: cuff_end - 4.0, across }]
  ends
})

pub view Drawing(sock: Sock, pose: Pose, load: Load) {
  live outline = path_of(pose, [outlines.whole_sock()])

  <g class="drawing">
    <path class="shadow" d={@outline}/>
    <path class="wool" d={@outline} fill={load.wool}/>
    <path class="pattern" d={path_of(pose, load.pattern(sock.pattern).polygons())} fill={load.dye}/>
    <path class="cuff" d={path_of(pose, [outlines.of(:cuff)])} fill={load.yarn(sock.cuff).color}/>
    <path class="ribs" d={path_of(pose, cuff_ribs)}/>
    <path class="heel" d={path_of(pose, [outlines.of(:heel)])} fill={load.yarn(sock.heel).color}/>
    <path class="toe" d={path_of(pose, [outlines.of(:toe)])} fill={load.yarn(sock.toe).color}/>
    <path class="edge" d={@outline} fill="none"/>
  </g>
}

// A ring that points out a feature.
pub view Ring(around: Disc) {
  <g class="ring">
    <circle cx={around.x} cy={around.y} r={around.radius + 2}/>
    <circle cx={around.x} cy={around.y} r={around.radius + 2}/>
  </g>
}
