// A long, winding area, such as a flood plain or the buffer along a creek.
import ./clipping { Triangle }
import ./geometry { Outline, Segment }

// Each rung goes across the ribbon, from its left edge to its right.
pub data Ribbon { rungs: List<Segment> }

pub fn Ribbon.outline(self) -> Outline {
  @rungs.map(rung => rung.from) + @rungs.map(rung => rung.to).reversed()
}

pub fn Ribbon.triangles(self) -> List<Triangle> {
  var triangles = List<Triangle>()
  for i in 1..@rungs.size {
    (last, rung) = (@rungs[i - 1], @rungs[i])
    triangles.push([last.from, last.to, rung.to])
    triangles.push([last.from, rung.to, rung.from])
  }

  triangles
}
