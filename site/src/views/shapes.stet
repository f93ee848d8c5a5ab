// Small helpers for drawing. One unit of the plan is a decimetre.
import ../rules/geometry { Point, Rect }

pub fn path_through(points: [Point]) -> Text {
  "M" + points.map(point => "{point.x} {point.y}").join("L")
}

pub view Box(area: Rect, ...rect) {
  <rect x={area.left} y={area.top} width={area.width()} height={area.depth()} .../>
}

// Moves the origin to the middle of a rectangle.
pub fn centered_on(area: Rect) -> Text {
  "translate({F64(area.left + area.right) / 2.0} {F64(area.top + area.bottom) / 2.0})"
}
