// A value for every place in the country, which is kept at the nodes of a grid and blended between
// them. Places are in paces, from the northwest corner.
import shading { Vec2, vec2 }

pub const width: F32 = 1600
pub const height: F32 = 900
pub const spacing: F32 = 10
pub const columns = 161
pub const rows = 91

// The nodes come in rows, from the north.
pub fn filled_by<T>(value_at: fn(Vec2) -> T) -> List<T> {
  List.filled_by(
    columns * rows,
    node => value_at(vec2(F32(node % columns), F32(node / columns)) * spacing),
  )
}

// Past an edge, this gives the nearest value inside.
pub inline fn sample(nodes: [Vec2], at: Vec2) -> Vec2 {
  x = (at.x / spacing).clamp(0, width / spacing)
  y = (at.y / spacing).clamp(0, height / spacing)
  (column, row) = (x.to_int_clamped(0, columns - 2), y.to_int_clamped(0, rows - 2))
  node = row * columns + column
  north = nodes[node].mix(nodes[node + 1], x - F32(column))
  south = nodes[node + columns].mix(nodes[node + columns + 1], x - F32(column))
  north.mix(south, y - F32(row))
}

// How fast a field rises to the east and to the south, at one node.
pub inline fn slope(nodes: [F32], column: Int, row: Int) -> Vec2 {
  (west, east) = (max(column - 1, 0), min(column + 1, columns - 1))
  (north, south) = (max(row - 1, 0), min(row + 1, rows - 1))
  vec2(
    (nodes[row * columns + east] - nodes[row * columns + west]) / F32(east - west),
    (nodes[south * columns + column] - nodes[north * columns + column]) / F32(south - north),
  ) / spacing
}

test "a field is blended between its nodes, and carries on past its edges" {
  places = filled_by(at => at)
  expect sample(places, vec2(125, 82.5)) == vec2(125, 82.5)
  expect sample(places, vec2(-50, 2000)) == vec2(0, height)
  expect slope(filled_by(at => at.x * 2 - at.y), each(0, 7, 160), each(0, 90)) == vec2(2, -1)
}
