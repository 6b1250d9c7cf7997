const board = Grid { width: 24, height: 16 }
const canvas_size = vec2(900, 600)

test "a drag by the grid's whole width comes back to where it began" {
  var camera = Camera {}
  for _ in 0..4 {
    camera.follow(board, canvas_size, Motion { x: 450.0, y: 300.0, dx: 900.0 * 0.88 / 4.0 })
  }

  expect (camera.center - vec2(0.5, 0.5)).length() < 0.001
}

test "a zoom keeps the same point under the pointer" {
  var camera = Camera {}
  before = camera.point_under(board, canvas_size, vec2(700, 100))
  camera.follow(board, canvas_size, Motion { x: 700.0, y: 100.0, scale: 2.5 })
  expect camera.zoom == 2.5
  expect (camera.point_under(board, canvas_size, vec2(700, 100)) - before).length() < 0.001
}

test "the zoom has limits" {
  var camera = Camera {}
  camera.zoom_by(board, 1000)
  expect not camera.can_zoom_in(board) and camera.viewport(board, canvas_size).size.y > 3
  camera.zoom_by(board, 0.0001)
  expect not camera.can_zoom_out() and camera.viewport(board, canvas_size).shifts().size == 9
}

test "from anywhere, a step ends on a link or a junction that's a little further that way" (
  x: u8,
  y: u8,
  heading: Heading,
) {
  var camera = Camera { center: vec2(F32(x), F32(y)) / 512 + 0.25 }
  from = camera.middle(board)
  camera.step(board, heading)
  moved = camera.middle(board) - from
  expect Target.at(board, camera.middle(board)) is not none
  expect 0.2 < moved.dot(direction_of(heading)) < 1.3
    and moved.cross(direction_of(heading)).abs() < 0.3
}
