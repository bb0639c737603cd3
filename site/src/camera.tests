import ./levels

test "every leaf is in view, on a phone and on a desktop" {
  size =
    each(Point { x: 320.0, y: 300.0 }, Point { x: 390.0, y: 500.0 }, Point { x: 1560.0, y: 1000.0 })
  for level in levels.all {
    camera = Camera(frame_of(level.leaves), size)
    edge = camera.zoom * pitch
    for cell in level.leaves.flat_map(leaf => leaf.spine) {
      pixel = camera.to_canvas(center_of(cell))
      expect edge <= pixel.x <= size.x - edge and edge <= pixel.y <= size.y - edge
      expect camera.to_picture(pixel).distance(center_of(cell)) < 0.001
    }
  }
}
