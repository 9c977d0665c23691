test "the camera shows the whole scene, whatever the canvas's shape" {
  camera = Camera { width: each(390.0, 1000.0, 2400.0), height: each(350.0, 900.0) }
  expect camera.left() <= 0.001 and camera.right() >= scene_width - 0.001 and camera.top() <= 0.001
  back = camera.to_scene(camera.to_pixel(Point(123, 456)))
  expect back.x.is_near(123, 0.001) and back.y.is_near(456, 0.001)
}
