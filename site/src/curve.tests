test "a path lifts the pen only between curves that don't meet" {
  (a, b, c) = (Point { x: 0, y: 0 }, Point { x: 10, y: 0 }, Point { x: 20, y: 5 })
  (first, second) = (Curve.between(a, 0, b, 0), Curve.between(b, 0, c, 45))
  expect path_data([first, second]).bytes.count(byte => byte == 'M') == 1
  expect path_data([second, first]).bytes.count(byte => byte == 'M') == 2
}

test "the nib's transform puts a point back where it was, with y down as SVG has it" {
  expect nib_transform == "rotate(-25) scale(1 0.45)"
  numbers = under_nib(Point { x: 8, y: 20 }).split(' ').list().filter_map(text => text.to_float())
  (x, y, angle) = (numbers[0], numbers[1] * 0.45, (-25.0).to_radians())
  expect (x * angle.cos() - y * angle.sin()).is_near(8, 0.01)
  expect (x * angle.sin() + y * angle.cos()).is_near(-20, 0.01)
}
