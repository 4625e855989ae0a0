const wide = Scale { width: 8.0, height: 1.0 }

fn along(xs: [F64]) -> List<Point> { xs.map(x => Point { x, y: 0.0 }) }

test "a long move is cut into quarters of a key, and keeps its corner" {
  expect resample(along([0.0, 8.0, 4.0]), wide) == along([0.0, 2.0, 4.0, 6.0, 8.0, 6.0, 4.0])
}

test "trembling is left out, but both ends are kept" {
  expect resample(along([0.0, 1.0, -1.0, 1.0, -1.0, 0.5]), wide) == along([0.0, 0.5])
  expect resample(along([3.0, 3.0]), wide) == along([3.0])
}

test "a huge path gets longer steps, until its length overflows" {
  expect (try resample(along([0.0, 3.2e12]), wide)).size == 401
  expect resample(along([-1e308, 1e308]), Scale { width: 1.0, height: 1.0 }) is none
}

test "one large key doesn't change the scale" {
  var keys = copy Layout.of_rows(["a b c"], 2.0, 3.0).keys
  keys[1].width = 50.0
  expect Scale(Layout(keys)) == Scale { width: 2.0, height: 3.0 }
}
