const wide = Scale { width: 8.0, height: 1.0 }

fn along(xs: [F64]) -> List<Point> { xs.map(x => Point { x, y: 0.0 }) }

test "a long move is cut into quarters of a key, and keeps its corner" {
  expect resample(along([0.0, 8.0, 4.0]), wide) == along([0.0, 2.0, 4.0, 6.0, 8.0, 6.0, 4.0])
}

test "moves that are shorter than a step are left out, but both ends are kept" {
  expect resample(along([0.0, 1.0, -1.0, 1.0, -1.0, 0.5]), wide) == along([0.0, 0.5])
  expect resample(along([3.0, 3.0]), wide) == along([3.0])
}

test "thinning measures each gap from the last point that it kept" {
  path = along([0.0, 1.0, 2.0, 3.0, 4.0, 5.0])
  expect thinned(path, wide, gap: 0.25) == along([0.0, 2.0, 4.0, 5.0])
  expect thinned(path, wide, gap: 0.5) == along([0.0, 4.0, 5.0])
}

test "a huge path gets longer steps, until its length overflows" {
  expect (try resample(along([0.0, 3.2e12]), wide)).size == 401
  expect resample(along([-1e308, 1e308]), Scale { width: 1.0, height: 1.0 }) is none
}

test "a path whose every part is just over a step has the most samples" {
  parts = each(199, 399, 400, 401, 799, 1199)
  straight = along(List.filled_by(parts + 1, at => F64(at) * 80.0))
  zigzag = along(List.filled_by(parts + 1, at => F64(at % 2) * 80.0))
  samples = try resample(each(straight, zigzag), wide)
  expect if parts == 399 { samples.size == 799 } else { samples.size <= 802 }
}

test "any finite path is refused, or keeps its ends in a bounded number of samples" (
  first: Point,
  rest: List<Point>,
  width: F64,
) {
  path = ([first] + rest).filter(point => point.is_finite())
  if path.is_empty() or not 0.0 < width.abs() < F64.infinity() { return }
  samples = resample(path, Scale { width: width.abs(), height: 1.0 }) else return
  expect samples.size <= 802 and samples[0] == path[0] and samples.last() == path.last()
}

test "one large or small key doesn't change the scale" {
  var keys = copy Layout.of_rows(["a b c"], 2.0, 3.0).keys
  keys[1].width = each(50.0, 0.1)
  keys[1].height = each(3.0, 50.0, 0.1)
  expect Scale(Layout(keys)) == Scale { width: 2.0, height: 3.0 }
}

test "the scale is that of the letters and vowel signs, or of all the keys if there are none" {
  (label, width) = each(("a", 2.0), ("2abc", 2.0), ("\u{93e}", 2.0), ("0", 9.0))
  var keys = copy Layout.of_rows(["{label} 1 ,"], 9.0, 3.0).keys
  keys[0].width = 2.0
  expect Scale(Layout(keys)) == Scale { width, height: 3.0 }
}
