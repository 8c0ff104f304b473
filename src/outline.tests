// Reads a path's `d`, so that a test can ask which way a shape points, or how far it reaches.

pub data Point { x: F64, y: F64 }

// Every corner and control point. A curve never goes outside the points that guide it, and
// the mirrored one that `s` and `t` imply is included.
pub fn points_of(path: Str) -> List<Point> {
  var points = List<Point>(), start = Point { x: 0.0, y: 0.0 }, pen = start, guide = start
  for (letter, numbers) in commands(path) {
    kind = letter.lower_ascii()
    if kind == 'z' {
      pen = start
      continue
    }

    for at, step in numbers.chunks(numbers_per_step(kind)).list() {
      origin = if letter == kind { pen } else { Point { x: 0.0, y: 0.0 } }
      var piece = List<Point>()
      if kind is 's' | 't' {
        piece.push(Point { x: 2.0 * pen.x - guide.x, y: 2.0 * pen.y - guide.y })
      }

      match kind {
        'h' => piece.push(Point { ..pen, x: origin.x + step[0] })
        'v' => piece.push(Point { ..pen, y: origin.y + step[0] })
        else => for pair in step.chunks(2) {
          piece.push(Point { x: origin.x + pair[0], y: origin.y + pair[1] })
        }
      }

      pen = piece[piece.size - 1]
      guide = piece[max(piece.size - 2, 0)]
      if kind == 'm' and at == 0 { start = pen }
      points.extend(piece)
    }
  }

  points
}

fn numbers_per_step(kind: u8) -> Int {
  match kind {
    'h' | 'v' => 1
    'm' | 'l' | 't' => 2
    'q' | 's' => 4
    'c' => 6
    else => panic("the art has no arcs")
  }
}

// Each letter, with the numbers that follow it. A minus, or a second point, begins a new number.
fn commands(path: Str) -> List<(u8, List<F64>)> {
  var found = List<(u8, List<F64>)>(), number = ""
  for byte in (path + " ").bytes {
    goes_on = byte.is_digit() or (byte == '.' and not number.has('.'))
    if not goes_on and number != "" {
      found[found.size - 1].1.push(number.to_float() else panic("it's a number"))
      number.clear()
    }

    if byte.is_letter() { found.push((byte, [])) }
    if byte is '0'..='9' | '.' | '-' { number.push(byte) }
  }

  found
}

test "a path's points are read, however tightly they're written" {
  (path, points) = each(
    ("M-3 3l3-6 3 6z", "-3 3, 0 -3, 3 3"),
    ("M1 1h.5.5V4zl-1-.5", "1 1, 1.5 1, 2 1, 2 4, 0 0.5"),
    ("m1 0q0-6 11-6t11 6", "1 0, 1 -6, 12 -6, 23 -6, 23 0"),
    ("M0 0C1 1 2 1 3 0s2-1 3 0", "0 0, 1 1, 2 1, 3 0, 4 -1, 5 -1, 6 0"),
  )

  expect points_of(path).map(point => "{point.x} {point.y}").join(", ") == points
}
