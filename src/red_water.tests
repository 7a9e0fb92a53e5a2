// A slow model of the red in WATER's and DEPTHS' pictures. It tries a whale all over the water that
// each character stands for.
import ./boat { Helm }
import ./paint
import ./readback { Cell }
import ./sound { Field }
import ./sources { is_disturbing }

// The boat that a picture is for.
pub data Intruder { field: Field, helm: Helm, propeller: F64 }

// Returns both ends, and each multiple of the step that's between them.
fn places(from: F64, to: F64, step: F64) -> List<F64> {
  var found: List<F64> = [from, to], next = (from / step).ceil() * step
  while next < to {
    found.push(next)
    next += step
  }

  found
}

fn Intruder.disturbs_any(self, ranges: [F64], depths: [F64], extra_decibels: F64) -> Bool {
  ranges.any(range => depths.any(depth => {
    distance = range.hypot(depth - F64(@helm.depth))
    is_disturbing(@helm, @propeller + extra_decibels, distance, @field.loss(range, depth))
  }))
}

// The picture is 20 km across, and goes from `top` to `bottom` meters down.
pub fn expect_red_where_disturbing(picture: [List<Cell>], top: Int, bottom: Int, boat: Intruder) {
  for down, row in picture {
    upper = F64(top) + F64(down * (bottom - top)) / F64(picture.size)
    lower = F64(top) + F64((down + 1) * (bottom - top)) / F64(picture.size)
    depths = places(upper, lower, 10.0) + [F64(boat.helm.depth).clamp(upper, lower)]
    for across, cell in row {
      near = F64(across * 20_000) / F64(row.size)
      ranges = places(near, F64((across + 1) * 20_000) / F64(row.size), 50.0)
      if cell.color == paint.red {
        // It's checkered like the legend, for a terminal without colors.
        expect cell.char == '⢕' and boat.disturbs_any(ranges, depths, 1.0)
      } else {
        expect not boat.disturbs_any(ranges, depths, 0.0)
      }
    }
  }
}
