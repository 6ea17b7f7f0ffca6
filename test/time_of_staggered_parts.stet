// Times a crowd of overlapping parts, each of which starts and ends one unit further along an axis
// than the one before, so that none holds another.
import voxels { Mesh }
import ./support/checks { Call, check }
import ./support/crowds { check_time, crowd, cube_size, time_of, turned }

fn staggered(i: Int, axis: Int) -> [Int; 6] {
  low = [i, 1 + 1000 * (i * i % 499_979), 1 + 1000 * (i * i * i % 499_973)]
  high = [i, 1000 * (i * i % 499_969), 1000 * (i * i * i % 499_957)]
  var corners = [0; 6]
  for n in 0..3 {
    corners[(n + axis) % 3] = low[n]
    corners[(n + axis) % 3 + 3] = 1_000_000_000 + high[n]
  }

  corners
}

fn is_refused_at_one_less(mesh: Mesh) -> Bool {
  _ = voxels.voxelize(mesh, cube_size, work_limit: 999_999) catch e {
    return e is :too_much_work(1_000_000, 999_999)
  }

  false
}

fn main() {
  for axis, name in ["x", "y", "z"] {
    plain = crowd(i => staggered(i, axis))
    for call in Call.all {
      plain_time = time_of(call, plain)
      check_time("along {name}, one inside out", call, turned(copy plain, i => i == 1), plain_time)
      if axis == 0 {
        check_time(
          "along {name}, half inside out",
          call,
          turned(copy plain, i => i % 2 == 1),
          plain_time,
        )
      }
    }
  }

  check(is_refused_at_one_less(turned(crowd(i => staggered(i, 0)), i => i == 1)), "the limit")
}
