// Crowds of 250,000 tetrahedra, which have a million faces, and the time that calls take on them.
import voxels { Mesh, Run }
import ./checks { Call, check, usage }
import ./meshes { add_tetrahedron }

pub const parts = 250_000

// A crowd that's timed is all in one cube of this size.
pub const cube_size = 2_000_000_000

// Part i, from 1 up, has the bounding box that `corners` gives, as its lowest x, y and z and then
// its highest. All of them face outward.
pub fn crowd(corners: fn(Int) -> [Int; 6]) -> Mesh {
  var mesh = Mesh { vertices: [], faces: [] }
  for i in 1..=parts {
    [x, y, z, far_x, far_y, far_z] = corners(i)
    add_tetrahedron(edit mesh, [[x, y, z], [far_x, y, z], [x, far_y, z], [x, y, far_z]])
  }

  mesh
}

// The same mesh, with some of its parts inside out.
pub fn turned(take mesh: Mesh, is_turned: fn(Int) -> Bool) -> Mesh {
  for at in 0..mesh.faces.size {
    if is_turned(at / 4 + 1) { mesh.faces[at].swap(1, 2) }
  }

  mesh
}

// Makes a call at the least limit that allows it, checks the answer and returns the time it took.
pub fn time_of(call: Call, mesh: Mesh) -> Int {
  (start, work_limit) = (usage().milliseconds, i128(4 * parts))
  is_right = match call {
    :cubes => {
      solid = voxels.voxelize(mesh, cube_size, work_limit)
      solid.runs == [Run { x: 0, y: 0, bottom: 0, top: 0, kind: :surface }]
        and solid.open_edges.is_empty()
    }
    :blocks => {
      blocks = voxels.blocks_of(mesh, cube_size, work_limit)
      blocks.runs.is_empty() and blocks.is_closed
    }
  }

  check(is_right, "the {call.name}")
  usage().milliseconds - start
}

// Fails if a call takes over ten times as long as it did with no part inside out.
pub fn check_time(name: Str, call: Call, mesh: Mesh, plain_time: Int) {
  time = time_of(call, mesh)
  Console.print("{name}: {call.name} in {time} ms, against {plain_time} ms")
  check(time <= 10 * plain_time, "the time for {name}")
}
