// Times calls on a million faces, in 250,000 tetrahedra that are all in one cube.
import unix { Process }
import voxels { Mesh, Point, Run }

pub const parts = 250_000
pub const cube_size = 2_000_000_000

pub type Call = cubes | blocks

pub data Wrong { name: Text }

// Part i, from 1 up, has the bounding box that `corners` gives, as its lowest x, y and z and then
// its highest. All of them face outward.
pub fn crowd(corners: fn(Int) -> [Int; 6]) -> Mesh {
  var mesh = Mesh { vertices: [], faces: [] }
  for i in 1..=parts {
    [x, y, z, far_x, far_y, far_z] = corners(i)
    first = mesh.vertices.size
    for [a, b, c] in [[x, y, z], [far_x, y, z], [x, far_y, z], [x, y, far_z]] {
      mesh.vertices.push(Point { x: i32(a), y: i32(b), z: i32(c) })
    }

    for [a, b, c] in [[0, 2, 1], [0, 1, 3], [1, 2, 3], [2, 0, 3]] {
      mesh.faces.push([first + a, first + b, first + c])
    }
  }

  mesh
}

// The same mesh, with some of its parts inside out.
pub fn turned(take mesh: Mesh, is_turned: fn(Int) -> Bool) -> Mesh {
  for at in 0..mesh.faces.size {
    if is_turned(at / 4 + 1) { mesh.faces[at].swap(1, 2) }
  }

  mesh
}

// The processor's time so far, in milliseconds. Unlike the clock's, it leaves out other programs.
fn used() -> Int {
  :ok(user, system, _) = Process.resource_usage() else panic("a process can measure itself")
  (user + system) / 1000
}

// Makes a call at the least limit that allows it, checks the answer and returns the time it took.
pub fn time_of(call: Call, mesh: Mesh) -> Int {
  (start, work_limit) = (used(), i128(4 * parts))
  is_right = match call {
    :cubes => {
      solid = voxels.voxelize(mesh, cube_size, work_limit)
      solid.runs == [Run { x: 0, y: 0, bottom: 0, top: 0, kind: :surface }]
        and solid.open_edges.is_empty()
    }
    :blocks => {
      blocks = voxels.blocks_of(mesh, cube_size, work_limit)
      blocks.runs.is_empty() and blocks.is_closed
    }
  }

  if not is_right { fail Wrong { name: "the {call.name}" } }
  used() - start
}

// Fails if a call takes over ten times as long as it did with no part inside out.
pub fn check(name: Str, call: Call, mesh: Mesh, plain_time: Int) {
  time = time_of(call, mesh)
  Console.print("{name}: {call.name} in {time} ms, against {plain_time} ms")
  if time > 10 * plain_time { fail Wrong { name: "the time for {name}" } }
}
