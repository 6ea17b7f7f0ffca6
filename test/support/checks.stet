// What the scripts share to make a call, measure it and report a wrong answer.
import unix { Process }

// Whether to call voxelize or blocks_of.
pub type Call = cubes | blocks

data Wrong { what: Text }

// Fails the script unless something is right.
pub fn check(is_right: Bool, what: Str) {
  if not is_right { fail Wrong { what } }
}

// What this process has used so far. Unlike the clock's, its time leaves out other programs.
pub data Usage { milliseconds: Int, peak_bytes: Int }

pub fn usage() -> Usage {
  :ok(user, system, peak) = Process.resource_usage() else panic("a process can measure itself")
  Usage { milliseconds: (user + system) / 1000, peak_bytes: peak }
}

// The two arguments of a program in test/memory: a call's name, and what to make the call on.
pub fn arguments() -> (Call, Text) {
  [name, subject] = Env.args() else fail Wrong { what: "the number of arguments" }
  call = Call.all.first_where(each => name == each.name) else fail Wrong { what: "the call" }
  (call, subject.utf8_lossy())
}
