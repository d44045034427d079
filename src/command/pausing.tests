// Pauses a run of the tiny clip at a given frame, so that a test can change its folder.
import bytes
import io
import sim
import server/scenarios { CommandResult, run_command }
import ../main { with_tool }
import ./helpers { frame_file, tiny_clip }

// Runs the tiny clip, and calls `meddle` just before this file operation. Returns both results.
pub fn run_paused<T>(operation: Int, meddle: concurrent fn() -> T) -> (CommandResult, T) {
  (run, meddled) =
    sim.pause_at_file_operation(operation, 1m, () => run_command(tiny_clip), _ => meddle())
  (run, meddled else panic("the run ended before its pause"))
}

// Returns the first file operation after this frame is saved. It's found by trial runs, so it
// follows any change to how frames are saved. They need a machine of their own, so call this before
// `with_tool`.
pub fn operation_after(frame: Int) -> Int {
  found = sim.cached("the operation after frame {frame}", () => bytes.encode(search_for(frame)))
  bytes.try_decode<Int>(found) else panic("it was encoded above")
}

fn search_for(frame: Int) -> Int {
  var found = 0
  with_tool(() => {
    _ = run_command(tiny_clip)
    operations = List.filled_by(sim.file_operations(), index => index + 1)
    found = operations[operations.partition_point(operation => not is_saved_by(operation, frame))]
  })

  found
}

fn is_saved_by(operation: Int, frame: Int) -> Bool {
  io.remove_tree("clip")
  run_paused(operation, () => frame_file(frame) is not none).1
}

test "a run is paused as soon as the frame is saved" with scenarios {
  set_time_limit(120s)
  operation = operation_after(15)
  with_tool(() => {
    expect is_saved_by(operation, 15) and not is_saved_by(operation - 1, 15)
  })
}
