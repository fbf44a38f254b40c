// The other tests that run the real main are in end_to_end/, in a file for each subject.
import server/scenarios { start_command }

// The scene can run commands on a simulated machine.
pub fn with_tool(scene: fn()) { scenarios.run(main, autostart: false, scene) }

test "lost output gives exit code 3" with scenarios {
  with_tool(() => {
    process = start_command("--data-bits 4")
    process.close_output()
    expect process.wait_for_exit(1m) == 3
  })
}
