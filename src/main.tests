// Runs the real main on a simulated machine. The tests of each feature are in command/.
import server/scenarios { CommandResult, start_command }

pub const point_twill = "##...#\n.##.##\n..###.\n#..#..\n"

pub fn with_tool(scene: fn()) {
  scenarios.run(main, autostart: false, files: [("twill", point_twill)], scene)
}

pub fn refusal(message: Str) -> CommandResult {
  CommandResult { exit_code: 2, stderr: "shafts: {message}\n" }
}

// The sizes of generated patterns and options.
pub type Extent = Int where 1 <= it <= 20
pub type Few = Int where 1 <= it <= 6

test "a reader that goes away ends the tool with 141" with scenarios {
  with_tool(() => {
    process = start_command("twill")
    process.close_output()
    expect process.wait_for_exit(1m) == 141
  })
}
