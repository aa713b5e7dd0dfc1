// These tests run the real main on a simulated machine.
import server/scenarios { CommandResult, run_command }

fn with_tool(scene: fn()) { scenarios.run(main, autostart: false, files: [], scene) }

fn refused(message: Str) -> CommandResult {
  CommandResult { exit_code: 2, stderr: "tilings: {message}\n" }
}

test "a combination that isn't hyperbolic is refused with an explanation" with scenarios {
  with_tool(() => {
    expect run_command("4 4") == refused(
      "4 polygons of 4 sides at each corner tile the flat plane: their angles add up to 360 "
        + "degrees, and a hyperbolic tiling needs more than 360. "
        + "With 4 sides, at least 5 have to meet"
    )
    expect run_command("5 3") == refused(
      "3 polygons of 5 sides at each corner close up into a sphere: their angles add up to 324 "
        + "degrees, and a hyperbolic tiling needs more than 360. "
        + "With 5 sides, at least 4 have to meet"
    )
    expect run_command("2 9") == refused("a polygon needs at least 3 sides")
    expect run_command("9 -1") == refused("at least 3 polygons have to meet at a corner")
    expect run_command("7 3") == CommandResult {}
  })
}
