// These tests run the real main on a simulated machine.
import server/scenarios {
  CommandResult, check_all_or_nothing, read_file, read_file_bytes, run_command,
}

// No blend of 4, 16 or 64 samples makes this motif's average, since that takes equal thirds.
const stripes = "P3 3 1 255  240 0 0  0 120 0  0 0 60"

fn with_tool(scenario: fn()) {
  files = [("motif.ppm", stripes), ("short.ppm", "P3 2 1 255 0"), ("old.ppm", "old poster")]
  scenarios.run(main, autostart: false, files: files.map(x => (x.0, x.1.bytes)), scenario)
}

fn refused(message: Str) -> CommandResult {
  CommandResult { exit_code: 2, stderr: "tilings: {message}\n" }
}

test "a combination that isn't hyperbolic is refused with an explanation" with scenarios {
  with_tool(() => {
    expect run_command("4 4 motif.ppm out.ppm") == refused(
      "4 polygons of 4 sides at each corner tile the flat plane: their angles add up to 360 "
        + "degrees, and a hyperbolic tiling needs more than 360. "
        + "With 4 sides, at least 5 have to meet"
    )
    expect run_command("5 3 motif.ppm out.ppm") == refused(
      "3 polygons of 5 sides at each corner close up into a sphere: their angles add up to 324 "
        + "degrees, and a hyperbolic tiling needs more than 360. "
        + "With 5 sides, at least 4 have to meet"
    )
    expect run_command("2 9 motif.ppm out.ppm") == refused("a polygon needs at least 3 sides")
    expect run_command("9 -1 motif.ppm out.ppm")
      == refused("at least 3 polygons have to meet at a corner")
    expect read_file("out.ppm") is none
  })
}

test "pixels at the limit have the motif's average color, and are counted" with scenarios {
  with_tool(() => {
    result = run_command("7 3 motif.ppm out.ppm --size 20 --limit 6")
    picture = ppm.read(read_file_bytes("out.ppm") else panic("no picture"))
    count = picture.pixels.count(color => (color.red, color.green, color.blue) == (80, 40, 20))
    expect picture.width == 20 and picture.height == 20 and count > 0
    expect result == CommandResult {
      stdout: "Painted 20 x 20 pixels, of which {count} reached the limit of 6 reflections.\n",
    }
  })
}

test "the highest limit gives the same picture as any that's high enough" with scenarios {
  with_tool(() => {
    expect run_command("7 3 motif.ppm a.ppm --size 6").exit_code == 0
    expect run_command("7 3 motif.ppm b.ppm --size 6 --limit {1 << 56}").exit_code == 0
    expect read_file_bytes("a.ppm") == read_file_bytes("b.ppm")
  })
}

test "files that can't be used are named" with scenarios {
  with_tool(() => {
    expect run_command("7 3 absent.ppm old.ppm")
      == refused("\"absent.ppm\": no such file or folder")
    expect run_command("7 3 short.ppm old.ppm")
      == refused("can't use short.ppm as a motif: it ends before its last pixel")
    expect run_command("7 3 motif.ppm ./motif.ppm")
      == refused("the picture would replace the motif")
    expect run_command("7 3 motif.ppm absent/out.ppm") == CommandResult {
      exit_code: 1,
      stderr: "tilings: can't save the picture: \"absent/out.ppm\": no such file or folder\n",
    }

    expect read_file("motif.ppm") == stripes and read_file("old.ppm") == "old poster"
  })
}

test "the picture's name decides its format" with scenarios {
  with_tool(() => {
    expect run_command("7 3 motif.ppm OUT.PNG --size 2").exit_code == 0
    expect (read_file_bytes("OUT.PNG") else panic("no picture"))[1..4] == "PNG".bytes
    expect run_command("7 3 motif.ppm out.jpg")
      == refused("the picture's name has to end with .png or .ppm")
  })
}

test "an option that's out of range is refused" with scenarios {
  (option, value) = each(("--size", 0), ("--size", 100_001), ("--limit", -1), ("--strip-height", 0))
  with_tool(() => {
    result = run_command("7 3 motif.ppm out.ppm {option} {value}")
    expect result.exit_code == 2 and result.stderr.contains(option)
  })
}

test "whatever fails, the picture is the old one or the whole new one" with scenarios {
  with_tool(() => check_all_or_nothing("7 3 motif.ppm old.ppm --size 3 --strip-height 1"))
}
