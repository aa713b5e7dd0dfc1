// These tests run the real main on a simulated machine.
import server/scenarios {
  CommandResult, check_all_or_nothing, main_host, read_file, read_file_bytes, run_command,
  write_file,
}
import ./motif { Color }

// No blend of 4, 16 or 64 samples makes this motif's average, since that takes equal thirds.
const stripes = "P3 3 1 255  240 0 0  0 120 0  0 0 60"

const files = [
  ("motif.ppm", stripes),
  ("short.ppm", "P3 2 1 255 0"),
  ("old.ppm", "old poster"),
  ("red.ppm", "P3 1 1 255\n255 0 0\n"),
  ("green.ppm", "P3 1 1 255\n0 255 0\n"),
  ("blue.ppm", "P3 1 1 255\n0 0 255\n"),
  ("yellow.ppm", "P3 1 1 255\n255 255 0\n"),
  ("half.ppm", "P3 2 1 255\n0 0 255\n0 0 0\n"),
  ("black_white.ppm", "P3 2 1 255 0 0 0 255 255 255"),
  ("torn.ppm", "P3 2 1 255\n0 0 255\n"),
  ("art/red.ppm", "P3 1 1 255\n255 0 0\n"),
  ("l'été vert.ppm", "P3 1 1 255\n0 255 0\n"),
  ("-blue.ppm", "P3 1 1 255\n0 0 255\n"),
  ("dark\tblue.ppm", "P3 1 1 255\n0 0 255\n"),
]

const red = Color { red: 255, green: 0, blue: 0 }
const green = Color { red: 0, green: 255, blue: 0 }
const blue = Color { red: 0, green: 0, blue: 255 }
const yellow = Color { red: 255, green: 255, blue: 0 }

const none_limited = "0 reached the limit of 1,000"

fn with_tool(scenario: fn()) {
  scenarios.run(main, autostart: false, files: files.map(x => (x.0, x.1.bytes)), scenario)
}

fn refused(message: Str) -> CommandResult {
  CommandResult { exit_code: 2, stderr: "tilings: {message}\n" }
}

fn expect_refusal(command: Str, message: Str) {
  expect run_command(command) == refused(message)
  for name in ["out.ppm", "out.png", "out.jpg"] { expect read_file(name) is none }
  for (name, contents) in files { expect read_file(name) == contents }
}

fn saved(picture: Str) -> List<u8> { read_file_bytes(picture) else panic("no picture") }

// Paints out.ppm at 100 x 100 pixels, and returns the colors at some of them.
fn painted_at(command: Str, report: Str, places: [(Int, Int)]) -> List<Color> {
  expect run_command("{command} --size 100")
    == CommandResult { stdout: "Painted 100 x 100 pixels, of which {report} reflections.\n" }
  picture = ppm.read(saved("out.ppm"))
  places.map(((x, y)) => picture.pixels[100 * y + x])
}

// Returns the comment that's where a recipe belongs.
fn stored_recipe(picture: Str) -> Text? {
  file = saved(picture)
  if file.strip_prefix("P6\n# ") is some(rest) { return try rest.cut('\n').0.utf8() }
  body = try file.slice(37, 41 + try file.be32(33))
  try (try body.strip_prefix("iTXtComment\0\0\0\0\0")).utf8()
}

fn expect_recipe(command: Str, picture: Str, report: Str, line: Str) {
  expect run_command(command)
    == CommandResult { stdout: "Painted {report} reflections.\nRecipe: {line}\n" }
  expect stored_recipe(picture) == line
}

test "a combination that isn't hyperbolic is refused with an explanation" with scenarios {
  with_tool(() => {
    expect run_command("4 4 motif.ppm out.ppm") == refused(
      "4 polygons of 4 sides at each corner tile the flat plane: their angles add up to 360 "
        + "degrees, and a hyperbolic tiling needs more than 360. "
        + "With 4 sides, at least 5 have to meet"
    )
    expect run_command("5 3 motif.ppm out.ppm") == refused(
      "3 polygons of 5 sides at each corner close up into a sphere: their angles add up to 324 "
        + "degrees, and a hyperbolic tiling needs more than 360. "
        + "With 5 sides, at least 4 have to meet"
    )
    expect run_command("2 9 motif.ppm out.ppm") == refused("a polygon needs at least 3 sides")
    expect run_command("9 -1 motif.ppm out.ppm")
      == refused("at least 3 polygons have to meet at a corner")
    expect read_file("out.ppm") is none
  })
}

test "pixels at the limit have the motif's average color, and are counted" with scenarios {
  with_tool(() => {
    result = run_command("7 3 motif.ppm out.ppm --size 20 --limit 6")
    picture = ppm.read(saved("out.ppm"))
    count = picture.pixels.count(color => (color.red, color.green, color.blue) == (80, 40, 20))
    expect picture.width == 20 and picture.height == 20 and count > 0
    expect result == CommandResult {
      stdout: "Painted 20 x 20 pixels, of which {count} reached the limit of 6 reflections.\n",
    }
  })
}

test "the lowest limits are reported with their counts" with scenarios {
  (command, report) = each(
    ("5 4 red.ppm OUT.PNG --size 21 --limit 1", "368 reached the limit of 1 reflection"),
    ("7 3 red.ppm out.ppm --size 21 --limit 0", "373 reached the limit of 0 reflections"),
  )
  with_tool(() => {
    expect run_command(command)
      == CommandResult { stdout: "Painted 21 x 21 pixels, of which {report}.\n" }
  })
}

test "the highest limit gives the same picture as any that's high enough" with scenarios {
  with_tool(() => {
    expect run_command("7 3 motif.ppm a.ppm --size 6").exit_code == 0
    expect run_command("7 3 motif.ppm b.ppm --size 6 --limit {1 << 56}").exit_code == 0
    expect saved("a.ppm") == saved("b.ppm")
  })
}

test "files that can't be used are named" with scenarios {
  with_tool(() => {
    expect run_command("7 3 absent.ppm old.ppm")
      == refused("\"absent.ppm\": no such file or folder")
    expect run_command("7 3 short.ppm old.ppm")
      == refused("can't use short.ppm as a motif: it ends before its last pixel")
    expect run_command("7 3 motif.ppm ./motif.ppm")
      == refused("can't save as ./motif.ppm: the picture would replace the motif motif.ppm")
    expect run_command("7 3 motif.ppm absent/out.ppm") == CommandResult {
      exit_code: 1,
      stderr: "tilings: can't save the picture: \"absent/out.ppm\": no such file or folder\n",
    }

    expect read_file("motif.ppm") == stripes and read_file("old.ppm") == "old poster"
  })
}

test "the picture's name decides its format" with scenarios {
  with_tool(() => {
    expect run_command("7 3 motif.ppm OUT.PNG --size 2").exit_code == 0
    expect saved("OUT.PNG")[1..4] == "PNG".bytes
    expect run_command("7 3 motif.ppm out.jpg")
      == refused("the picture's name has to end with .png or .ppm")
  })
}

// Each request mends the fault that the one before was told of.
test "a request with many faults is told the first" with scenarios {
  with_tool(() => {
    expect_refusal(
      "5 3 torn.ppm out.png --next /dev/stdin --recipe",
      "3 polygons of 5 sides at each corner close up into a sphere: their angles add up to 324 "
        + "degrees, and a hyperbolic tiling needs more than 360. "
        + "With 5 sides, at least 4 have to meet",
    )
    expect_refusal(
      "1001 3 torn.ppm out.png --next /dev/stdin --recipe",
      "the arithmetic can't handle more than 1000 sides or polygons at a corner",
    )
    expect_refusal(
      "7 3 torn.ppm out.jpg --next /dev/stdin --recipe",
      "the number of motifs has to divide the number of polygons at a corner, "
        + "and 2 doesn't divide 3. Numbers of motifs that fit: 1",
    )
    expect_refusal(
      "5 4 torn.ppm out.jpg --next /dev/stdin --recipe",
      "the name /dev/stdin can't go in a recipe: it would mean something else to another command",
    )
    expect_refusal(
      "5 4 torn.ppm out.jpg",
      "can't use torn.ppm as a motif: it ends before its last pixel",
    )
    expect_refusal("5 4 red.ppm out.jpg", "the picture's name has to end with .png or .ppm")

    // The ending is judged even before whether the picture would replace a motif.
    write_file("red.txt", "P3 1 1 255 255 0 0")
    expect_refusal("5 4 red.txt red.txt", "the picture's name has to end with .png or .ppm")
  })
}

test "a picture whose folder is missing can't be saved" with scenarios {
  with_tool(() => {
    expect run_command("5 4 red.ppm nowhere/out.png --size 10") == CommandResult {
      exit_code: 1,
      stderr: "tilings: can't save the picture: \"nowhere/out.png\": no such file or folder\n",
    }

    expect read_file("nowhere/out.png") is none
  })
}

test "a picture that can't be looked up counts as not saved, and not as refused" with scenarios {
  with_tool(() => {
    main_host().edit_disk(disk => { disk.denied = ["old.ppm"] })
    result = run_command("5 4 red.ppm old.ppm --size 1")
    expect result.exit_code == 1 and result.stderr.starts_with("tilings: can't save the picture: ")
  })
}

test "an option that's out of range is refused" with scenarios {
  (option, value) = each(("--size", 0), ("--size", 100_001), ("--limit", -1), ("--strip-height", 0))
  with_tool(() => {
    result = run_command("7 3 motif.ppm out.ppm {option} {value}")
    expect result.exit_code == 2 and result.stderr.contains(option)
  })
}

// Each run has a fault at one more of its calls to the disk. The last syncs the renamed file's
// folder.
test "only a fault at the very last step fails a run that has replaced the picture" with scenarios {
  command = "5 4 red.ppm old.ppm --next blue.ppm --size 3 --strip-height 1"
  with_tool(() => {
    expect run_command(command).exit_code == 0
    new = read_file_bytes("old.ppm")
    var exceptions = List<Int>(), last_to_fail = 0
    for passed in 0..50 {
      write_file("old.ppm", "old poster")
      main_host().edit_disk(disk => { disk.failing_calls = [passed] })
      has_failed = run_command(command).exit_code != 0
      is_new = read_file_bytes("old.ppm") == new
      expect is_new or (has_failed and read_file("old.ppm") == "old poster")
      if has_failed { last_to_fail = passed }
      if has_failed and is_new { exceptions.push(passed) }
    }

    expect exceptions == [last_to_fail] and last_to_fail < 40
  })
}

test "whatever fails, the picture is the old one or the whole new one" with scenarios {
  with_tool(() => check_all_or_nothing("7 3 motif.ppm old.ppm --size 3 --strip-height 1"))
}

test "a fault in cleaning up doesn't fail a run, and the next one finishes the job" with scenarios {
  command = "5 4 red.ppm poster.ppm --size 1"
  hidden = ".poster.ppm.f675fa3f71bb6031-3.saving~"
  with_tool(() => {
    write_file(hidden, "part of a poster")
    main_host().edit_disk(disk => { disk.denied = [hidden] })
    expect run_command(command).exit_code == 0 and read_file(hidden) is not none

    main_host().edit_disk(disk => { disk.denied = [] })
    expect run_command(command).exit_code == 0 and read_file(hidden) is none
  })
}

test "two motifs make a checkerboard" with scenarios {
  with_tool(() => {
    places = [(50, 50), (71, 20), (50, 84), (50, 22), (75, 41)]
    expect painted_at("5 4 red.ppm out.ppm --next blue.ppm", none_limited, places)
      == [red, red, red, blue, blue]
  })
}

test "three motifs take turns" with scenarios {
  with_tool(() => {
    command = "8 3 red.ppm out.ppm --next green.ppm --next blue.ppm --strip-height 7"
    expect painted_at(command, none_limited, [(50, 50), (50, 18), (81, 50), (72, 27), (27, 27)])
      == [red, green, green, blue, blue]
  })
}

// test/png.py has this case as a PNG.
test "four motifs take turns" with scenarios {
  with_tool(() => {
    command = "6 4 red.ppm out.ppm --next green.ppm --next blue.ppm --next yellow.ppm"
    expect painted_at(command, none_limited, [(50, 50), (50, 15), (70, 14), (80, 32), (19, 32)])
      == [red, green, blue, yellow, yellow]
  })
}

test "pixels at the limit have the mean of the motifs' averages" with scenarios {
  with_tool(() => {
    command = "5 4 red.ppm out.ppm --next half.ppm --limit 3"
    places = [(50, 40), (52, 30), (58, 28), (50, 98)]
    expect painted_at(command, "6899 reached the limit of 3", places)
      == [red, blue, Color { red: 0, green: 0, blue: 0 }, Color { red: 128, green: 0, blue: 64 }]
  })
}

test "a number of motifs that doesn't fit is refused with those that do" with scenarios {
  three = "red.ppm out.ppm --next green.ppm --next blue.ppm"
  undivided = "the number of motifs has to divide the number of polygons at a corner, "
    + "and 3 doesn't divide 4"
  with_tool(() => {
    expect_refusal("6 4 {three}", "{undivided}. Numbers of motifs that fit: 1, 2, 4")
    expect_refusal("5 4 {three}", "{undivided}. Numbers of motifs that fit: 1, 2")
    expect_refusal(
      "5 6 {three}",
      "three or more motifs need an even number of sides, and 5 is odd. "
        + "Numbers of motifs that fit: 1, 2",
    )
    expect_refusal("2 4 {three}", "a polygon needs at least 3 sides")
  })
}

test "eight motifs are the most, and a file that's named twice counts twice" with scenarios {
  eight = "red.ppm out.ppm --size 2" + " --next red.ppm".repeat(7)
  with_tool(() => {
    expect_refusal(
      "4 72 {eight} --next red.ppm",
      "9 motifs are too many, since the most is 8. Numbers of motifs that fit: 1, 2, 3, 4, 6, 8",
    )
    expect_refusal("2 72 {eight} --next red.ppm", "a polygon needs at least 3 sides")
    expect run_command("4 72 {eight}").exit_code == 0
  })
}

test "a later motif that's missing, damaged or would be replaced is named" with scenarios {
  with_tool(() => {
    expect_refusal(
      "8 3 red.ppm out.ppm --next absent.ppm --next blue.ppm",
      "\"absent.ppm\": no such file or folder",
    )
    expect_refusal(
      "8 3 red.ppm out.ppm --next green.ppm --next torn.ppm",
      "can't use torn.ppm as a motif: it ends before its last pixel",
    )
    for name in ["red.ppm", "green.ppm", "blue.ppm"] {
      expect_refusal(
        "8 3 red.ppm {name} --next green.ppm --next blue.ppm",
        "can't save as {name}: the picture would replace the motif {name}",
      )
    }
  })
}

test "a polygon with many sides gets enough samples to blend its thin triangles" with scenarios {
  set_time_limit(120s)
  with_tool(() => {
    expect run_command("500 3 black_white.ppm out.ppm --size 200").exit_code == 0
    expect ppm.read(saved("out.ppm")).pixels[200 * 67 + 95]
      == Color { red: 104, green: 104, blue: 104 }
  })
}

// A pixel with more samples is likelier to have one at the limit.
test "sampling gets denser just where the disk's share for a triangle is too small" with scenarios {
  set_time_limit(120s)
  (sides, size, options, count) = each(
    (101, 128, "--limit 40", "8105 reached the limit of 40"),
    (101, 129, "--limit 40", "8215 reached the limit of 40"),
    (19, 222, "--limit 9 --strip-height 7", "23720 reached the limit of 9"),
    (19, 223, "--limit 9", "23953 reached the limit of 9"),
  )
  with_tool(() => {
    expect run_command("{sides} 3 red.ppm out.ppm --size {size} {options}")
      == CommandResult { stdout: "Painted {size} x {size} pixels, of which {count} reflections.\n" }
  })
}

test "a recipe is printed, and stored in the picture" with scenarios {
  with_tool(() => {
    expect_recipe(
      "5 4 red.ppm out.ppm --recipe --size 100",
      "out.ppm",
      "100 x 100 pixels, of which {none_limited}",
      "tilings 5 4 red.ppm --size 100",
    )
    expect_recipe(
      "--limit 3 --size 100 --recipe 5 4 red.ppm out.png --next half.ppm",
      "out.png",
      "100 x 100 pixels, of which 6899 reached the limit of 3",
      "tilings 5 4 red.ppm --next half.ppm --size 100 --limit 3",
    )
  })
}

test "a recipe leaves out options that were given their defaults" with scenarios {
  with_tool(
    () => expect_recipe(
      "7 3 red.ppm out.png --size 2000 --limit 1000 --recipe",
      "out.png",
      "2000 x 2000 pixels, of which {none_limited}",
      "tilings 7 3 red.ppm",
    )
  )
}

test "a recipe has a limit as it was given, and nothing that can't change the file" with scenarios {
  with_tool(
    () => expect_recipe(
      "4 6 red.ppm out.png --next ./red.ppm --size 10 --strip-height 3 --limit 2000000000000"
        + " --recipe",
      "out.png",
      "10 x 10 pixels, of which 0 reached the limit of 2,000,000,000,000",
      "tilings 4 6 red.ppm --size 10 --limit 2000000000000",
    )
  )
}

test "a recipe has quoted names and plain numbers" with scenarios {
  with_tool(
    () => expect_recipe(
      `8 3 art/red.ppm out.png --next "l'été vert.ppm" --next=-blue.ppm --size=0100 --limit 50000`
        + " --recipe",
      "out.png",
      "100 x 100 pixels, of which 0 reached the limit of 50,000",
      `tilings 8 3 art/red.ppm --next 'l'\''été vert.ppm' --next ./-blue.ppm --size 100`
        + " --limit 50000",
    )
  )
}

test "a name with a control character is only refused for a recipe" with scenarios {
  command = "5 4 red.ppm out.ppm --next 'dark\tblue.ppm' --size 100"
  message =
    "the name dark\tblue.ppm can't go in a recipe: it has a control character or isn't UTF-8"
  with_tool(() => {
    expect_refusal("{command} --recipe", message)
    expect_refusal("5 4 'dark\tblue.ppm' out.ppm --next absent.ppm --recipe", message)
    expect run_command(command) == CommandResult {
      stdout: "Painted 100 x 100 pixels, of which {none_limited} reflections.\n",
    }

    expect stored_recipe("out.ppm") is none

    // The picture's name isn't in the recipe.
    expect run_command("5 4 red.ppm 'a\tb.ppm' --size 1 --recipe").exit_code == 0
  })
}

// test/piped.sh has real pipes and devices.
test "a name for one of the run's own files is refused for a recipe" with scenarios {
  name = each("/dev/stdin", "/dev/fd/63", "/proc/self/fd/0")
  message = "the name {name} can't go in a recipe: it would mean something else to another command"
  with_tool(() => {
    expect_refusal("5 4 {name} out.ppm --recipe", message)
    expect_refusal("5 4 torn.ppm out.ppm --next {name} --recipe", message)

    // The counts are still judged first.
    result = run_command("6 3 {name} out.png --recipe")
    expect result.exit_code == 2 and result.stdout == "" and result.stderr.contains("flat plane")
  })
}

test "a motif that's missing is refused as missing, with a recipe too" with scenarios {
  with_tool(
    () => expect_refusal(
      "5 4 absent.ppm out.ppm --recipe",
      "\"absent.ppm\": no such file or folder",
    )
  )
}

test "a request that's refused prints no recipe" with scenarios {
  with_tool(
    () => expect_refusal(
      "6 3 red.ppm out.ppm --recipe",
      "3 polygons of 6 sides at each corner tile the flat plane: their angles add up to 360 "
        + "degrees, and a hyperbolic tiling needs more than 360. With 6 sides, at least 4 have to meet",
    )
  )
}

test "with a recipe too, any strip height gives the same bytes and report" with scenarios {
  picture = each("out.png", "out.ppm")
  command = "5 4 red.ppm {picture} --next blue.ppm --size 9 --recipe"
  with_tool(() => {
    (result, file) = (run_command(command), saved(picture))
    for height in [1, 7, 1000] {
      expect run_command("{command} --strip-height {height}") == result and saved(picture) == file
    }
  })
}

test "with a recipe too, one motif gives the same bytes however often it's given" with scenarios {
  picture = each("out.png", "out.ppm")
  command = "4 6 motif.ppm {picture} --size 9 --recipe"
  with_tool(() => {
    (result, file) = (run_command(command), saved(picture))
    for next in ["--next motif.ppm", "--next ./motif.ppm --next motif.ppm"] {
      expect run_command("{command} {next}") == result and saved(picture) == file
    }
  })
}

test "a recipe lists every --next if any is another file, even a copy" with scenarios {
  next = each("--next red.ppm --next blue.ppm", "--next art/red.ppm --next red.ppm")
  with_tool(() => {
    expect run_command("4 6 red.ppm out.ppm {next} --size 1 --recipe").exit_code == 0
    expect stored_recipe("out.ppm") == "tilings 4 6 red.ppm {next} --size 1"
  })
}

test "whatever fails, a picture with a recipe is the old one or the whole new one" with scenarios {
  with_tool(() => check_all_or_nothing("5 4 red.ppm old.ppm --next ./red.ppm --size 2 --recipe"))
}

test "a picture with a recipe can be a motif" with scenarios {
  with_tool(() => {
    expect run_command("7 3 motif.ppm bare.ppm --size 5").exit_code == 0
    expect run_command("7 3 motif.ppm out.ppm --size 5 --recipe").exit_code == 0
    expect ppm.read(saved("out.ppm")) == ppm.read(saved("bare.ppm"))
  })
}
