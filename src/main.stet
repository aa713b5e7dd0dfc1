// The command line: reads the arguments and the motifs, saves the picture, and reports on it.
must only panic explicitly  // So no sum can overflow, and no index be out of range.

import cli
import file_changes
import io
import system
import ./leftovers
import ./motif { Motif, Motifs, max_motifs }
import ./plain_file { Comment }
import ./poster { Format }
import ./ppm
import ./recipe { Recipe }
import ./request { Failure, Options }
import ./scene { Scene }
import ./tiling { Tiling }

// The only write is the save that replaces the picture all at once. Only its hidden files are
// removed.
claim never uses files except [
  io.read,
  io.stat,
  io.is_same_file,
  file_changes.save_by_writer,
  file_changes.Writer.add,
  leftovers.remove_for,
]

claim never uses file_changes.save_by_writer except [save_picture]
claim never uses leftovers.remove_for except [save_picture]

// The only read gives up at 100 MB.
claim before io.read(_, max_bytes) { max_bytes <= 100_000_000 }

fn read_motif(file: cli.File) -> Motif {
  bytes = io.read(file.path(), ppm.max_bytes) catch e {
    fail if e.reason is :too_large { unusable(file, :too_long) } else { Failure.refused("{e}") }
  }

  ppm.read(bytes) catch damage { fail unusable(file, damage) }
}

spec fn is_read_from(file: cli.File, motif: Motif) -> Bool {
  any read_motif(named) returned found { identical(named, file) and found == motif }
}

spec fn are_read_in_order(motifs: [Motif], options: Options) -> Bool {
  files = options.motif_files()
  motifs.size == files.size and every i in 0..files.size { is_read_from(files[i], motifs[i]) }
}

fn read_motifs(options: Options) -> Motifs {
  require options.motif_files().size <= max_motifs
  claim if succeeds { are_read_in_order(result, options) }

  var motifs = List<Motif>()
  for file in options.motif_files() { motifs.push(read_motif(file)) }
  motifs
}

fn unusable(file: cli.File, damage: ppm.Damage) -> Failure {
  :refused("can't use {file.text()} as a motif: {damage.explanation}")
}

fn format_of(file: cli.File) -> Format {
  name = file.text().lower_ascii()
  Format.all.first_where(format => name.ends_with(".{format.name}"))
    else fail Failure.refused("the picture's name has to end with .png or .ppm")
}

// Whether its name means the same to another command, and the system has said that it's no stream.
spec fn is_known_to_last(file: cli.File) -> Bool {
  name = file.text()
  name != "/dev/stdin"
    and not name.starts_with("/dev/fd/")
    and not name.starts_with("/proc/")
    and any io.stat(path) returned found {
      identical(path, file.path())
        and if found is some(stat) { stat.kind is :file | :folder | :link | :unknown }
    }
}

fn name_in_recipe(file: cli.File) -> recipe.Name {
  claim if succeeds { is_known_to_last(file) }

  typed = file.text()
  name = recipe.name_of(system.raw_name_bytes(typed))
    else fail unfit_for_recipe(file, "it has a control character or isn't UTF-8")
  if typed == "/dev/stdin" or typed.starts_with("/dev/fd/") or typed.starts_with("/proc/") {
    fail unfit_for_recipe(file, "it would mean something else to another command")
  }

  // This doesn't open the file, which could wait on a pipe. One that's missing is refused later.
  stat = io.stat(file.path()) catch e { fail Failure.refused("{e}") }
  if stat is some(found) and found.kind is :pipe | :socket | :char_device | :block_device {
    fail unfit_for_recipe(file, "it's a pipe or a device")
  }

  name
}

fn unfit_for_recipe(file: cli.File, reason: Str) -> Failure {
  :refused("the name {file.text()} can't go in a recipe: {reason}")
}

spec fn is_known_to_be_same(file: cli.File, other: cli.File) -> Bool {
  any io.is_same_file(a, b) returned true {
    identical(a, file.path()) and identical(b, other.path())
  }
}

fn are_one_file(files: [cli.File]) -> Bool {
  require files.size >= 1
  claim if succeeds and result {
    every i in 1..files.size { is_known_to_be_same(files[i], files[0]) }
  }

  files[1..].all(file => io.is_same_file(file.path(), files[0].path())) catch e {
    fail Failure.refused("{e}")
  }
}

spec fn is_name_of(file: cli.File, name: Str) -> Bool {
  name.bytes == system.raw_name_bytes(file.text())
}

spec fn is_recipe_of(options: Options, found: Recipe) -> Bool {
  files = options.motif_files()
  found.sides == options.sides
    and found.meeting == options.meeting
    and found.size == options.size
    and found.limit == options.limit
    and found.motifs.size == (if are_one_file returned true { 1 } else { files.size })
    and every i in 0..found.motifs.size { is_name_of(files[i], found.motifs[i]) }
}

fn recipe_of(options: Options) -> Recipe {
  claim if succeeds { is_recipe_of(options, result) }

  files = options.motif_files()
  var motifs = files.map(file => name_in_recipe(file))

  // One motif has to make the same bytes however many times it's given.
  if are_one_file(files) { motifs.truncate(1) }
  Recipe {
    sides: options.sides,
    meeting: options.meeting,
    motifs,
    size: options.size,
    limit: options.limit,
  }
}

spec fn is_known_to_differ(file: cli.File, path: Path) -> Bool {
  any io.is_same_file(a, b) returned false { identical(a, file.path()) and identical(b, path) }
}

// Returns how many pixels reached the reflection limit.
fn save_picture(scene: Frozen<Scene>, comment: Comment?, options: Options) -> Int {
  // It only saves the picture, and only once that's known not to be any of the motifs.
  claim before file_changes.save_by_writer(path, _, _) {
    identical(path, options.picture.path())
      and every file in options.motif_files() { is_known_to_differ(file, path) }
  }

  claim before poster.write(_, _, stored, _, _) { stored == comment }
  claim before leftovers.remove_for(path) { identical(path, options.picture.path()) }
  claim if file_changes.save_by_writer returned _ { succeeds }

  format = format_of(options.picture)
  for file in options.motif_files() {
    if io.is_same_file(file.path(), options.picture.path()) {
      fail Failure.refused(
        "can't save as {options.picture.text()}: the picture would replace the motif {file.text()}"
      )
    }
  }

  // The new picture may need the room that they take.
  leftovers.remove_for(options.picture.path())
  var limited = 0
  file_changes.save_by_writer(options.picture.path(), (edit out) => {
    limited =
      poster.write(scene, format, comment, options.strip_height, bytes => out.add(bytes)).limited
  })

  // Other runs may have been stopped meanwhile.
  leftovers.remove_for(options.picture.path())
  limited
}

fn run(options: Options) {
  // What's painted is what was asked for.
  claim before poster.write(scene, _, _, strip_height, _) {
    scene.tiling.sides == options.sides
      and scene.tiling.meeting == options.meeting
      and are_read_in_order(scene.motifs, options)
      and scene.size == options.size
      and scene.limit == min(options.limit, 1_000_000_000_000)
      and strip_height == options.strip_height
  }

  // The picture has a recipe just if one was asked for, and it's this request's.
  claim before poster.write(_, _, comment, _, _) {
    (comment is not none) == options.recipe
      and if comment is some(text) {
        any Recipe.line(found) returned line { is_recipe_of(options, found) and line == text }
      }
  }

  // A recipe only names files that can be read again. That's known before any is read, so a run
  // that has one never waits on a pipe.
  claim before io.read(_, _) {
    if options.recipe {
      every file in options.motif_files() { is_known_to_last(file) }
    }
  }

  // The report ends with the recipe that was stored.
  claim before io.write_stdout(printed) {
    any save_picture(_, comment, _) returned _ {
      if comment is some(text) {
        printed.ends_with("\nRecipe: ".bytes + text.bytes + "\n".bytes)
      }
    }
  }

  // Once the picture is saved, nothing fails the run. A print could, by changing its exit code.
  claim if save_picture returned _ { succeeds }
  claim never uses Console except [io.write_stdout]

  tiling = Tiling(options.sides, options.meeting) catch refusal {
    fail Failure.refused(refusal.explanation())
  }

  count = options.motif_files().size
  if tiling.misfit(count) is some(misfit) {
    fail Failure.refused(misfit.explanation(tiling, count))
  }

  line: Comment? = if options.recipe { recipe_of(options).line() } else { none }
  scene = Frozen.of(Scene(tiling, read_motifs(options), options.size, options.limit))
  limited = save_picture(scene, line, options) catch io.Error(e) {
    fail Failure.not_saved("can't save the picture: {e}")
  }

  summary = "Painted {options.size} x {options.size} pixels, of which {limited} reached the limit "
    + "of {options.limit.with_noun("reflection")}."
    + (if line is some(text) { "\nRecipe: {text}" } else { "" })
  io.write_stdout("{summary}\n") catch e {
    io.print_error("{summary}\ntilings: the picture is saved, but its report wasn't printed: {e}")
  }
}

fn report(exit_code: u8, message: Str) -> u8 {
  io.report(exit_code, "tilings: {system.unquoted_line(message)}")
}

fn main() -> u8 {
  claim if run returned _ { result == 0 }

  options = cli.read<Options>("tilings") catch e { return cli.report(e) }
  run(options) catch failure {
    return match failure {
      :not_saved(message) => report(1, message)
      :refused(message) => report(2, message)
    }
  }

  0
}
