// The command: judges the request, reads the motifs, saves the picture, and reports on it. The
// rules that every run is proved to keep come after the code.
must only panic explicitly  // So no sum can overflow, and no index be out of range.

import cli
import file_changes
import io
import system
import ./leftovers
import ./motif { Motif, Motifs, max_motifs }
import ./plain_file { Comment }
import ./poster { Format }
import ./ppm
import ./recipe { Recipe, is_known_to_last, is_recipe_of }
import ./request { Failure, Options }
import ./scene { Scene }
import ./tiling { Tiling }

fn main() -> u8 {
  claim if run returned _ { result == 0 }

  options = cli.read<Options>("tilings") catch e { return cli.report(e) }
  run(options) catch failure {
    return match failure {
      :not_saved(message) => report_failure(1, message)
      :refused(message) => report_failure(2, message)
    }
  }

  0
}

fn run(options: Options) {
  // Once the picture is saved, nothing fails the run. A print could, by changing its exit code.
  claim if save_picture returned _ { succeeds }
  claim never uses Console except [io.write_stdout]

  // Each of these may refuse the request, and NOTES.md gives their order.
  tiling = tiling_of(options)
  comment: Comment? = if options.recipe { Recipe(options).line() } else { none }
  motifs = read_motifs(options)
  format = format_of(options.picture)
  refuse_to_replace_a_motif(options)

  scene = Frozen.of(Scene(tiling, motifs, options.size, options.limit))
  limited = save_picture(scene, format, comment, options)
  report_success(options, limited, comment)
}

// Refuses counts that can't tile the hyperbolic plane, or that the number of motifs doesn't fit.
fn tiling_of(options: Options) -> Tiling {
  tiling = Tiling(options.sides, options.meeting) catch refusal {
    fail Failure.refused(refusal.explanation())
  }

  count = options.motif_files().size
  if tiling.misfit(count) is some(misfit) {
    fail Failure.refused(misfit.explanation(tiling, count))
  }

  tiling
}

fn read_motifs(options: Options) -> Motifs {
  require options.motif_files().size <= max_motifs
  claim if succeeds { are_read_in_order(result, options) }

  var motifs = List<Motif>()
  for file in options.motif_files() { motifs.push(read_motif(file)) }
  motifs
}

fn read_motif(file: cli.File) -> Motif {
  bytes = io.read(file.path(), ppm.max_bytes) catch e {
    fail if e.reason is :too_large { unusable(file, :too_long) } else { Failure.refused("{e}") }
  }

  ppm.read(bytes) catch damage { fail unusable(file, damage) }
}

fn unusable(file: cli.File, damage: ppm.Damage) -> Failure {
  :refused("can't use {file.text()} as a motif: {damage.explanation}")
}

fn format_of(file: cli.File) -> Format {
  name = file.text().lower_ascii()
  Format.all.first_where(format => name.ends_with(".{format.name}"))
    else fail Failure.refused("the picture's name has to end with .png or .ppm")
}

fn refuse_to_replace_a_motif(options: Options) {
  for file in options.motif_files() {
    is_picture = io.is_same_file(file.path(), options.picture.path()) catch e { fail not_saved(e) }
    if is_picture {
      fail Failure.refused(
        "can't save as {options.picture.text()}: the picture would replace the motif {file.text()}"
      )
    }
  }
}

// Paints the picture into its file, and returns how many pixels reached the reflection limit.
fn save_picture(scene: Frozen<Scene>, format: Format, comment: Comment?, options: Options) -> Int {
  claim before poster.write(_, _, stored, _, _) { stored == comment }
  claim if file_changes.save_by_writer returned _ { succeeds }

  // The new picture may need the room that stopped runs' hidden files take.
  leftovers.remove_for(options.picture.path())
  var limited = 0
  file_changes.save_by_writer(options.picture.path(), (edit out) => {
    limited =
      poster.write(scene, format, comment, options.strip_height, bytes => out.add(bytes)).limited
  }) catch e {
    fail not_saved(e)
  }

  // Other runs may have been stopped meanwhile.
  leftovers.remove_for(options.picture.path())
  limited
}

fn not_saved(e: io.Error) -> Failure { :not_saved("can't save the picture: {e}") }

fn report_success(options: Options, limited: Int, comment: Comment?) {
  summary = "Painted {options.size} x {options.size} pixels, of which {limited} reached the limit "
    + "of {options.limit.with_noun("reflection")}."
    + (if comment is some(text) { "\nRecipe: {text}" } else { "" })
  io.write_stdout("{summary}\n") catch e {
    io.print_error("{summary}\ntilings: the picture is saved, but its report wasn't printed: {e}")
  }
}

fn report_failure(exit_code: u8, message: Str) -> u8 {
  io.report(exit_code, "tilings: {system.unquoted_line(message)}")
}

// The rest of this file is the rules for the whole program, which can only be stated here.

// The only write is the save that replaces the picture all at once. Only its hidden files are
// removed.
claim never uses files except [
  io.read,
  io.stat,
  io.is_same_file,
  file_changes.save_by_writer,
  file_changes.Writer.add,
  leftovers.remove_for,
]

claim never uses file_changes.save_by_writer except [save_picture]
claim never uses leftovers.remove_for except [save_picture]

// It only reads the motifs, and only looks up those and the picture. package.stet can't say so.
claim before io.read(path, _) { is_a_motif(path) }
claim before io.stat(path) { is_a_motif(path) or is_the_picture(path) }

claim before io.is_same_file(path, other) {
  is_a_motif(path) and (is_a_motif(other) or is_the_picture(other))
}

// Each read gives up at 100 MB.
claim before io.read(_, max_bytes) { max_bytes <= 100_000_000 }

// A recipe only names files that can be read again. That's known before any is read, so a run that
// has one never waits on a pipe.
claim before io.read(_, _) {
  any cli.read<Options> returned options {
    if options.recipe {
      every file in options.motif_files() { is_known_to_last(file) }
    }
  }
}

// It only saves the picture, and only once that's known not to be any of the motifs.
claim before file_changes.save_by_writer(path, _, _) {
  any cli.read<Options> returned options {
    identical(path, options.picture.path())
      and every file in options.motif_files() { is_known_to_differ(file, path) }
  }
}

// It only cleans up beside the picture.
claim before leftovers.remove_for(path) { is_the_picture(path) }

// What's painted is what was asked for.
claim before poster.write(scene, _, _, strip_height, _) {
  any cli.read<Options> returned options {
    scene.tiling.sides == options.sides
      and scene.tiling.meeting == options.meeting
      and are_read_in_order(scene.motifs, options)
      and scene.size == options.size
      and scene.limit == min(options.limit, 1_000_000_000_000)
      and strip_height == options.strip_height
  }
}

// The picture has a recipe just if one was asked for, and it's this request's.
claim before poster.write(_, _, comment, _, _) {
  any cli.read<Options> returned options {
    (comment is not none) == options.recipe
      and if comment is some(text) {
        any Recipe.line(found) returned line { is_recipe_of(options, found) and line == text }
      }
  }
}

// The report ends with the recipe that was stored.
claim before io.write_stdout(printed) {
  any save_picture(_, _, comment, _) returned _ {
    if comment is some(text) {
      printed.ends_with("\nRecipe: ".bytes + text.bytes + "\n".bytes)
    }
  }
}

spec fn is_a_motif(path: Path) -> Bool {
  any cli.read<Options> returned options {
    any file in options.motif_files() { identical(path, file.path()) }
  }
}

spec fn is_the_picture(path: Path) -> Bool {
  any cli.read<Options> returned options { identical(path, options.picture.path()) }
}

spec fn is_read_from(file: cli.File, motif: Motif) -> Bool {
  any read_motif(named) returned found { identical(named, file) and found == motif }
}

spec fn are_read_in_order(motifs: [Motif], options: Options) -> Bool {
  files = options.motif_files()
  motifs.size == files.size and every i in 0..files.size { is_read_from(files[i], motifs[i]) }
}

spec fn is_known_to_differ(file: cli.File, path: Path) -> Bool {
  any io.is_same_file(a, b) returned false { identical(a, file.path()) and identical(b, path) }
}
