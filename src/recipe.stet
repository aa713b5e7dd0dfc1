// The command that paints a picture again, as a line to paste into a shell, and which motifs can go
// in one.
part proofs/recipe

import cli
import io
import system
import ./plain_file { Comment }
import ./request { Failure, Options, default_limit, default_size }

// A motif's name, as it was typed.
pub type Name = Text where not it.has_controls()

// There's no strip height here, since a file has to have the same bytes whatever that is.
pub data Recipe { sides: Int, meeting: Int, motifs: List<Name>, size: Int, limit: Int }
  where motifs.size >= 1

// Refuses the request if one of its motifs can't go in a recipe.
pub fn Recipe.new(options: Options) -> Recipe {
  claim if succeeds { is_recipe_of(options, result) }
  claim if succeeds {
    every file in options.motif_files() { is_known_to_last(file) }
  }

  claim never uses files except [io.stat, io.is_same_file]

  files = options.motif_files()
  var motifs = files.map(file => name_in_recipe(file))

  // One motif has to make the same bytes however many times it's given.
  if are_one_file(files) { motifs.truncate(1) }
  Recipe {
    sides: options.sides,
    meeting: options.meeting,
    motifs,
    size: options.size,
    limit: options.limit,
  }
}

fn name_in_recipe(file: cli.File) -> Name {
  claim if succeeds { is_known_to_last(file) }

  typed = file.text()
  name = name_of(system.raw_name_bytes(typed))
    else fail unfit_for_recipe(file, "it has a control character or isn't UTF-8")
  if typed == "/dev/stdin" or typed.starts_with("/dev/fd/") or typed.starts_with("/proc/") {
    fail unfit_for_recipe(file, "it would mean something else to another command")
  }

  // This doesn't open the file, which could wait on a pipe. One that's missing is refused later.
  stat = io.stat(file.path()) catch e { fail Failure.refused("{e}") }
  if stat is some(found) and found.kind is :pipe | :socket | :char_device | :block_device {
    fail unfit_for_recipe(file, "it's a pipe or a device")
  }

  name
}

fn unfit_for_recipe(file: cli.File, reason: Str) -> Failure {
  :refused("the name {file.text()} can't go in a recipe: {reason}")
}

// Returns none if the name can't go in a recipe.
fn name_of(typed: [u8]) -> Name? {
  claim (result is not none) == (typed.utf8() is some(text) and not text.has_controls())
  claim if result is some(name) { name.bytes == typed }

  Name.of(try typed.utf8())
}

fn are_one_file(files: [cli.File]) -> Bool {
  require files.size >= 1
  claim if succeeds and result {
    every i in 1..files.size { is_known_to_be_same(files[i], files[0]) }
  }

  files[1..].all(file => io.is_same_file(file.path(), files[0].path())) catch e {
    fail Failure.refused("{e}")
  }
}

spec fn is_name_of(file: cli.File, name: Str) -> Bool {
  name.bytes == system.raw_name_bytes(file.text())
}

pub spec fn is_recipe_of(options: Options, found: Recipe) -> Bool {
  files = options.motif_files()
  found.sides == options.sides
    and found.meeting == options.meeting
    and found.size == options.size
    and found.limit == options.limit
    and found.motifs.size == (if are_one_file returned true { 1 } else { files.size })
    and every i in 0..found.motifs.size { is_name_of(files[i], found.motifs[i]) }
}

// Whether its name means the same to another command, and the system has said that it's no stream.
pub spec fn is_known_to_last(file: cli.File) -> Bool {
  name = file.text()
  name != "/dev/stdin"
    and not name.starts_with("/dev/fd/")
    and not name.starts_with("/proc/")
    and any io.stat(path) returned found {
      identical(path, file.path())
        and if found is some(stat) { stat.kind is :file | :folder | :link | :unknown }
    }
}

spec fn is_known_to_be_same(file: cli.File, other: cli.File) -> Bool {
  any io.is_same_file(a, b) returned true {
    identical(a, file.path()) and identical(b, other.path())
  }
}

pub fn Recipe.line(self) -> Comment {
  // Nothing in it can end a PPM's comment, or a shell's line.
  claim not result.has('\n') and not result.has('\r')

  var line = "tilings {@sides} {@meeting} {word_for(@motifs[0])}"
  for name in @motifs[1..] { line.add(" --next {word_for(name)}") }
  if @size != default_size { line.add(" --size {@size}") }
  if @limit != default_limit { line.add(" --limit {@limit}") }
  Comment.of(line) else panic("a system's command lines are far shorter than this")
}

const needs_no_quotes =
  ascii_set_where(c => c is 'a'..='z' | 'A'..='Z' | '0'..='9' | '.' | '_' | '-' | '/')

fn word_for(name: Str) -> Text {
  // A shell passes on the name, or the same file's with ./ before it, and never an option.
  claim read_by_shell(result, false) is some(passed)
    and (passed == name.bytes or passed == "./".bytes + name.bytes)
    and not passed.starts_with("-")
  claim every c in result.bytes { c >= ' ' or name.bytes.has(c) }

  path = if name.starts_with("-") { "./{name}" } else { "{name}" }
  if path.bytes.all(c => needs_no_quotes.has(c)) {
    proof bare_word_reads_back(path)
    return path
  }

  proof quoted_word_reads_back(path)
  "'" + path.replace("'", `'\''`) + "'"
}
