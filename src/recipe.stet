// The command that paints a picture again, as a line to paste into a shell.
part proofs/recipe

import ./plain_file { Comment }
import ./request { default_limit, default_size }

// A motif's name, as it was typed.
pub type Name = Text where not it.has_controls()

// Returns none if the name can't go in a recipe.
pub fn name_of(typed: [u8]) -> Name? {
  claim (result is not none) == (typed.utf8() is some(text) and not text.has_controls())
  claim if result is some(name) { name.bytes == typed }

  Name.of(try typed.utf8())
}

// There's no strip height here, since a file has to have the same bytes whatever that is.
pub data Recipe { sides: Int, meeting: Int, motifs: List<Name>, size: Int, limit: Int }
  where motifs.size >= 1

pub fn Recipe.line(self) -> Comment {
  // Nothing in it can end a PPM's comment, or a shell's line.
  claim not result.has('\n') and not result.has('\r')

  var line = "tilings {@sides} {@meeting} {word_for(@motifs[0])}"
  for name in @motifs[1..] { line.add(" --next {word_for(name)}") }
  if @size != default_size { line.add(" --size {@size}") }
  if @limit != default_limit { line.add(" --limit {@limit}") }
  Comment.of(line) else panic("a system's command lines are far shorter than this")
}

const needs_no_quotes =
  ascii_set_where(c => c is 'a'..='z' | 'A'..='Z' | '0'..='9' | '.' | '_' | '-' | '/')

fn word_for(name: Str) -> Text {
  // A shell passes on the name, or the same file's with ./ before it, and never an option.
  claim read_by_shell(result, false) is some(passed)
    and (passed == name.bytes or passed == "./".bytes + name.bytes)
    and not passed.starts_with("-")
  claim every c in result.bytes { c >= ' ' or name.bytes.has(c) }

  path = if name.starts_with("-") { "./{name}" } else { "{name}" }
  if path.bytes.all(c => needs_no_quotes.has(c)) {
    proof bare_word_reads_back(path)
    return path
  }

  proof quoted_word_reads_back(path)
  "'" + path.replace("'", `'\''`) + "'"
}
