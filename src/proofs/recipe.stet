part of recipe

// What a POSIX shell makes of a word. It's none if the shell might split it or expand a part of it,
// or if a quote is left open.
spec fn read_by_shell(word: [u8], is_in_quotes: Bool) -> [u8]? {
  decreases word.size

  if word.size == 0 {
    return if is_in_quotes { none } else { some([]) }
  }

  if word[0] == '\'' { return read_by_shell(word[1..], not is_in_quotes) }
  if is_in_quotes or not is_special(word[0]) {
    return some([word[0]] + try read_by_shell(word[1..], is_in_quotes))
  }

  if word[0] != '\\' or word.size == 1 or word[1] == '\n' { return none }
  some([word[1]] + try read_by_shell(word[2..], false))
}

spec fn is_special(c: u8) -> Bool {
  c <= ' '
    or c >= 0x7f
    or c is '|' | '&' | ';' | '<' | '>' | '(' | ')' | '$' | '`' | '\\' | '"' | '\'' | '*' | '?'
      | '[' | ']' | '#' | '~' | '=' | '%' | '!' | '^' | '{' | '}'
}

proof fn bare_word_reads_back(word: [u8]) {
  require every c in word { not is_special(c) }
  decreases word.size
  claim read_by_shell(word, false) == some(word)

  if word.size > 0 { bare_word_reads_back(word[1..]) }
}

spec fn escaped(path: [u8]) -> [u8] { path.replace("'", `'\''`) }

proof fn escape_first(path: [u8]) {
  require path.size > 0
  claim escaped(path)
    == (if path[0] == '\'' { `'\''`.bytes } else { [path[0]] }) + escaped(path[1..])
}

proof fn quoted_word_reads_back(path: [u8]) {
  decreases path.size
  claim read_by_shell(escaped(path) + "'", true) == some(path)

  if path.size > 0 {
    escape_first(path)
    quoted_word_reads_back(path[1..])
  }
}
