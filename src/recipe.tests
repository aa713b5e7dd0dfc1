import shlex

const plain = Recipe { sides: 7, meeting: 3, motifs: ["a.ppm"], size: 2000, limit: 1000 }

test "options come in the help's order, unless they're at their defaults" {
  expect plain.line() == "tilings 7 3 a.ppm"
  expect Recipe { ..plain, size: 1000 }.line() == "tilings 7 3 a.ppm --size 1000"
  expect Recipe { ..plain, limit: 2000 }.line() == "tilings 7 3 a.ppm --limit 2000"
  expect Recipe { ..plain, motifs: ["a.ppm", "c", "a.ppm", "c"], size: 14_400, limit: 0 }.line()
    == "tilings 7 3 a.ppm --next c --next a.ppm --next c --size 14400 --limit 0"
}

test "a name can't be taken for an option, or be changed by the shell" {
  expect word_for("../Art_2/a-b.ppm") == "../Art_2/a-b.ppm"
  expect word_for("-a.ppm") == "./-a.ppm"
  expect word_for("--a b.ppm") == "'./--a b.ppm'"
  expect word_for("été.ppm") == "'été.ppm'"
  expect word_for(`'a''\`) == `''\''a'\'''\''\'`
}

test "all punctuation but . _ - and / is quoted" {
  for c in ` !"#$%&()*+,:;<=>?@[\]^{|}~`.chars { expect word_for("a{c}") == "'a{c}'" }
  expect word_for("a`") == "'a`'"
}

test "a name is refused if it has a control character or isn't UTF-8" {
  expect name_of(each("a\tb", "a\n", "\r", "\u{1f}", "\u{7f}", "\u{80}", "\u{9f}")) is none
  expect name_of([0xe9, 't']) is none and name_of([0xed, 0xa0, 0x80]) is none
  for name in [" ", "~", "\u{a0}", "\u{2028}", "\u{10fee9}"] { expect name_of(name) == name }
}

// test/recipe.py has real shells do this.
test "splitting the line as a shell does gives the names back" (name: Name) {
  if name.is_empty() { return }  // The command line refuses that.
  path = if name.starts_with("-") { "./{name}" } else { "{name}" }
  expect shlex.split(Recipe { ..plain, motifs: [name, name] }.line())
    == ["tilings", "7", "3", path, "--next", path]
}
