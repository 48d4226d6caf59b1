expect matches(["*.bak", "*.log"], each("a.log", ".log", ".old.log", "x/y/b.log", "a.bak"))
expect not matches(["*.bak", "*.log"], each("b.LOG", "b.log.1", "blog", "old.log/c.ini"))
expect not matches(["logs*"], "logs/trend")
expect not matches([], "a.log")

test "only a star is special" {
  (pattern, other) = each(("a?", "ab"), ("[ab]", "a"), (`a\b`, "ab"), (`\*`, "*"), (`a\`, "a"))
  expect matches([pattern], pattern) and not matches([pattern], other)
}

table Symbol    | char: Char {
  star          | '*'
  letter        | 'a'
  capital       | 'A'
  dot           | '.'
  question_mark | '?'
  backslash     | '\\'
  bracket       | '['
  umlaut        | 'ü'
}

type Word = List<Symbol> where it.size <= 6

fn spelled(word: [Symbol]) -> Text { word.map(symbol => "{symbol.char}").join("") }

// README.md's rule, a character at a time.
fn fits(pattern: [Symbol], name: [Symbol]) -> Bool {
  first = pattern.first() else return name.is_empty()
  if first is not :star {
    return name.first() == first and fits(pattern[1..], name[1..])
  }

  fits(pattern[1..], name) or (not name.is_empty() and fits(pattern, name[1..]))
}

test "a pattern matches the names that a slow model does" (pattern: Word, run: Word, other: Word) {
  // Few names match by chance, so one is made from the pattern, and two more nearly are.
  made = pattern.flat_map(symbol => if symbol is :star { copy run } else { [symbol] })
  nearly = made.map(symbol => if symbol == other.first() { Symbol.letter } else { symbol })
  for name in [made, made + other, nearly, other] {
    expect matches([spelled(pattern)], "a/{spelled(name)}") == fits(pattern, name)
  }
}
