fn prose(text: Str) -> List<Word> { split([Span { text, line: 1 }]) }
fn code(text: Str) -> List<Word> { split([Span { text, line: 1, is_code: true }]) }
fn texts(words: [Word]) -> Text { words.map(word => word.text).join("~") }

test "prose is split at spaces and punctuation" {
  expect texts(prose("Don’t wait, e.g. on 'db1.example.com': go to\u{a0}step\u{200b} 3.2."))
    == "Don't~wait~,~e.g.~on~db1.example.com~:~go~to~step~3.2~."
  expect texts(prose("Yes -> “steps” 2–4...")) == "Yes~:~steps~2~-~4~."
}

test "code is split as a shell would, without its quotes" {
  expect texts(code("psql -c \"SELECT pause();\" \\\n --at='a.b' && x\ny"))
    == "psql~-c~SELECT~pause~;~--at=a.b~&~&~x~\n~y"
}

expect texts(code("a\\'\nb")) == "a~b"

test "remarks and comments are asides" {
  expect texts(prose("a (b (c) d) e) f").filter(word => not word.is_aside and not word.is_mark))
    == "a~e~f"
  expect texts(code("a # b\n#c\nd e#f").filter(word => not word.is_aside and not word.is_mark))
    == "a~d~e#f"
}

test "a root prompt isn't a comment" {
  expect texts(code("# a # b\n# c\n").filter(word => not word.is_aside and not word.is_mark))
    == "a~c"
}

expect quote(prose("If it's slow (over 5s), stop.")) == "If it's slow (over 5s), stop."

test "any text can be split" (spans: List<Span>) {
  expect split(spans).all(word => not word.text.is_empty())
}
