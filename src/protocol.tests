// TOKENS refuses an empty token, a line break, and whitespace at either end.
test "any token that someone can be given comes through HELLO unchanged" (words: List<Text>) {
  token = words.join(" ").replace("\n", "").trim()
  if token.is_empty() { return }

  padding = each("", " ")
  expect parse("{padding}HELLO {padding}{token}{padding}", 0) == :hello(token)
}

test "a reason is the rest of the line, trimmed" {
  reason: Reason = each("1", "ann 1 1", "left  on, by the café")
  padding = each("", " ", "\t", "\u{a0}")
  expect parse(" STRIKE  ann\t1 1 {padding}{reason}{padding}", 0)
    == :review(Review { apprentice: "ann", action: :strike(Period { from: 1, until: 1 }, reason) })
}

test "a reason is required, and has no control characters" {
  reason = each("", " \t", "\u{a0}", "a\tb", "a\rb", "\u{0}", "\u{1b}[2J", "a\u{7f}", "a\u{85}")
  expect parse("STRIKE ann 0 1 {reason}", 0) fails :bad_arguments
}
