// TOKENS refuses an empty token, a line break, and whitespace at either end.
test "any token that someone can be given comes through HELLO unchanged" (words: List<Text>) {
  token = words.join(" ").replace("\n", "").trim()
  if token.is_empty() { return }

  padding = each("", " ")
  expect parse("{padding}HELLO {padding}{token}{padding}", 0) == :hello(token)
}
