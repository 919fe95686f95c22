fn values(pairs: [(Str, Str)]) -> Values { Map.of(pairs, ((name, value)) => ("{name}", "{value}")) }

test "every use of a placeholder is filled" {
  known = values([("user", "Ann"), ("größe", "XL"), ("card number", "42")])
  expect fill(`{user} pays {user} by {card number}{größe}`, known) == "Ann pays Ann by 42XL"
}

test "a placeholder with no value stays as it's written" {
  expect fill(`Greet {User}`, values([("user", "Ann")])) == `Greet {User}`
}

test "a value isn't searched for placeholders" {
  expect fill(`{a} {b}`, values([("a", `{b}`), ("b", `{a}`)])) == `{b} {a}`
}

test "other braces are plain text" {
  step = Step { instruction: `Send {"id": {id}} or {} or { id } or {open`, expected: `{code} {id}` }
  expect placeholders([step]) == ["id", "code"]
  expect step.filled(values([("id", "7")]))
    == Step { instruction: `Send {"id": 7} or {} or { id } or {open`, expected: `{code} 7` }
}

table Token | text: Str {
  open      | `{`
  close     | `}`
  letter    | "é"
  space     | " "
  colon     | ":"
}

test "without values, any text is left as it is" (tokens: List<Token>) {
  text = tokens.map(token => token.text).join("")
  expect fill(text, Map()) == text
}
