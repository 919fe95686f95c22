// Why `fill`, which splits its text at each brace, agrees with reading from left to right.
part of steps

proof fn joins_pieces(all: [Piece], texts: [Text], values: Values) {
  require texts.size == all.size
  require every at, piece in all { texts[at] == piece.reading(values) }

  claim texts.join("") == read_out(all, values)

  if all.size > 0 {
    joins_pieces(all[..all.size - 1], texts[..all.size - 1], values)
  }
}

proof fn plain_text_stays(text: [u8], values: Values) {
  require not text.has('{')

  claim filled_in(text, values) == text

  if text.size > 0 { plain_text_stays(text[1..], values) }
}

// No placeholder reaches across an opening brace, since a name can't have one.
proof fn splits_at_brace(left: [u8], right: [u8], values: Values) {
  decreases left.size
  claim filled_in(left + "\{" + right, values)
    == filled_in(left, values) + filled_in("\{" + right, values)

  if left.size == 0 { return }
  splits_at_brace(left[1..], right, values)
  (name, after) = left[1..].cut('}')
  if after is some(rest) {
    cut_join(name, '}', rest + "\{" + right)
    splits_at_brace(rest, right, values)
  }
}

proof fn fills_one_placeholder(part: [u8], values: Values) {
  require not part.has('{')

  claim filled_in("\{" + part, values)
    == if part.cut('}').1 is some(words) and value_for(part.cut('}').0, values) is some(value) {
      value + words
    } else {
      "\{" + part
    }

  plain_text_stays(part, values)
}
