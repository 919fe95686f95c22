// Steps, and the {placeholders} in them that a row of values fills in.
import json { Json }
import unicode
import ./wording_spec { filled_in, is_spelled_as_name, value_for }

part lemmas/steps

pub data Step { instruction: Text, expected: Text = "" }
pub Step is Json

// What the claims mean by the same wording. An expected result counts as much as an instruction.
pub spec fn reads_the_same(these: [Step], those: [Step]) -> Bool {
  claim result == (these == those)

  these.size == those.size and every at, step in these {
    step.instruction == those[at].instruction and step.expected == those[at].expected
  }
}

// The value for each placeholder, by its name.
pub type Values = Map<Text, Text>

pub type Piece = plain(Text) | placeholder(Text)

pub fn Step.filled(self, values: Values) -> Step {
  Step { instruction: fill(@instruction, values), expected: fill(@expected, values) }
}

pub fn Step.trimmed(self) -> Step {
  Step { instruction: unicode.trim(@instruction), expected: unicode.trim(@expected) }
}

pub fn Step.is_empty(self) -> Bool { @instruction.is_empty() and @expected.is_empty() }

// A placeholder with no value stays as it's written. A value is never searched for placeholders.
pub fn fill(text: Str, values: Values) -> Text {
  claim result == filled_in(text, values)

  all = pieces(text)
  texts = all.map(piece => match piece {
    :plain(words) => words
    :placeholder(name) => values.get(name) else braced(name)
  })

  proof joins_pieces(all, texts, values)
  texts.join("")
}

pub fn braced(name: Str) -> Text { "\{{name}}" }

// The names that the steps use, each once, in the order that a reader meets them.
pub fn placeholders(steps: [Step]) -> List<Text> {
  var names = List<Text>()
  for step in steps {
    for piece in pieces(step.instruction) + pieces(step.expected) {
      if piece is :placeholder(name) and not names.has(name) { names.push(name) }
    }
  }

  names
}

pub fn pieces(text: Str) -> List<Piece> {
  claim every values: Values { read_out(result, values) == filled_in(text, values) }

  spec parts = text.bytes.parts('{')
  var found = List<Piece>()
  for index, part in text.split('{').list() {
    invariant every values: Values {
      read_out(found, values) == filled_in(parts[..index].join("\{"), values)
    }

    (name, rest) = part.cut('}')
    if index == 0 {
      found.push(:plain(part))
    } else if rest is some(words) and is_name(name) {
      found.push(:placeholder(name))
      found.push(:plain(words))
    } else {
      found.push(:plain("\{{part}"))
    }

    prove every values: Values {
      read_out(found, values) == filled_in(parts[..index + 1].join("\{"), values)
    } by {
      plain_text_stays(part, values)
      fills_one_placeholder(part, values)
      splits_at_brace(parts[..index].join("\{"), part, values)
    }
  }

  proof parts_rejoin(text, parts, "\{")
  found
}

spec fn read_out(all: [Piece], values: Values) -> [u8] {
  all.flat_map(piece => piece.reading(values))
}

spec fn Piece.reading(self, values: Values) -> [u8] {
  match self {
    :plain(words) => words.bytes
    :placeholder(name) => if values.get(name) is some(value) {
      value.bytes
    } else {
      "\{" + name.bytes + "}"
    }
  }
}

// Names have no punctuation, so the braces in a step that quotes JSON or CSS are left alone.
fn is_name(text: Str) -> Bool {
  claim result == is_spelled_as_name(text)

  not text.is_empty() and text.trim() == text and text.bytes.all(is_name_byte)
}

fn is_name_byte(byte: u8) -> Bool {
  byte >= 128 or byte is 'a'..='z' | 'A'..='Z' | '0'..='9' | ' ' | '_' | '-'
}
