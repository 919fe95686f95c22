// What a variation's wording is meant to be, which the code is proved to give. This calls none of
// that code, and has to stay so, or one slip would change both.
import ./cases { Groups, Part }
import ./steps { Step, Values }

// A case's steps in order, with each group's steps in its place.
pub spec fn written_out(parts: [Part], groups: Groups) -> [Step] {
  parts.flat_map(part => steps_of(part, groups))
}

pub spec fn steps_of(part: Part, groups: Groups) -> [Step] {
  if part is :own(step) { return [step] }
  if part is :shared(id) and groups.get(id) is some(group) { group.steps } else { [] }
}

// `wording` has each of the steps in turn, with the values in both of its halves.
pub spec fn is_wording_of(wording: [Step], steps: [Step], values: Values) -> Bool {
  wording.size == steps.size and every at, step in steps {
    wording[at].instruction == filled_in(step.instruction, values)
      and wording[at].expected == filled_in(step.expected, values)
  }
}

// Reads from left to right. A name in braces gives way to its value, if it has one, and reading
// goes on after the braces. Every other byte stays.
pub spec fn filled_in(text: [u8], values: Values) -> [u8] {
  decreases text.size

  first = text.first() else return []
  (name, after) = text[1..].cut('}')
  if first == '{' and after is some(rest) and value_for(name, values) is some(value) {
    return value + filled_in(rest, values)
  }

  [first] + filled_in(text[1..], values)
}

pub spec fn value_for(name: [u8], values: Values) -> [u8]? {
  if is_utf8(name) and is_spelled_as_name(name) and values.get(name) is some(value) {
    value.bytes
  } else {
    none
  }
}

// A name has letters, digits, hyphens, underscores or anything beyond ASCII, and spaces inside it.
pub spec fn is_spelled_as_name(name: [u8]) -> Bool {
  name.size > 0 and name[0] != ' ' and name[name.size - 1] != ' ' and every byte in name {
    'a' <= byte <= 'z'
      or 'A' <= byte <= 'Z'
      or '0' <= byte <= '9'
      or byte is '-' | '_' | ' '
      or byte > 127
  }
}
