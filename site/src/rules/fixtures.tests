// Short ways to build the values that the rules' tests need.
import ./cases { Group, Part, Row }
import ./steps { Step }

pub fn step(instruction: Str) -> Step { Step { instruction } }
pub fn own(instruction: Str) -> Part { :own(step(instruction)) }

pub fn group(name: Str, instructions: [Str]) -> Group {
  Group { name, steps: instructions.map(step) }
}

pub fn row(pairs: [(Str, Str)]) -> Row {
  Row { values: Map.of(pairs, ((name, value)) => ("{name}", "{value}")) }
}
