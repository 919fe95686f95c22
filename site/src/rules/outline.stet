// A list of steps while it's being edited, when some may still be blank.
import unicode
import ./cases { Group, Groups, Part, own_steps_stay }
import ./ids { GroupId }
import ./steps { Step }
import ./wording_spec { written_out }

part lemmas/outline

// The key lets a line keep its fields and the focus while others come and go. `opened` is what the
// line held when it came from the library, and is none for one that was added blank.
pub data Line { key id: Int, part: Part, opened: Part? }

pub type Outline { pub lines: List<Line> = [], next_id: Int = 1 }

pub fn Outline.new(parts: [Part]) -> Outline {
  claim saved_parts(result.lines) == parts

  var outline = Outline {}
  outline.insert_saved(0, parts)
  if parts.is_empty() { outline.add_blank_step() }
  outline
}

pub fn Outline.add_blank_step(edit self) -> ignorable Int {
  claim saved_parts(@lines) == saved_parts(old @lines)

  @lines.push(Line { id: @next_id, part: :own(Step { instruction: "" }), opened: none })
  @next_id += 1
  @next_id - 1
}

pub fn Outline.remove(edit self, id: Int) {
  claim @lines == (old @lines).filter(line => line.id != id)

  @lines.retain(line => line.id != id)
}

pub fn Outline.reword(edit self, id: Int, take step: Step) {
  claim @lines.size == old @lines.size
  claim every at, was in old @lines { was.id == id or @lines[at] == was }
  claim if @lines.first_where(line => line.id == id) is some(found) { found.part == :own(old step) }

  if edit @lines.first_where(line => line.id == id) is some(line) { line.part = :own(step) }
}

// A group takes the place of a blank step at the end, such as the one that a new case has.
pub fn Outline.add_group(edit self, id: GroupId) {
  if @lines.last()?.part is some(:own(step)) and step.is_empty() { _ = @lines.pop() }
  @insert_saved(@lines.size, [:shared(id)])
}

// Replaces a shared group's line with a copy of its steps.
pub fn Outline.copy_in(edit self, id: Int, groups: Groups) {
  claim written_out(saved_parts(@lines), groups) == written_out(saved_parts(old @lines), groups)
  claim if (old @lines).find_where(line => line.id == id and line.part is :shared(_))
      is some(place) {
    saved_parts(@lines)
      == saved_parts((old @lines)[..place])
        + (old @lines)[place].part.steps(groups).map(step => Part.own(step))
        + saved_parts((old @lines)[place + 1..])
  }

  at = @lines.find_where(line => line.id == id and line.part is :shared(_)) else return
  proof splits_at_line(@lines, at)
  spec (above, below) = (saved_parts(@lines[..at]), saved_parts(@lines[at + 1..]))
  shared = @lines.remove(at).part
  copies = shared.steps(groups).map(step => Part.own(step))
  proof own_steps_stay(shared.steps(groups), groups)
  proof replacing_keeps_steps(above, [shared], copies, below, groups)
  @insert_saved(at, copies)
}

pub fn Outline.copy_in_deleted(edit self, before: Groups, now: Groups) {
  for line in copy @lines {
    if line.part is :shared(id) and not now.has(id) { @copy_in(line.id, before) }
  }
}

// The number of a line's first step.
pub fn Outline.number_of(self, id: Int, groups: Groups) -> Int? {
  at = try @lines.find_where(line => line.id == id)
  @lines[..at].sum(line => line.part.steps(groups).size) + 1
}

fn Outline.insert_saved(edit self, at: Size, parts: [Part]) {
  require at <= @lines.size
  claim saved_parts(@lines)
    == saved_parts((old @lines)[..at]) + parts + saved_parts((old @lines)[at..])

  var added = List<Line>()
  for offset, part in parts {
    added.push(Line { id: @next_id + offset, part, opened: part })
  }

  @lines = @lines[..at] + added + @lines[at..]
  @next_id += parts.size
}

pub fn Outline.parts(self) -> List<Part> {
  claim result == saved_parts(@lines)

  @lines.flat_map(line => line.to_save())
}

pub spec fn saved_parts(lines: [Line]) -> [Part] { lines.flat_map(line => line.to_save()) }

// Stray spaces and blank steps are left out of what's typed, so they never make a result stale. A
// library from a file may have them already, and there it's tidying that would make one stale.
fn Line.to_save(self) -> List<Part> {
  claim if @opened == @part { result == [@part] }

  :own(typed) = @part else return [@part]
  if @opened == @part { return [@part] }
  step = typed.trimmed()
  if step.is_empty() { [] } else { [:own(step)] }
}

// Why it can't be saved yet.
pub fn Outline.problem(self, groups: Groups) -> Text? {
  parts = @parts()
  if parts.all(part => part.steps(groups).is_empty()) { return "Write at least one step." }
  if parts.any(part => part is :own(step) and step.instruction.is_empty() and not step.is_empty()) {
    return "A step says what to expect, but not what to do."
  }

  none
}

pub data GroupDraft { name: Text, outline: Outline }

pub fn GroupDraft.new(saved: Group?) -> GroupDraft {
  group = saved else return GroupDraft { name: "", outline: Outline([]) }
  GroupDraft { name: group.name, outline: Outline(group.steps.map(step => Part.own(step))) }
}

pub fn GroupDraft.group(self) -> Group {
  claim result.steps == written_out(saved_parts(@outline.lines), Map())

  Group { name: unicode.trim(@name), steps: @outline.parts().flat_map(part => part.steps(Map())) }
}

pub fn GroupDraft.problem(self) -> Text? {
  if @group().name.is_empty() { "Give the group a name." } else { @outline.problem(Map()) }
}
