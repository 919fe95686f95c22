// A list of steps while it's being edited, when some may still be blank.
import unicode
import ./cases { Group, Groups, Part }
import ./ids { GroupId }
import ./steps { Step }

// The key lets a line keep its fields and the focus while others come and go.
pub data Line { key id: Int, part: Part }

pub type Outline { pub lines: List<Line> = [], next_id: Int = 1 }

pub fn Outline.new(parts: [Part]) -> Outline {
  var outline = Outline {}
  for part in parts { outline.add(part) }
  if parts.is_empty() { outline.add_blank_step() }
  outline
}

pub fn Outline.add(edit self, take part: Part) -> ignorable Int { @insert(@lines.size, part) }
pub fn Outline.add_blank_step(edit self) -> ignorable Int { @add(:own(Step { instruction: "" })) }
pub fn Outline.remove(edit self, id: Int) { @lines.retain(line => line.id != id) }

pub fn Outline.reword(edit self, id: Int, take step: Step) {
  if edit @lines.first_where(line => line.id == id) is some(line) { line.part = :own(step) }
}

// A group takes the place of a blank step at the end, such as the one that a new case has.
pub fn Outline.add_group(edit self, id: GroupId) {
  if @lines.last()?.part is some(:own(step)) and step.is_empty() { _ = @lines.pop() }
  @add(:shared(id))
}

// Replaces a shared group's line with a copy of its steps.
pub fn Outline.copy_in(edit self, id: Int, groups: Groups) {
  at = @lines.find_where(line => line.id == id) else return
  for offset, step in @lines.remove(at).part.steps(groups) { _ = @insert(at + offset, :own(step)) }
}

pub fn Outline.copy_in_deleted(edit self, before: Groups, now: Groups) {
  for line in copy @lines {
    if line.part is :shared(id) and not now.has(id) { @copy_in(line.id, before) }
  }
}

// The number of a line's first step.
pub fn Outline.number_of(self, id: Int, groups: Groups) -> Int? {
  at = try @lines.find_where(line => line.id == id)
  @lines[..at].sum(line => line.part.steps(groups).size) + 1
}

fn Outline.insert(edit self, at: Size, take part: Part) -> Int {
  @lines.insert(at, Line { id: @next_id, part })
  @next_id += 1
  @next_id - 1
}

// What's saved. Stray spaces and blank steps are left out, so they never make a result stale.
pub fn Outline.parts(self) -> List<Part> {
  @lines
    .map(line => trimmed(line.part))
    .filter(part => not (part is :own(step) and step.is_empty()))
}

fn trimmed(part: Part) -> Part {
  if part is :own(step) { :own(step.trimmed()) } else { part }
}

// Why it can't be saved yet.
pub fn Outline.problem(self) -> Text? {
  parts = @parts()
  if parts.is_empty() { return "Write at least one step." }
  if parts.any(part => part is :own(step) and step.instruction.is_empty()) {
    return "A step says what to expect, but not what to do."
  }

  none
}

pub data GroupDraft { name: Text, outline: Outline }

pub fn GroupDraft.new(saved: Group?) -> GroupDraft {
  group = saved else return GroupDraft { name: "", outline: Outline([]) }
  GroupDraft { name: group.name, outline: Outline(group.steps.map(step => Part.own(step))) }
}

pub fn GroupDraft.group(self) -> Group {
  Group { name: unicode.trim(@name), steps: @outline.parts().flat_map(part => part.steps(Map())) }
}

pub fn GroupDraft.problem(self) -> Text? {
  if @group().name.is_empty() { "Give the group a name." } else { @outline.problem() }
}
