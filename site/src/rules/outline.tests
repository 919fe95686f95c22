import ./fixtures { own }

// Only a file that was written by hand has steps like these.
const untidy: List<Step> = [
  Step { instruction: " Open", expected: "It opens\n" },
  Step { instruction: "" },
  Step { instruction: "Leave " },
]

test "a renamed group is saved with its steps as they were, however untidy" {
  var draft = GroupDraft(Group { name: "Visit", steps: untidy })
  draft.name = " Call "
  expect draft.problem() is none and draft.group() == Group { name: "Call", steps: untidy }
}

test "only the step that was reworded is tidied, and not if it's typed back" {
  var draft = GroupDraft(Group { name: "Visit", steps: untidy })
  last = draft.outline.lines[2].id
  draft.outline.reword(last, Step { instruction: " Go ", expected: " It shuts " })
  expect draft.group().steps == untidy[..2] + [Step { instruction: "Go", expected: "It shuts" }]
  draft.outline.reword(last, untidy[2])
  expect draft.group().steps == untidy
}

test "a group is copied in as it is, in its place, with a key for each line" {
  var groups = Map<GroupId, Group>()
  groups[GroupId(1)] = Group { name: "Visit", steps: untidy }
  var outline = Outline([own("Knock"), :shared(GroupId(1)), own("Wave")])
  outline.copy_in(outline.lines[1].id, groups)
  outline.add_blank_step()
  expect outline.parts() == [own("Knock")] + untidy.map(step => Part.own(step)) + [own("Wave")]
  expect Set.of(outline.lines.map(line => line.id)).size == 6
}
