// Claims about what a person does from start to finish. Each of these makes the calls that the page
// makes, in its order, and is only here to be proved.
import ./cases { own_steps_stay }
import ./ids { GroupId, VariationId }
import ./library { Library }
import ./outline { GroupDraft }

pub fn rename_group(edit library: Library, id: GroupId, name: Str) {
  claim succeeds
  claim every variation: VariationId {
    library.wording(variation) == old library.wording(variation)
  }

  saved = copy (library.groups.get(id) else return)
  proof own_steps_stay(saved.steps, Map())
  var draft = GroupDraft(saved)
  draft.name = name
  library.change_group(id, draft.group())
}
