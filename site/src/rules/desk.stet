// One tab's sheets: the one that's open, and those that were left with a tick or a note.
import json { Json }
import ./ids { VariationId }
import ./library { Library }
import ./rounds { Attempt }

pub type Desk { pub readonly open: Attempt? = none, set_aside: Map<VariationId, Attempt> = Map() }
  // Only the methods that are named here can put other steps on the desk, and each says when.
  claim every method except [turn_to, choose, resume, start_over, hand_in] {
    @open?.steps == old @open?.steps
  }

pub Desk is Json

pub fn Desk.new() -> Desk { Desk {} }

// An attempt goes with its library, if another tab replaces that.
pub fn Desk.open_in(self, library: Library) -> Attempt? {
  claim result == if @open?.library_identity == library.identity { @open } else { none }

  if @open is some(open) and open.is_from(library) { open } else { none }
}

// Whether there's a note that could still be recorded.
pub fn Desk.has_note(self, library: Library) -> Bool {
  (@open_in(library) is some(open) and not open.note.is_blank()) or @set_aside.any((id, aside) => {
    not aside.note.is_blank() and aside.is_from(library) and library.has(id)
  })
}

spec fn Desk.has_begun(self, id: VariationId) -> Bool {
  @set_aside.has(id)
    or (@open is some(open) and open.variation == id and (open.ticked > 0 or open.note != ""))
}

// Leaves the open sheet, which is set aside if it's begun and otherwise let go, and opens another.
pub fn Desk.turn_to(edit self, library: Library, id: VariationId?) {
  // A sheet with a tick or a note is kept as it is.
  claim if old @open_in(library) is some(left) and (left.ticked > 0 or left.note != "") {
    @open == left or @set_aside.get(left.variation) == left
  }

  // One with neither next opens with the newest wording.
  claim if id is some(wanted) and not old @has_begun(wanted) {
    @open?.steps == library.wording(wanted)
  }

  claim every other: VariationId {
    if @set_aside.has(other) { old @has_begun(other) }
  }

  if @open.take() is some(left) and left.is_begun() { @set_aside[left.variation] = left }
  wanted = id else return
  fresh = Attempt.begin(library, wanted) else return
  @set_aside.retain((_, other) => other.is_from(library))
  @open = @set_aside.swap_remove(wanted) else fresh
}

// For a click in the list.
pub fn Desk.choose(edit self, library: Library, id: VariationId) {
  claim if old @open_in(library)?.variation == id { @open == old @open }

  if @open_in(library)?.variation != id { @turn_to(library, id) }
}

// For coming back to the screen.
pub fn Desk.resume(edit self, library: Library, next: VariationId?) {
  claim if old @open_in(library) is not none { @open == old @open }

  if @open_in(library) is none { @turn_to(library, next) }
}

pub fn Desk.start_over(edit self, library: Library) {
  claim if old @open_in(library) is some(was) and library.has(was.variation) {
    @open?.steps == library.wording(was.variation) and @open?.note == was.note
  }

  was = @open_in(library) else return
  @open = Attempt.begin(library, was.variation)
  @set_note(was.note)
}

pub fn Desk.tick_first(edit self, count: Int) {
  if edit @open is some(open) { open.tick_first(count) }
}

pub fn Desk.set_note(edit self, note: Str) {
  if edit @open is some(open) { open.note = note }
}

// Gives up the open sheet, to be recorded.
pub fn Desk.hand_in(edit self) -> Attempt? {
  claim result == old @open and @open is none

  @open.take()
}
