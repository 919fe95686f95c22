// One tab's sheets: the one that's open, those that were left with a tick or a note, and those that
// ended with their library.
import json { Json }
import ./ids { ReleaseId, VariationId }
import ./library { Library }
import ./rounds { Attempt }

pub table Cause | words: Str {
  replaced      | "The library was replaced in another tab"
  lost          | "The saved library couldn't be read"
}

pub Cause is Json

pub data EndedRun { attempt: Attempt, cause: Cause }
pub EndedRun is Json

pub type Desk {
  pub readonly open: Attempt? = none,
  set_aside: Map<VariationId, Attempt> = Map(),
  ended: List<EndedRun> = [],
}
  // Only the methods that are named here can put other steps on the desk, or move its sheet to
  // another release, and each says when.
  claim every method except [
    turn_to,
    choose,
    resume,
    start_over,
    hand_in,
    follow,
    dismiss_ended,
    clear,
  ] {
    @open?.steps == old @open?.steps and @open?.release == old @open?.release
  }
  claim every method except [dismiss_ended] {
    every run in old @ended { @ended.has(run) }
  }

pub Desk is Json

pub fn Desk.new() -> Desk { Desk {} }

// An attempt goes with its library, if another tab replaces that.
pub fn Desk.open_in(self, library: Library) -> Attempt? {
  claim result == if @open?.library_identity == library.identity { @open } else { none }

  if @open is some(open) and open.is_from(library) { open } else { none }
}

// The runs that the tester has to be told of, including any that have only just ended.
pub fn Desk.ended_in(self, library: Library) -> List<EndedRun> {
  claim every run in @ended { result.has(run) }
  claim if @open is some(open) and open.library_identity != library.identity {
    any run in result { run.attempt == open }
  }

  claim every _, aside in @set_aside {
    if aside.library_identity != library.identity and not aside.note.is_blank() {
      any run in result { run.attempt == aside }
    }
  }

  // A run that can still be recorded is never said to have ended.
  claim every run in result {
    @ended.has(run) or run.attempt.library_identity != library.identity
  }

  claim if @open == @open_in(library) and every _, aside in @set_aside { aside.is_from(library) } {
    result == @ended
  }

  cause = if library.is_stand_in() { Cause.lost } else { Cause.replaced }
  var sheets = @set_aside.values().filter(aside => not aside.note.is_blank())
  if @open is some(open) { sheets.insert(0, open) }
  @ended
    + sheets.filter(sheet => not sheet.is_from(library)).map(attempt => EndedRun { attempt, cause })
}

// Clears away the sheets of any other library, whose ids mean something else in this one.
fn Desk.follow(edit self, library: Library) {
  claim @ended == old @ended_in(library) and @open == old @open_in(library)

  @ended = @ended_in(library)
  @open = @open_in(library)
  @set_aside.retain((_, aside) => aside.is_from(library))
}

pub fn Desk.dismiss_ended(edit self, library: Library) {
  claim @ended_in(library).is_empty() and @open == old @open_in(library)

  @follow(library)
  @ended = []
}

// For the tab that's replacing `library`, which needs no notice of that.
pub fn Desk.clear(edit self, library: Library) {
  claim every next: Library { @ended_in(next) == old @ended_in(library) }

  @follow(library)
  @open = none
  @set_aside = Map()
}

// Whether there's a note that could still be recorded, or is being shown to be copied.
pub fn Desk.has_note(self, library: Library) -> Bool {
  if @ended_in(library).any(run => not run.attempt.note.is_blank()) { return true }
  (@open_in(library) is some(open) and not open.note.is_blank()) or @set_aside.any((id, aside) => {
    not aside.note.is_blank() and aside.is_from(library) and library.has(id)
  })
}

spec fn Desk.has_begun(self, id: VariationId) -> Bool {
  @set_aside.has(id)
    or (@open is some(open) and open.variation == id and (open.ticked > 0 or open.note != ""))
}

// Leaves the open sheet, which is set aside if it's begun and otherwise let go, and opens another.
pub fn Desk.turn_to(edit self, library: Library, id: VariationId?, current: ReleaseId?) {
  // A sheet with a tick or a note is kept as it is.
  claim if old @open_in(library) is some(left) and (left.ticked > 0 or left.note != "") {
    @open == left or @set_aside.get(left.variation) == left
  }

  // One with neither next opens with the newest wording, in the current release.
  claim if id is some(wanted) and not old @has_begun(wanted) {
    @open?.steps == library.wording(wanted) and (@open is none or @open?.release == current)
  }

  claim every other: VariationId {
    if @set_aside.has(other) { old @has_begun(other) }
  }

  claim @ended == old @ended_in(library)

  @follow(library)
  if @open.take() is some(left) and left.is_begun() { @set_aside[left.variation] = left }
  wanted = id else return
  fresh = Attempt.begin(library, wanted, current) else return
  @open = @set_aside.swap_remove(wanted) else fresh
}

// For a click in the list.
pub fn Desk.choose(edit self, library: Library, id: VariationId, current: ReleaseId?) {
  claim if old @open_in(library)?.variation == id { @open == old @open }
  claim identical(self, old self) or @ended == old @ended_in(library)

  if @open_in(library)?.variation != id { @turn_to(library, id, current) }
}

// For coming back to the screen.
pub fn Desk.resume(edit self, library: Library, next: VariationId?, current: ReleaseId?) {
  claim if old @open_in(library) is not none { @open == old @open }
  claim identical(self, old self) or @ended == old @ended_in(library)

  if @open_in(library) is none { @turn_to(library, next, current) }
}

pub fn Desk.start_over(edit self, library: Library, current: ReleaseId?) {
  claim if old @open_in(library) is some(was) and library.has(was.variation) {
    @open?.steps == library.wording(was.variation)
      and @open?.note == was.note
      and @open?.release == current
  }

  was = @open_in(library) else return
  @open = Attempt.begin(library, was.variation, current)
  @set_note(was.note)
}

pub fn Desk.tick_first(edit self, count: Int) {
  if edit @open is some(open) { open.tick_first(count) }
}

pub fn Desk.set_note(edit self, note: Str) {
  if edit @open is some(open) { open.note = note }
}

// Gives up the open sheet, to be recorded.
pub fn Desk.hand_in(edit self) -> Attempt? {
  claim result == old @open and @open is none

  @open.take()
}
