// The round that's being run. Every tab shares the list, and each has its own place in it.
import page
import router
import storage
import ./edits
import ./ledger
import ./rules/desk { Desk }
import ./rules/ids { ReleaseId, VariationId }
import ./rules/library { Library }
import ./rules/rounds { Round, Verdict }
import ./rules/runs { Outcome }
import ./rules/variations { Variation }
import ./shelf
import ./store

live saved_round = storage.slot("round", Round {})
live saved_tester = storage.slot<Text>("tester", "")
live saved_desk = storage.slot("desk", Desk(), area: :session)

pub live round = @saved_round.value
pub live tester = @saved_tester.value
pub live attempt = @saved_desk.value.open_in(store.library)

pub live can_record =
  @attempt is some(open) and not open.is_stranded(store.releases_with_taken_back)

pub live ended = @saved_desk.value.ended_in(store.library)
pub live members = @round.members(store.variations)
pub live waiting = @members.filter(member => not @round.is_done(member))

// Whether closing the tab would lose a note.
pub live has_note = @saved_desk.value.has_note(store.library)

pub fn set_tester(name: Str) { @saved_tester.set(name) }

pub fn gather(variations: [Variation]) {
  @saved_round.set(Round.of(variations, store.runs))
  turn_to(variations.first()?.id)
  router.push("/run")
}

pub fn forget_round(replaced: Library) {
  @saved_round.set(Round {})
  @saved_desk.change(it => it.clear(replaced))
}

fn change_desk(edit_desk: pure fn(edit Desk, Library, ReleaseId?)) {
  current = store.library
  release = store.current_release?.id
  @saved_desk.change((edit it) => edit_desk(edit it, current, release))
}

fn turn_to(id: VariationId?) {
  change_desk((edit it, current, release) => it.turn_to(current, id, release))
}

pub fn choose(id: VariationId) {
  change_desk((edit it, current, release) => it.choose(current, id, release))
}

pub fn resume() {
  next = @waiting.first()?.id
  change_desk((edit it, current, release) => it.resume(current, next, release))
}

pub fn skip() { move_on_from(@attempt?.variation else return) }

fn move_on_from(id: VariationId) {
  turn_to(@round.next_after(id, @members) else @waiting.first()?.id)
}

pub fn dismiss_ended() {
  change_desk((edit it, current, _) => it.dismiss_ended(current))
}

pub fn start_over() {
  change_desk((edit it, current, release) => it.start_over(current, release))
}

pub fn tick_first(count: Int) { @saved_desk.change(it => it.tick_first(count)) }
pub fn set_note(note: Str) { @saved_desk.change(it => it.set_note(note)) }

pub fn finish(outcome: Outcome) {
  // Another tab may have ended this run just now.
  shelf.read_again()
  if not @can_record { return }
  finished = @saved_desk.change(it => it.hand_in()) else return

  // An Undo from before the run could take away the very row that was run.
  edits.end_undo()
  verdict = Verdict { id: page.uuid(), outcome, tester: @tester, at: Clock.now() }
  run = finished.finish(verdict, store.library, store.runs, store.releases_with_taken_back)
  if run is some(made) { ledger.add(made) }
  move_on_from(finished.variation)
}
