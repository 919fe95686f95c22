// The round that's being run. Every tab shares the list, and each has its own place in it.
import json { Json }
import router
import storage
import ./rules/ids { VariationId }
import ./rules/rounds { Attempt, Round }
import ./rules/runs { Outcome }
import ./rules/variations { Variation }
import ./store

data Desk { open: Attempt? = none, set_aside: Map<VariationId, Attempt> = Map() }
Desk is Json

live saved_round = storage.slot("round", Round {})
live saved_tester = storage.slot<Text>("tester", "")
live desk = storage.slot("desk", Desk {}, area: :session)

pub live round = @saved_round.value
pub live tester = @saved_tester.value

// An attempt goes with its library, if another tab replaces that.
pub live attempt = if @desk.value.open is some(open) and open.is_from(store.library) {
  some(open)
} else {
  none
}

pub live members = @round.members(store.variations)
pub live waiting = @members.filter(member => not @round.is_done(member))

// Whether closing the tab would lose a note that could still be recorded.
pub live has_note = (@attempt is some(open) and not open.note.is_blank())
  or @desk.value.set_aside.any((id, aside) => {
    not aside.note.is_blank() and aside.is_from(store.library) and store.library.has(id)
  })

pub fn set_tester(name: Str) { @saved_tester.set(name) }

pub fn gather(variations: [Variation]) {
  @saved_round.set(Round.of(variations, store.runs))
  turn_to(variations.first()?.id)
  router.push("/run")
}

pub fn forget_round() {
  @saved_round.set(Round {})
  @desk.set(Desk {})
}

// Sets the open attempt aside, with its ticks, and opens another.
pub fn turn_to(id: VariationId?) {
  fresh = begin(id)
  @desk.change((edit it) => {
    if it.open.take() is some(left) and left.is_begun() { it.set_aside[left.variation] = left }
    next = fresh else return
    it.set_aside.retain((_, other) => other.library_identity == next.library_identity)
    it.open = it.set_aside.swap_remove(next.variation) else next
  })
}

fn begin(id: VariationId?) -> Attempt? { Attempt.begin(store.library, try id) }

// For coming back to the screen. An attempt that wasn't begun picks up the newest wording.
pub fn resume() {
  if @attempt is some(open) and open.is_begun() { return }
  same = @members.first_where(member => member.id == @attempt?.variation)?.id
  turn_to(same else @waiting.first()?.id)
}

pub fn skip() { move_on_from(@attempt?.variation else return) }

fn move_on_from(id: VariationId) {
  turn_to(@round.next_after(id, @members) else @waiting.first()?.id)
}

pub fn start_over() {
  var fresh = begin(@attempt?.variation)
  if edit fresh is some(next) and @attempt is some(open) { next.note = open.note }
  @desk.change(it => it.open = fresh)
}

pub fn tick_first(count: Int) {
  @desk.change((edit it) => if edit it.open is some(open) { open.tick_first(count) })
}

pub fn set_note(note: Str) {
  @desk.change((edit it) => if edit it.open is some(open) { open.note = note })
}

pub fn finish(outcome: Outcome) {
  finished = @desk.change(it => it.open.take()) else return
  store.record(finished, outcome, @tester)
  move_on_from(finished.variation)
}
