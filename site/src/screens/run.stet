// Works through the gathered variations, one at a time.
import widgets/shortcuts { Command }
import ../parts/current_release { CurrentRelease }
import ../parts/ended_runs { EndedRuns }
import ../parts/frame { Frame }
import ../parts/gather_button { GatherButton }
import ../parts/run_sheet { FailDialog, RunSheet }
import ../parts/status { StatusBadge, StatusBar }
import ../rules/variations { Variation, needing_a_run }
import ../running
import ../store

type Move = tick | untick | pass | report_failure | skip

const commands: List<Command<Move>> = [
  Command { id: Move.tick, label: "Tick the next step", keys: "j" },
  Command { id: Move.untick, label: "Go back a step", keys: "k" },
  Command { id: Move.pass, label: "Record a pass", keys: "p" },
  Command { id: Move.report_failure, label: "Record a failure", keys: "f" },
  Command { id: Move.skip, label: "Skip for now", keys: "s" },
]

view RunScreen() at "/run" in Frame {
  var is_failing = false
  var listener = shortcuts.Listener()

  task pick_up { running.resume() }

  // Another tab may replace everything, or take the sheet's release back.
  task close_dialog {
    run while not running.can_record

    @is_failing = false
  }

  fn make(move: Move, is_repeat: Bool) {
    attempt = copy (running.attempt else return)
    match move {
      :tick => running.tick_first(attempt.ticked + 1)
      :untick => running.tick_first(attempt.ticked - 1)
      :pass => if attempt.is_complete() and not is_repeat { running.finish(:passed) }
      :report_failure => @is_failing = running.can_record
      :skip => running.skip()
    }
  }

  <div
    class="stack run"
    on.keydown={if @listener.press(event, commands) is some(move) { make(move, event.repeat) }}
  >
    <title>"Run · Stillgreen"</title>
    <Heading/>
    <EndedRuns/>
    <div class="with-aside">
      if running.attempt is some(attempt) {
        <RunSheet key={attempt.variation} attempt={attempt} on.fail={@is_failing = true}/>
        if @is_failing {
          <FailDialog attempt={attempt} on.close={@is_failing = false}/>
        }
      } else {
        <NothingOpen/>
      }
      <div class="stack">
        <Queue heading="To run" members={running.waiting}/>
        <Queue
          heading="Done"
          members={running.members.filter(member => running.round.is_done(member))}
        />
        if running.attempt is not none {
          <shortcuts.Sheet class="wide-only keys" commands={commands}/>
        }
      </div>
    </div>
  </div>
}

view Heading() {
  live total = running.members.size

  <header class="row">
    <hgroup>
      <h1>"Run"</h1>
      <CurrentRelease/>
      if @total > 0 {
        <p role="status">"{@total - running.waiting.size} of {@total} done"</p>
      }
    </hgroup>
    <input
      class="end tester"
      aria-label="Your name"
      placeholder="Your name, for the record"
      value={running.tester}
      on.input={running.set_tester(value)}
    />
  </header>
}

view NothingOpen() {
  <div class="panel">
    if running.members.is_empty() {
      <h2>"Nothing has been gathered"</h2>
    } else if running.waiting.is_empty() {
      <h2>"That's the round finished"</h2>
      <StatusBar variations={running.members}/>
    } else {
      <h2>"Choose a variation from the list"</h2>
    }
    if needing_a_run(store.variations).is_empty() {
      <p class="muted">"Nothing in the library needs running."</p>
    } else {
      <p class="muted">
        "Gathering picks every variation that's stale, has failed or has never been run."
        if store.current_release is not none { " It picks those to retest too." }
      </p>
    }
    <div class="row">
      <GatherButton class="primary" among={store.variations}/>
      <a class="button" href="/">"See what's proven"</a>
    </div>
  </div>
}

view Queue(heading: Str, members: [Variation]) {
  if members.is_empty() { return }
  <div class="panel queue" role="group" aria-label={heading}>
    <h2>{heading}</h2>
    for member in members {
      <button
        class="plain"
        aria-label="Run {member.id.code()}"
        aria-current={if running.attempt?.variation == member.id { "true" }}
        on.click={running.choose(member.id)}
      >
        <span>{member.title}<small class="muted">{member.caption()}</small></span>
        <StatusBadge status={member.status()}/>
      </button>
    }
  </div>
}
