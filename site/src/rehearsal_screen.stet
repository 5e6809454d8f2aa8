// A stopwatch for a run of the show. The stage manager marks each cue as it happens.
import icons { Icon }
import json { Json }
import router
import storage
import widgets/dialog
import widgets/toasts
import ../../share/rehearsal { Mark }
import ../../share/show_time { Seconds, clock }
import ../../src/account
import ../../src/cues
import ../../src/publishing
import ./cue_rows { CueRow }
import ./layout { Empty, Shell }
import ./show_header { ShowHeader }
import ./wording

data Run { curtain_up: Moment, marks: List<Mark> = [] }

// A run takes an hour and can't be repeated, so it's kept on the device until it's saved, even
// through a sign-out or a crash.
data Runs { by_show: Map<Text, Run> = Map() }

Runs is Json

live runs = storage.slot("rehearsals", Runs {}, area: :unsent)

// It's none if the stopwatch has been left running for longer than any show.
fn Run.elapsed(self, now: Moment) -> Seconds? { Seconds.of((now - @curtain_up).ms() / 1_000) }

fn start(show_id: Text) {
  run = Run { curtain_up: Clock.now() }
  @runs.change(it => it.by_show[show_id] = copy run)
}

pub fn forget(show_id: Text) {
  @runs.change(it => { _ = it.by_show.swap_remove(show_id) })
}

fn marks_of(show_id: Text) -> List<Mark> { @runs.value.by_show.get(show_id)?.marks else [] }

// Passing none takes the mark away.
fn set_mark(show_id: Text, cue_id: Text, time: Seconds?) {
  @runs.change(it => {
    if edit it.by_show.get(show_id) is some(run) {
      run.marks.retain(mark => mark.cue_id != cue_id)
      if time is some(at) { run.marks.push(Mark { cue_id, at }) }
    }
  })
}

view RehearsalScreen(id: Text) at "/backstage/{id}/rehearsal" in Shell {
  live review = await Server.publishing.review(id)
  live allowed = await Server.account.allowed()
  live show = @review.proposal.show

  <title>"Time a run of {@show.details.title}"</title>
  <ShowHeader review={@review} may_edit={@allowed.has(:edit_cues)}/>
  if not @allowed.has(:edit_cues) {
    <p>"Only a stage manager can time a run."</p>
  } else if @runs.value.by_show.get(id) is some(run) {
    <Stopwatch show_id={id} run={run}/>
    <ul class="list">
      for cue in cue_rows.in_running_order(@show) { <CueToMark show_id={id} run={run} cue={cue}/> }
    </ul>
  } else {
    <Empty icon={icons.timer} title="Time a rehearsal or a performance">
      <p>
        "Start the clock at curtain-up, and mark each cue as it happens. If one comes earlier or later than it ever has, its times are widened."
      </p>
      <button class="primary" on.click={start(id)}>"Curtain up"</button>
    </Empty>
  }
}

view Stopwatch(show_id: Text, run: Run) {
  var now = Clock.now()

  task tick {
    loop {
      await sleep(250ms)
      @now = Clock.now()
    }
  }

  action save() {
    skip if running

    // More cues may be marked while a slow save is on its way. A mark can safely be sent twice.
    loop {
      sent = marks_of(show_id)
      await Server.cues.record_run(show_id, sent)
      if marks_of(show_id) == sent { break }
    }

    toasts.show("The run's times are saved.", kind: :success)
    router.push("/backstage/{show_id}")
    forget(show_id)
  }

  action discard() {
    skip if running

    if await dialog.confirm(
      "Discard this run's times?",
      accept: "Discard them",
      is_destructive: true,
    ) {
      forget(show_id)
    }
  }

  <div class="card row stopwatch">
    <strong role="timer">
      if run.elapsed(@now) is some(seconds) { "{clock(seconds)}" } else { "Stopped" }
    </strong>
    <button class="ghost end" on.click={discard()}>"Discard"</button>
    <button class="primary" disabled={run.marks.is_empty()} on.click={save()}>
      "Save this run"
    </button>
  </div>
}

view CueToMark(show_id: Text, run: Run, cue: CueRow) {
  live mark = run.marks.first_where(it => it.cue_id == cue.id)

  <li>
    <div>
      {cue.what}
      <small>"{cue.kind} · {wording.between(cue.timing.earliest, cue.timing.latest)}"</small>
      if @mark is some(marked) {
        <span class="badge" class.warning={not cue.timing.includes(marked.at)}>
          {clock(marked.at)}
          if marked.at < cue.timing.earliest { ", earliest yet" }
          if marked.at > cue.timing.latest { ", latest yet" }
        </span>
      }
    </div>
    if @mark is not none {
      <button
        class="ghost mark"
        aria-label="Undo {cue.what}"
        on.click={set_mark(show_id, cue.id, none)}
      >
        "Undo"
      </button>
    } else {
      <button
        class="mark"
        aria-label="Mark {cue.what}"
        on.click={set_mark(show_id, cue.id, run.elapsed(Clock.now()))}
      >
        <Icon name={icons.timer}/>
        "Now"
      </button>
    }
  </li>
}
