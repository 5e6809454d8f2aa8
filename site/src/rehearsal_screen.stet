// A stopwatch for a run of one act. The stage manager marks each cue as it happens.
import icons { Icon }
import json { Json }
import router
import storage
import widgets/dialog
import widgets/toasts
import ../../share/rehearsal { Mark }
import ../../share/show { ActNumber, Show }
import ../../share/show_time { Seconds, clock }
import ../../share/wording
import ../../src/account
import ../../src/cues
import ../../src/publishing
import ./cue_rows { CueRow }
import ./layout { Empty, Shell }
import ./show_header { ShowHeader }

data Run { curtain_up: Moment, marks: List<Mark> = [], act: ActNumber = 1 }

// A run takes an hour and can't be repeated, so it's kept on the device until it's saved, even
// through a sign-out or a crash.
data Runs { by_show: Map<Text, Run> = Map() }

Runs is Json

live runs = storage.slot("rehearsals", Runs {}, area: :unsent)

// It's none if the stopwatch has been left running for longer than any act.
fn Run.elapsed(self, now: Moment) -> Seconds? { Seconds.of((now - @curtain_up).ms() / 1_000) }

fn start(show_id: Text, act: ActNumber) {
  run = Run { curtain_up: Clock.now(), act }
  @runs.change(it => it.by_show[show_id] = copy run)
}

// Code that has waited names its run by `curtain_up`, since another tab may have started the next.
pub fn forget(show_id: Text, curtain_up: Moment) {
  @runs.change(it => {
    if it.by_show.get(show_id)?.curtain_up == curtain_up { _ = it.by_show.swap_remove(show_id) }
  })
}

fn marks_of(show_id: Text, curtain_up: Moment) -> List<Mark> {
  run = @runs.value.by_show.get(show_id) else return []
  if run.curtain_up == curtain_up { run.marks } else { [] }
}

// Passing none takes the mark away.
fn set_mark(show_id: Text, cue_id: Text, time: Seconds?) {
  @runs.change(it => {
    if edit it.by_show.get(show_id) is some(run) {
      run.marks.retain(mark => mark.cue_id != cue_id)
      if time is some(at) { run.marks.push(Mark { cue_id, at }) }
    }
  })
}

fn say_saved(skipped: [Text]) {
  if skipped.is_empty() {
    return toasts.show("The run's times are saved.", kind: :success)
  }

  cues = skipped.map(what => "“{what}”").join(", ")
  message = "These cues have moved to another act, so their marks were skipped: {cues}. Any other marks are saved."
  toasts.show(message, kind: :warning, duration: 0s)
}

view RehearsalScreen(id: Text) at "/backstage/{id}/rehearsal" in Shell {
  live review = await Server.publishing.review(id)
  live allowed = await Server.account.allowed()
  live show = @review.proposal.show

  <title>"Time a run of {@show.details.title}"</title>
  <ShowHeader review={@review} may_edit={@allowed.has(:edit_cues)}/>
  if not @allowed.has(:edit_cues) {
    <p>"Only a stage manager can time a run."</p>
  } else if @runs.value.by_show.get(id) is some(run) {
    <Stopwatch show_id={id} run={run} show={@show}/>
  } else {
    <Empty icon={icons.timer} title="Time a rehearsal or a performance">
      <p>
        "Start the clock at curtain-up, and mark each cue as it happens. If one comes earlier or later than it ever has, its times are widened."
      </p>
      <div class="row curtains">
        for act in @show.details.acts() {
          <button class="primary" on.click={start(id, act.number)}>
            if act.is_the_only_one() { "Curtain up" } else { "Curtain up on Act {act.number}" }
          </button>
        }
      </div>
    </Empty>
  }
}

view Stopwatch(show_id: Text, run: Run, show: Show) {
  var now = Clock.now()
  var sent = List<Mark>()
  live rows = cue_rows.in_running_order(Show {
    details: show.details,
    landmarks: show.landmarks_in(run.act),
    effects: show.effects_in(run.act),
  })

  live is_stopped = run.elapsed(@now) is none

  // A save can't be called back, so nor can these.
  live on_their_way = if save.running { @sent } else { [] }

  task tick {
    loop {
      await sleep(250ms)
      @now = Clock.now()
    }
  }

  action save() {
    skip if running

    (curtain_up, act) = (run.curtain_up, run.act)
    var skipped = List<Text>()

    // More cues may be marked while a slow save is on its way. A mark can safely be sent twice.
    loop {
      marks = marks_of(show_id, curtain_up)
      @sent = marks
      skipped = await Server.cues.record_run(show_id, act, marks)
      if marks_of(show_id, curtain_up) == marks { break }
    }

    say_saved(skipped)
    router.push("/backstage/{show_id}")
    forget(show_id, curtain_up)
  }

  action discard() {
    skip if running

    curtain_up = run.curtain_up
    if await dialog.confirm(
      "Discard this run's times?",
      accept: "Discard them",
      is_destructive: true,
    ) {
      forget(show_id, curtain_up)
    }
  }

  <div class="card row stopwatch">
    <strong role="timer">
      if run.elapsed(@now) is some(seconds) { "{clock(seconds)}" } else { "Stopped" }
    </strong>
    // The run's act may have been removed meanwhile.
    if show.details.act_count() > 1 or run.act > 1 { <span class="badge">"Act {run.act}"</span> }
    <button class="ghost end" disabled={save.running} on.click={discard()}>"Discard"</button>
    <button class="primary" disabled={run.marks.is_empty()} on.click={save()}>
      "Save this run"
    </button>
  </div>
  <ul class="list">
    for cue in @rows {
      <CueToMark
        show_id={show_id}
        run={run}
        cue={cue}
        is_sent={@on_their_way.any(it => it.cue_id == cue.id)}
        is_stopped={@is_stopped}
      />
    }
  </ul>
}

view CueToMark(show_id: Text, run: Run, cue: CueRow, is_sent: Bool, is_stopped: Bool) {
  live mark = run.marks.first_where(it => it.cue_id == cue.id)

  <li>
    <div>
      {cue.what}
      <small>"{cue.kind} · {wording.between(cue.timing.earliest, cue.timing.latest)}"</small>
      if @mark is some(marked) {
        <span class="badge" class.warning={not cue.timing.includes(marked.at)}>
          {clock(marked.at)}
          if marked.at < cue.timing.earliest { ", earliest yet" }
          if marked.at > cue.timing.latest { ", latest yet" }
        </span>
      }
    </div>
    if @mark is not none {
      <button
        class="ghost mark"
        aria-label="Undo {cue.what}"
        disabled={is_sent}
        on.click={set_mark(show_id, cue.id, none)}
      >
        "Undo"
      </button>
    } else {
      <button
        class="mark"
        aria-label="Mark {cue.what}"
        disabled={is_stopped}
        on.click={set_mark(show_id, cue.id, run.elapsed(Clock.now()))}
      >
        <Icon name={icons.timer}/>
        "Now"
      </button>
    }
  </li>
}
