// What the cue sheet would tell a child who has to be warned of everything.
import widgets/tooltips
import ../../share/blackouts { InTheDark }
import ../../share/limits { Notice }
import ../../share/plan { ActPlan }
import ../../share/show { Show }
import ../../share/wording
import ../../src/publishing
import ./act_views { ActByAct, CalmTotal }

// A child who waits this many seconds longer than they need has had time to worry, or to forget.
const long_wait = 300

pub view Preview(show_id: Text, show: Show) {
  var notice: Notice = 30
  live preview = Server.publishing.preview(show_id, @notice)

  <section>
    <header>
      <hgroup>
        <h2>"Preview"</h2>
        <p>"The cue sheet as it stands, for a child who has to be warned of everything."</p>
      </hgroup>
      <select aria-label="Notice that the child needs" value={edit @notice}>
        for seconds in wording.notice_choices key seconds {
          <option value={seconds}>"With {wording.length(seconds)} of notice"</option>
        }
      </select>
    </header>
    if not show.details.synopsis.is_blank() { <p>{show.details.synopsis}</p> }
    <DarkMoments moments={blackouts.in_the_dark(show)}/>
    if @preview is some(acts) {
      <LongWaits waits={acts.flat_map(it => long_waits(it, @notice))}/>
      if acts.size > 1 { <CalmTotal acts={acts}/> }
      <ActByAct acts={acts}/>
    }
  </section>
  <tooltips.Tooltips/>
}

view DarkMoments(moments: [InTheDark]) {
  if not moments.is_empty() {
    <div class="alert warning dark-moments">
      <div>
        <strong>"These visible moments come in a total blackout, or may do."</strong>
        <p>"No warning uses a hidden one. One that only may be hidden is still used."</p>
        <ul>
          for it in moments key it.landmark.id {
            <li>
              "{it.landmark.what}: "
              if it.is_hidden { "Hidden by " } else { "May be hidden by " }
              {it.blackout.what}
            </li>
          }
        </ul>
      </div>
    </div>
  }
}

fn long_waits(shown: ActPlan, notice: Notice) -> List<Text> {
  shown.plan.warnings.flat_map(warning => {
    warning.effects
      .filter(effect => plan.longest_wait(warning.landmark, effect) > notice + long_wait)
      .map(
        effect => "{effect.what}{wording.in_act(shown.act)}: a wait of {wording.wait(warning.landmark, effect)}"
      )
  })
}

view LongWaits(waits: [Text]) {
  if not waits.is_empty() {
    <div class="alert warning long-waits">
      <div>
        <strong>"These effects could do with a visible moment closer to them."</strong>
        <ul>
          for i, wait in waits key i { <li>{wait}</li> }
        </ul>
      </div>
    </div>
  }
}
