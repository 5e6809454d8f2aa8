// The dialogs that add a cue or change one. Each is adding if it's given no cue.
import editing { Draft }
import widgets/dialog { AlertDialog }
import ../../share/entries { EffectEntry, LandmarkEntry }
import ../../share/ratings { Intensity, Kind }
import ../../share/show { ActNumber, Effect, Landmark }
import ../../share/show_time { ShowTime }
import ../../src/cues
import ./layout { Field }

pub view LandmarkDialog(show_id: Text, act_count: ActNumber, landmark: Landmark?, on.close) {
  var draft = Draft.of(landmark.map(it => LandmarkEntry(it)))
    .preset((edit new) => if landmark is none and act_count == 1 { new.act.set(1) })

  <AlertDialog aria-label="Visible moment" on.close={on.close()}>
    <form
      edits={edit @draft}
      key={landmark?.id else "new"}
      on.submit={
        if landmark is some(saved) {
          await Server.cues.change_landmark(show_id, saved.id, form)
        } else {
          await Server.cues.add_landmark(show_id, form)
        }

        await on.close()
      }
    >
      <h2>"Visible moment"</h2>
      <p class="muted">
        "Choose something harmless that happens just once, and that a child can see from any seat."
      </p>
      <Field
        label="What the audience sees"
        value={edit @draft.what}
        placeholder="The keeper puts on her raincoat"
        required
        autofocus
      />
      <ActField act={edit @draft.act} act_count={act_count}/>
      <div class="field-row">
        <TimingFields earliest={edit @draft.earliest} latest={edit @draft.latest}/>
      </div>
      <Buttons on.cancel={on.close()}/>
    </form>
  </AlertDialog>
}

pub view EffectDialog(show_id: Text, act_count: ActNumber, effect: Effect?, on.close) {
  var draft = Draft.of(effect.map(it => EffectEntry(it)))
    .preset((edit new) => if effect is none and act_count == 1 { new.act.set(1) })

  <AlertDialog aria-label="Effect" on.close={on.close()}>
    <form
      edits={edit @draft}
      key={effect?.id else "new"}
      on.submit={
        if effect is some(saved) {
          await Server.cues.change_effect(show_id, saved.id, form)
        } else {
          await Server.cues.add_effect(show_id, form)
        }

        await on.close()
      }
    >
      <h2>"Effect"</h2>
      <p class="muted">
        "If it's of two kinds, as thunder and lightning are, add it once for each."
      </p>
      <Field
        label="What happens"
        value={edit @draft.what}
        placeholder="A clap of thunder"
        required
        autofocus
      />
      <RatingFields kind={edit @draft.kind} intensity={edit @draft.intensity}/>
      <ActField act={edit @draft.act} act_count={act_count}/>
      <div class="field-row">
        <TimingFields earliest={edit @draft.earliest} latest={edit @draft.latest}/>
        <Field label="Seconds it lasts" value={edit @draft.length} inputmode="numeric" required/>
      </div>
      <Buttons on.cancel={on.close()}/>
    </form>
  </AlertDialog>
}

// With several acts it has no default, so that a cue can't go in the wrong one by oversight.
view ActField(edit act: Draft<ActNumber>, act_count: ActNumber) {
  // The act that was chosen may have just been removed.
  if act_count > 1 or @act.value() != 1 {
    <div>
      <label>
        "Act"
        <select value={edit @act} required>
          <option value="">"Choose…"</option>
          for number in 1..=act_count key number { <option value={number}>"Act {number}"</option> }
        </select>
      </label>
      <small class="muted">"Its times count from that act's curtain-up."</small>
    </div>
  }
}

view TimingFields(edit earliest: Draft<ShowTime>, edit latest: Draft<ShowTime>) {
  <Field label="Earliest start" value={edit @earliest} placeholder="12:30" required/>
  <Field label="Latest start" value={edit @latest} placeholder="13:15" required/>
}

// Neither has a default, so that an effect can't be rated mild by oversight.
view RatingFields(edit kind: Draft<Kind>, edit intensity: Draft<Intensity>) {
  <div>
    <label>
      "Kind"
      <select value={edit @kind} required>
        <option value="">"Choose…"</option>
        for choice in Kind.all key choice { <option value={choice.name}>{choice.label}</option> }
      </select>
    </label>
  </div>
  <div>
    <label>
      "Intensity"
      <select value={edit @intensity} required>
        <option value="">"Choose…"</option>
        for choice in Intensity.all key choice {
          <option value={choice.name}>
            {choice.label}
            if @kind.value() is some(chosen) { ", like {ratings.example(chosen, choice)}" }
          </option>
        }
      </select>
    </label>
  </div>
}

view Buttons(on.cancel) {
  <footer>
    <button type="button" on.click={on.cancel()}>"Cancel"</button>
    <button class="primary">"Save"</button>
  </footer>
}
