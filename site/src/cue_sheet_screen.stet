// A show's cue sheet, which a stage manager edits and a coordinator reads.
import calls
import icons { Icon }
import extra/data_table { DataTable, Query }
import widgets/dialog
import ../../share/show { Effect, Landmark, Show }
import ../../share/wording
import ../../src/account
import ../../src/cues
import ../../src/publishing
import ./cue_forms { EffectDialog, LandmarkDialog }
import ./cue_rows { CueRow }
import ./layout { Shell }
import ./rating_views { IntensityLabel, KindLabel }
import ./show_header { ShowHeader }

type Editing = nothing | new_landmark | new_effect | cue(id: Text)

view CueSheetScreen(id: Text) at "/backstage/{id}" in Shell {
  live review = await Server.publishing.review(id)
  live allowed = await Server.account.allowed()
  live show = @review.proposal.show
  live may_edit = @allowed.has(:edit_cues)
  var editing = Editing.nothing

  <title>"Cue sheet for {@show.details.title}"</title>
  <ShowHeader review={@review} may_edit={@may_edit}/>
  <CueTable show_id={id} show={@show} may_edit={@may_edit} on.edit={@editing = value}/>
  <CueEditor show_id={id} show={@show} editing={@editing} on.close={@editing = :nothing}/>
}

view CueEditor(show_id: Text, show: Show, editing: Editing, on.close) {
  live acts = show.details.act_count()

  match editing {
    :nothing => {}
    :new_landmark => <LandmarkDialog
      show_id={show_id}
      act_count={@acts}
      landmark={none}
      on.close={on.close()}
    />
    :new_effect => <EffectDialog
      show_id={show_id}
      act_count={@acts}
      effect={none}
      on.close={on.close()}
    />
    :cue(id) => {
      for landmark in show.landmarks if landmark.id == id {
        <LandmarkDialog
          show_id={show_id}
          act_count={@acts}
          landmark={landmark}
          on.close={on.close()}
        />
      }
      for effect in show.effects if effect.id == id {
        <EffectDialog show_id={show_id} act_count={@acts} effect={effect} on.close={on.close()}/>
      }
    }
  }
}

view CueTable(show_id: Text, show: Show, may_edit: Bool, on.edit: Editing) {
  live has_acts = show.details.act_count() > 1
  live columns = [
    data_table.column("what", "Cue", cell_class: "wrap"),
    data_table.column("act", "Act", filter: true),
    data_table.column("start", "Starts", searchable: false),
    data_table.column("kind", "Kind", filter: true),
    data_table.column("level", "Intensity", searchable: false),
    data_table.column("length", "Lasts", has_data: false),
    data_table.actions_column("Actions", width: 96),
  ].filter(it => @has_acts or it.field != "act")

  live rows = cue_rows.in_running_order(show)
  var query = Query { page_size: 100 }
  live table = data_table.table(
    @rows,
    row => row.id,
    @columns,
    @query,
    default_sort: "start",
    on.query: @query = value,
  )

  <DataTable
    table={@table}
    label="Cue sheet"
    class="cue-sheet"
    empty="No cues yet. List each startling effect, and something visible a minute or so before it."
  >
    view cell(row, field) {
      <CueCell
        show_id={show_id}
        show={show}
        row={row}
        field={field}
        may_edit={may_edit}
        on.edit={on.edit(:cue(row.id))}
      />
    }
    view buttons() {
      if may_edit {
        <button on.click={on.edit(:new_landmark)}><Icon name={icons.eye}/>"Add a moment"</button>
        <button class="primary" on.click={on.edit(:new_effect)}>
          <Icon name={icons.plus}/>
          "Add an effect"
        </button>
      }
    }
  </DataTable>
}

view CueCell(show_id: Text, show: Show, row: CueRow, field: Str, may_edit: Bool, on.edit) {
  live effect = show.effects.first_where(it => it.id == row.id)

  match (field, @effect) {
    ("what", _) => "{row.what}"
    ("act", _) => "{row.act}"
    ("start", _) => "{wording.between(row.timing.earliest, row.timing.latest)}"
    ("kind", some(it)) => <KindLabel kind={it.kind}/>
    ("kind", none) => <span class="moment"><Icon name={icons.eye}/>{row.kind}</span>
    ("level", some(it)) => <IntensityLabel intensity={it.intensity}/>
    ("length", some(it)) => "{wording.length(it.length)}"
    ("actions", _) if may_edit => {
      <div class="actions">
        <button class="ghost icon small" aria-label="Edit {row.what}" on.click={on.edit()}>
          <Icon name={icons.pencil}/>
        </button>
        if @effect is some(it) { <RemoveEffect show_id={show_id} effect={it}/> }
        for landmark in show.landmarks if landmark.id == row.id {
          <RemoveLandmark show_id={show_id} landmark={landmark}/>
        }
      </div>
    }
    else => {}
  }
}

view RemoveEffect(show_id: Text, effect: Effect) {
  live decision = calls.deciding_on(effect)

  <RemoveButton
    what={effect.what}
    detail="The next guide won't warn anyone of it, so only remove it if it's been cut from the show."
    on.confirm={await Server.cues.remove_effect(show_id, @decision.seen)}
  />
}

view RemoveLandmark(show_id: Text, landmark: Landmark) {
  live decision = calls.deciding_on(landmark)

  <RemoveButton
    what={landmark.what}
    detail="If it's in a published guide, that guide will be marked as out of date."
    on.confirm={await Server.cues.remove_landmark(show_id, @decision.seen)}
  />
}

view RemoveButton(what: Str, detail: Str, on.confirm) {
  <button
    class="ghost icon small"
    aria-label="Remove {what}"
    on.click={
      if await dialog.confirm("Remove “{what}”?", detail, accept: "Remove", is_destructive: true) {
        await on.confirm()
      }
    }
  >
    <Icon name={icons.trash_2}/>
  </button>
}
