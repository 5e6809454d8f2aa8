// One show's guide, for one of the family's children.
import icons { Icon }
import locale
import widgets/tooltips
import ../../share/wording
import ../../src/children { OwnChild }
import ../../src/guides { FamilyGuide }
import ./act_views { ActByAct, ActWarnings, CalmTotal }
import ./caution { OutOfDate }
import ./editions { Opened, Updated }
import ./layout { Shell }
import ./plan_views { EffectList }
import ./timeline { Timeline }

view GuideScreen(id: Text, child: Text? = none) at "/shows/{id}" in Shell {
  live guide = await Server.guides.one(id, child)
  live family = await Server.children.mine()
  live details = @guide.details

  <title>"Guide to {@details.title}"</title>
  <header>
    <hgroup>
      <h1>{@details.title}</h1>
      <p>
        "{wording.running_time(@details)} · Guide published {locale.date_time(@guide.published_at)}"
      </p>
    </hgroup>
    <div class="row screen-only">
      <button on.click={Window.print()}><Icon name={icons.printer}/>"Print"</button>
      <a
        class="button primary"
        href={
          if @guide.child is some(own) {
            "/shows/{id}/follow?child={own.id}"
          } else {
            "/shows/{id}/follow"
          }
        }
      >
        <Icon name={icons.armchair}/>
        "Follow in your seat"
      </a>
    </div>
  </header>
  if @guide.caution is some(caution) {
    <OutOfDate caution={caution} child_name={@guide.child?.child.name}/>
  }
  <Opened show_id={id} guide={@guide}/>
  <Updated show_id={id} guide={@guide}/>
  <p class="paper-only">
    "A printout can't tell you if the show changes, so check online on the day."
  </p>
  if not @details.synopsis.is_blank() { <p class="synopsis">{@details.synopsis}</p> }
  if not @guide.note.is_blank() {
    <p class="note"><strong>"From the theater: "</strong>{@guide.note}</p>
  }
  <section>
    <ForWhom show_id={id} chosen={@guide.child} family={@family}/>
    if @guide.acts is [only] {
      <Timeline plan={only.plan} act={only.act}/>
    } else {
      <CalmTotal acts={@guide.acts}/>
    }
  </section>
  <WhatToWatchFor guide={@guide}/>
  <tooltips.Tooltips/>
}

view ForWhom(show_id: Text, chosen: OwnChild?, family: [OwnChild]) {
  if chosen is some(own) {
    <header>
      <hgroup>
        <h2 class="section-title">"{own.child.name}'s guide"</h2>
        <p>
          "Each warning gives at least {wording.length(own.child.limits.notice)} to get ready. "
          <a class="screen-only" href="/children/{own.id}/edit?show={show_id}">"Change limits"</a>
        </p>
      </hgroup>
      if family.size > 1 {
        <nav class="pills" aria-label="Whose guide">
          for it in family {
            <a href="/shows/{show_id}?child={it.id}" aria-current={if it.id == own.id { "page" }}>
              {it.child.name}
            </a>
          }
        </nav>
      }
    </header>
  } else {
    <header>
      <hgroup>
        <h2 class="section-title">"The full guide"</h2>
        <p>
          "This warns of every effect, however mild. Add your child to see only what matters to them."
        </p>
      </hgroup>
      <a class="button screen-only" href="/children/new?show={show_id}">"Add your child"</a>
    </header>
  }
}

view WhatToWatchFor(guide: FamilyGuide) {
  live has_any = guide.acts.any(it => not it.plan.effects().is_empty())

  <section>
    <h2 class="section-title">"What to watch for"</h2>
    if not @has_any {
      <p class="muted">"This guide has nothing to warn you of."</p>
    } else if guide.child?.child.what_helps is some(help) and not help.is_blank() {
      <p class="note"><strong>"To get ready: "</strong>{help}</p>
    }
    if guide.acts is [only] { <ActWarnings part={only}/> } else { <ActByAct acts={guide.acts}/> }
    if guide.child is some(own) and not guide.within_limits.is_empty() {
      <details class="screen-only">
        <summary>
          "{guide.within_limits.size.with_noun("other effect is", "other effects are")} within {own.child.name}'s limits"
        </summary>
        for part in guide.acts key part.act.number {
          effects = guide.within_limits.filter(it => it.act == part.act.number)
          if not effects.is_empty() { <EffectList effects={effects} act={part.act}/> }
        }
      </details>
    }
  </section>
}
