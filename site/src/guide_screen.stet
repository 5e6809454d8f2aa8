// One show's guide, for one of the family's children or for all of them together.
import icons { Icon }
import locale
import widgets/tooltips
import ../../share/child { Whose }
import ../../share/wording
import ../../src/children { OwnChild }
import ../../src/guides { FamilyGuide }
import ./act_views { ActByAct, ActWarnings, CalmTotal }
import ./caution { OutOfDate }
import ./editions { Opened, Updated }
import ./guide_address
import ./heard { CheckedGuide }
import ./plan_views { EffectList, HelpFor }
import ./timeline { Timeline }
import ./whom

// `family` is every child that's saved, whether or not the guide is for them.
pub view GuideScreen(id: Text, whose: Whose?, checked: CheckedGuide, family: [OwnChild]) {
  live guide = checked.guide
  live details = @guide.details

  <title>"Guide to {@details.title}"</title>
  <header>
    <hgroup>
      <h1>{@details.title}</h1>
      <p>
        "{wording.running_time(@details)} · Guide published {locale.date_time(@guide.published_at)}"
      </p>
    </hgroup>
    <div class="row screen-only">
      <button on.click={Window.print()}><Icon name={icons.printer}/>"Print"</button>
      <a class="button primary" href={guide_address.seat(id, whose)}>
        <Icon name={icons.armchair}/>
        "Follow in your seat"
      </a>
    </div>
  </header>
  if checked.is_out_of_date {
    <OutOfDate caution={@guide.caution} children={@guide.children}/>
  }
  <Opened show_id={id} guide={@guide}/>
  <Updated show_id={id} guide={@guide}/>
  <p class="paper-only">
    "A printout can't tell you if the show changes, so check online on the day."
  </p>
  if not @details.synopsis.is_blank() { <p class="synopsis">{@details.synopsis}</p> }
  if not @guide.note.is_blank() {
    <p class="note"><strong>"From the theater: "</strong>{@guide.note}</p>
  }
  <section>
    <ForWhom show_id={id} children={@guide.children} family={family}/>
    if @guide.acts is [only] {
      <Timeline plan={only.plan} act={only.act} named={whom.to_name(@guide)}/>
    } else {
      <CalmTotal acts={@guide.acts}/>
    }
  </section>
  <WhatToWatchFor guide={@guide}/>
  <tooltips.Tooltips/>
}

pub view NoGuide() {
  <meta name="http-status" content="404"/>
  <h1>"There's no published guide for that show."</h1>
  <a href="/">"Go to the shows"</a>
}

view ForWhom(show_id: Text, children: [OwnChild], family: [OwnChild]) {
  <header>
    <hgroup>
      <h2 class="section-title">{whom.title(children)}</h2>
      <p>
        match children {
          [] => "This warns of every effect, however mild. Add your child to see only what matters to them."
          [own] => {
            "Each warning gives at least {wording.length(own.child.limits.notice)} to get ready. "
            <a class="screen-only" href="/children/{own.id}/edit?show={show_id}">"Change limits"</a>
          }
          else => "For {whom.names(children)}. Each warning gives the children that it names their full time to get ready."
        }
      </p>
    </hgroup>
    if children.is_empty() {
      <a class="button screen-only" href="/children/new?show={show_id}">"Add your child"</a>
    } else if family.size > 1 {
      <nav class="pills" aria-label="Whose guide">
        for it in family {
          <a
            href={guide_address.page(show_id, Whose.child(it.id))}
            aria-current={if children is [own] and own.id == it.id { "page" }}
          >
            {it.child.name}
          </a>
        }
        <a
          href={guide_address.page(show_id, Whose.together)}
          aria-current={if children.size > 1 { "page" }}
        >
          "All together"
        </a>
      </nav>
    }
  </header>
}

view WhatToWatchFor(guide: FamilyGuide) {
  live has_any = guide.acts.any(it => not it.plan.effects().is_empty())
  live named = whom.to_name(guide)
  live possessive = whom.possessive(guide.children, of_several: "everyone's")

  <section>
    <h2 class="section-title">"What to watch for"</h2>
    if not @has_any {
      <p class="muted">"This guide has nothing to warn you of."</p>
    } else {
      <HelpFor children={guide.children} has_names={not @named.is_empty()}/>
    }
    if guide.acts is [only] {
      <ActWarnings part={only} named={@named}/>
    } else {
      <ActByAct acts={guide.acts} named={@named}/>
    }
    if not guide.children.is_empty() and not guide.within_limits.is_empty() {
      <details class="screen-only">
        <summary>
          "{guide.within_limits.size.with_noun("other effect is", "other effects are")} within {@possessive} limits"
        </summary>
        for part in guide.acts key part.act.number {
          effects = guide.within_limits.filter(it => it.act == part.act.number)
          if not effects.is_empty() { <EffectList effects={effects} act={part.act}/> }
        }
      </details>
    }
  </section>
}
