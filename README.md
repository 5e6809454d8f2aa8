# No Surprises

No Surprises is a theater's sensory guide. Some children can enjoy a play as long as they know that the bang is coming, so it tells their family what to watch for on stage just beforehand.

- The **stage manager** lists a show's harmless visible moments and its startling effects, each with its earliest and latest time, and rates the effects. A stopwatch widens those times from a real run.
- The **access coordinator** previews the guide, reads what has changed, and publishes it.
- **Families** save each child's limits, and get that child's warnings and calm stretches. "All together" is one guide for several children. They can print a guide or follow it in their seat on a dark screen, and it's marked if the show changes.

NOTES.md has the rules, and AGENTS.md says how to change the program.

## Trying it
You need Stet, and Node 22.15 or later. Start the server in this folder:

    ADMIN_EMAIL=you@example.com ADMIN_PASSWORD=a-long-password stet run --watch

An admin can do both staff jobs and save children, so this one account can try everything.

1. Open http://127.0.0.1:8081, and sign in with that address and password.
2. Under "Backstage", press "Try a sample show", and open "The Lighthouse Cat (a sample)".
3. Under "Guide", press "Publish" and then "Open the guide". This is "The full guide", which warns of everything.
4. Press "Add your child". Name her Maya, and leave her time to get ready at 30 seconds. Choose "Moderate is fine" for Sudden bang and "Never warn" for the rest, and press "Save".

"Maya's guide" says that 51 min 34 sec of the 55 min is calm, and has two warnings:

| When you see | Be ready for | Which comes |
|-|-|-|
| Biscuit hides under the table | A great clap of thunder | 50 sec to 2 min 30 sec later |
| The sailors unroll a long blue flag | A confetti cannon goes off | 1 min 10 sec to 4 min 20 sec later |

Press "Follow in your seat" to step through them as you would at the show.

In a real theater, the admin gives out roles under "People", and can demote or disable another admin. Families join by themselves with a mailed code, which `stet run` prints.

## What's proved
`stet prove` shows that these hold for any cue sheet and any limits. They're about what the app works out, sends and saves, and not about how a screen draws it.

About a guide:
- It's made from the published cue sheet and the saved limits of the children that it's for.
- Every effect above a child's limits is warned of or announced under its own act, and no other effect is. In "All together", its warning or its announcement names each such child, and no other.
- A warning gives its children their full notice at the tightest timing. Of the act's moments that come early enough and aren't hidden by a blackout, it uses one that makes the longest wait shortest. An effect is only announced for a child if there's no such moment.
- No effect above a child's limits comes in a calm stretch, or less than their notice after one in its act. No whole minute that's clear is left out.
- All that holds however long an interval runs, provided that each effect is over by the next act.
- It's marked as out of date, on its own and in the list of shows, just when the cue sheet has changed in a way that NOTES.md lists. If it isn't marked, its warnings and calm stretches hold for the cue sheet as that now stands.
- It's reported as updated just when its fingerprint differs from the one that the account last read. Opening a guide only counts as reading it the first time.

About edits:
- A cue, a child's limits or a change to a show's details is saved as it was sent, and no other cue or child changes. A timed run widens its act's times just enough to take in its marks.
- An edit, a removal, a publication or a withdrawal only goes through if what it replaces is still as its author's page had it.
- Only a stage manager or an admin changes a show, and only a coordinator or an admin publishes or withdraws a guide. Only a family changes its children or what it has read.
- A guide is an exact copy of the cue sheet when it's published, and its show can't be deleted from under it. Every cue starts within its act.

About privacy:
- The five queries for a family's children and guides reveal nothing of another family's children or reading, even to an admin, and nothing of a show that has no guide. Of a published show's later edits, they reveal only the mark, the sorts of change and one count.
- The three queries that read a cue sheet refuse anyone who isn't staff.

About the page:
- The seat's steps are the start, every warning and every interval, once each and in order.
- Given an act's warnings, a step lists the next moment, and any later one that could come before that or before its own effects are over. It keeps just the earlier effects that may not be over, and an interval lists just those that may go on into it.
- Given what a phone has heard, it holds back a copy of a guide that has been withdrawn, and marks one that has been marked or replaced.
- The stopwatch only clears a run after a save has succeeded, or after a yes in a dialog. That doesn't cover starting a new run, which the screen doesn't offer while one is unsaved.

The proofs take Stet's word for the store, for who is signed in, for telling that a saved value has changed under a form, and for ids that sort in the order that they were made. Most say nothing of a call that panics. Some assume that a family's children are filed under its own account, which every change is proved to keep. Rows that another release saved are only checked at a start, and only for cues' acts and times and guides' shows.

## What's only tested
`stet test --scripts` checks the rest on examples, on generated inputs and against slow models. Every test of the page needs Chromium, since Stet's simulated browser can't run the script in site/index.html. No other browser has been tried.

- **Access.** No other route leaks limits, reading or unpublished words. Someone who isn't signed in is refused, and only an admin manages accounts.
- **Entries.** A new show is saved, times such as 12:30 are read rightly, cues get their own ids, and look-alike moments and a 41st child are refused. Edits that are made at the same time or across a restart aren't lost.
- **Lists.** Effects that share a moment share a warning. The list of changes, the sorts that a family is told of, and the preview's list of hidden moments are right.
- **Editions.** A fingerprint changes just when the cues, the note or the number of acts do. The page reports each first opening, and the edition that's on its screen.
- **The seat.** Each step's lists come from the right act, with the right children's help. It starts again when the warnings change, keeps the mark in view on a phone, and is dark from its first frame.
- **A lost signal.** The seat opens and closes without one, each screen goes by what the phone has heard, and no guide is shown after a sign-out.
- **Unsaved work.** A child's form comes back whole or not at all. A timed run outlasts a reload or a sign-out, and the stopwatch saves the right marks and clears the right run.
- **Upgrades.** A store and a seat's place from before there were acts open as they did.
- **The screens.** They show what they're sent, including the staff's mark, the timelines and printouts. The order of the names is right, and so are the names on a timeline, under "Stay ready for" and in an interval.

## Limits
Nothing can check that the cue sheet is true to the performance. A moment that's in a blackout at only some recorded timings is still used, so a family may miss it on the night, and isn't told so. So is one that two blackouts cover between them, even if it's always in the dark. The preview lists both as "May be hidden".

An effect that may go on into the interval is taken to be over by the next act. If it outlasts the interval too, that act's guide doesn't mention it and may call that time calm, and the staff aren't told. Whether it may go on into the interval goes by the act's published length, so after an act is shortened, publish again. Families aren't told of that as an update.

Two children can be saved with the same name, and a reader of "All together" then can't tell which is meant. By trying different limits, a family could work out an unpublished effect's kind and intensity, but not its words.

A printout, or a phone with no signal, won't learn that a guide has gone out of date. A first opening is only recorded once the page can tell the server, so it's lost if the tab is closed before then. "Updated since you read it" goes if the theater puts back the edition that a family last read, even if they printed another in between.

With no signal, a guide that's on the screen can be followed in the seat and closed again, and it catches up by itself when the signal returns. A reload or any other link needs a signal, including one to another child's guide, and the browser's Back may not bring back a guide that has been left. A sign-in lasts 30 days however recently it was used, so it can run out during a show, and the seat then asks for the password.

The page can't darken what the browser draws: its own bars, a blank tab before the page's first bytes have come, and its error page for a reload with no signal. On a phone that's set to a light look those may be white, so set it to dark before the show.

A half-done child's form is kept on the device until it's saved or canceled or its account signs out, for up to six months. It stays there if a sign-in only runs out. If the device is too full to keep it, the form says so at the time and after a reload, but not in a new tab.

A name of 40 wide letters with no space makes the list of shows and a guide's page wider than a phone. In that list, a Hebrew or Arabic name swaps places with its count. On a timeline, a warning's number can cover the one before it if their moments are close.

## Reading the code
The rules that both sides use are in share/. Start with show.stet for the data, plan.stet for the warnings, blackouts.stet for the moments that they can't use, and staleness.stet for when a guide is out of date.

The server is in src/. There, state.stet has what's saved and its rules, access.stet says who may do what, and most other files export what the screens call. src/edits.stet, src/privacy.stet and share/intervals.stet are only for proofs.

The page is in site/src/. guide_layout.stet gets a guide from `guides.if_published`, and draws both its page and the seat from that reply. whom.stet picks the names beside each effect. For the seat, seat_steps.stet lists the steps, seat_place.stet keeps a family's place among them, and step_views.stet draws each one.

The page uses Stet's look, data table, dialogs, menus, toasts, tooltips and icons. It leaves out three parts.
- It has no widgets/tabs, since each child's guide and each backstage screen has its own address, so those are links, and the acts are read and printed one after another.
- It has no extra/diff_view, which compares text, where a coordinator needs to know whether a rating or a time got riskier.
- It doesn't use extra/data_table for the accounts or the stopwatch's cues, which are plain lists with one button to a row.

## Putting it online
Stet's pages are experimental. Whoever can read the server's data folder or its backups can read children's names and limits, so guard those.

For a hosting service, run `stet release --verify --target x86_64-linux-gnu` and then `stet deploy docker`, which adds a Dockerfile and out/backup. Ship everything in out/, and give it these settings. `stet doc DEPLOY BACKUPS` has the rest.
- HOST=0.0.0.0 serves other machines, and PORT is 8080 by default. HOSTS lists the names that people call it by, separated by commas, such as notes.example.com or a router's nas.lan or nas.fritz.box. The server refuses any other, apart from an address or a local name such as localhost.
- STET_BEHIND_PROXY=https says that a proxy in front of it handles TLS. With no proxy, as on a local network, set it to `none`. Passwords and cookies then travel unencrypted.
- DATA is the folder that it saves in, which has to be on a disk that lasts. After the first start, set DATA_THERE=1, so that it won't start empty if that disk is missing. Back it up with `out/backup --from FOLDER --to NEW_FOLDER`, and never with cp.
- ADMIN_EMAIL and ADMIN_PASSWORD add an admin. Use an address that's yours, since its mail can reset the password. If no admin can sign in, a new address adds another.
- SMTP is the mail relay's HOST:PORT, and SMTP_LOGIN is user:password@HOST if it needs a login. MAIL_FROM is the sender's address, and SITE_URL is where a mail's links lead.
