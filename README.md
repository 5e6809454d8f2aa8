# No Surprises

A theater's sensory guide, for children who can enjoy a play as long as they know that the bang is coming.

- The **stage manager** lists a show's harmless visible moments and its startling effects, each with its act and its earliest and latest time on that act's clock, and rates the effects. A stopwatch widens one act's times from a real run.
- The **access coordinator** previews the guide, sees each change's old and new values and which moments a blackout hides, and publishes it.
- **Families** save each child's limits, and get warnings such as "When you see the keeper put on her raincoat, thunder comes 2 to 4 minutes later", with a timeline of each act's calm stretches. With several children, "All together" is one guide that names whom each effect is for. They can print a guide, or follow it in their seat on a dark screen, and are told if it's been updated since they read it.

NOTES.md has the rules. REVIEWS.md has what the reviews found, whose four bugs are fixed.

## Starting it

    ADMIN_EMAIL=you@example.com ADMIN_PASSWORD=a-long-password stet run --watch

Open http://127.0.0.1:8081, sign in, and press "Try a sample show" under Backstage. Give out roles under People. An admin can also do both staff jobs, and can demote or disable another admin. Families join by themselves with a mailed code, which `stet run` prints. It needs Node 22.15 or later.

`stet prove` checks the proofs and `stet test` runs the tests. Run `stet accept` after changing a saved type.

## What's proved
These hold for any cue sheet and any limits. They're about what the app works out, sends and saves. None of them says that a screen draws it rightly, or that it's in view.

In the guide that a family is sent for one child:
- It's made from the published cue sheet and that child's saved limits. If no child is chosen, it's for the first. With none saved, it warns of everything with 30 seconds' notice.
- It's only refused if there's no such guide or child. The guide's page and the seat are sent the same guide, or else word that it isn't published.
- Every effect above the child's limits gets a warning or is announced before the show, under its own act, just once and in running order. Nothing else does.
- An act's warnings and calm stretches depend only on its own cues and length, and a warning's moment is in its effect's act. So every wait holds however long an interval runs. So does every calm stretch, provided that an effect from an earlier act is over by then.
- No warning rests on a hidden moment, which is one that a total blackout in its own act covers at every recorded timing.
- Each warning gives the child's full notice, even if its moment comes at its latest and the effect at its earliest.
- Of the act's moments that are early enough and aren't hidden, a warning uses one that makes the longest wait shortest. An effect is only announced if there's no such moment.
- None of an act's effects above the child's limits can happen in one of its calm stretches, or so soon after one that the child has less than their notice. The stretches lie within their act, so never in an interval, and don't overlap, and no whole minute that's clear is left out.
- It's marked as out of date just when the cue sheet differs from it in one of the ways that NOTES.md lists, such as an added or a stronger effect, a cue in another act, a different number of acts, or a moment that has become hidden. The mark counts each new or changed effect that's now above the child's limits, once.
- If it isn't marked, it holds for the cue sheet as that now stands. Every effect above the child's limits is still announced or warned of with full notice, in the right act, and is no stronger or longer than the guide says. The calm stretches are still calm, and no warning's moment has become hidden.
- The list of shows has every published guide, with the same mark and with each child's count of effects. With two or more children, it also counts the effects above anyone's limits, once each.
- The staff's "Guide is out of date" goes by the same rule as the families' mark. That their screens are sent it is only tested.

In "All together":
- It's made from the published cue sheet and the saved limits of every child in the family.
- It tells of just the effects that are above some child's limits, and lists the rest as within everyone's. None is warned of twice or announced twice. The warnings, each warning's effects and the announced effects are in running order.
- A child is named in an effect's warning or its announcement just when it's above their limits. Two children can be saved with the same name, though, and then a reader can't tell which is meant. The order of the names is only tested, and so are the names on the timeline and under "Stay ready for" or "May go on into the interval".
- A warning gives full notice of each effect to every child named beside it, from a moment that makes the longest wait as short as it can be. An effect is only announced for a child if no moment would do for them, whatever the others need. So it can be warned of for one child and announced for another.
- A calm stretch is calm for every child, each with their own notice, and no whole minute that's clear for all of them is left out.
- What's said above of hidden moments, of intervals and of a guide that isn't marked holds for each child.

About "Updated since you read it", which tells editions apart by a fingerprint of their cues, note and number of acts:
- The guide and the list of shows have that notice just when the edition that the account last read isn't the published one.
- Opening a guide only counts as reading it the first time. Pressing "I've read it" counts for the edition that the page sent, even if another has been published since. Neither is refused, or changes what was read of another show.

For each of today's ways to edit:
- A cue, a child's limits, and a change to a show's details or acts are saved as the server was sent them, and no other cue or child changes. Saving a new show is only tested.
- A stage manager can always add an effect that starts within one of the acts, and can change the acts just when every cue still fits.
- A timed run widens the times of each cue in its act to take in all of its marks, and no further. It changes nothing else, but for lengthening that act as far as its cues need. The reply names just the marked cues that are now in another act.
- An edit, a removal or a withdrawal only goes through if what it replaces is still as its author's page had it. A coordinator can publish just when that's true of both the cues and the guide.

For every change that the server can make, including those that are added later:
- Only a stage manager or an admin changes a show, and only a coordinator or an admin publishes or withdraws a guide.
- A guide is published as an exact copy of the cue sheet, and its show can't be deleted from under it.
- Every cue is in one of its show's acts, and starts within it.
- Only a child's own family changes their record, and only an account itself changes what it has read. One function can look inside such records, and it only does so for their owner.

About what's hidden:
- The five queries that give a family its children and its guides reveal nothing of another family's children or of what they've read, even to an admin, and nothing of a show that has no guide. That includes their refusals.
- Of a published show's later edits, they reveal only the mark, the sorts of change, and how many changed effects are above the children's limits. By trying different limits, a family could work out a new effect's kind and intensity from it, but not its words.
- The three queries that read a cue sheet refuse anyone who isn't staff.

On the page:
- The seat's steps are the start, every warning and every interval, once each and in order. An interval's list has just the child's effects from the act before that may go on into it.
- A step's list of moments to watch for has the next one, and any later one that could come before it or before this step's own effects are over.
- The list of effects to stay ready for has just those from that act's earlier steps that may not be over when this step's moment is seen. That each of these lists is made from the right act is only tested.
- Given what the phone has heard of a guide, a copy is held back just when that publication or a later one was withdrawn. Otherwise it's marked just when it came marked, or the phone has heard of a mark on it or of a later publication, and nothing else in it changes. That the phone notes what it hears, and that each screen goes by that, is only tested.
- The stopwatch only clears a run after a save has succeeded, or after a yes in a dialog. That doesn't cover starting a new run over an unsaved one, which the screen doesn't offer. It's only tested that it saves the right marks for the right act, shows which were skipped and clears the right run, and that a run outlasts a reload or a sign-out.

### Where the proofs stop
They take Stet's word for the store, for who is signed in, for telling that a saved value has changed under a form (`Edit.over`), and for ids that sort in the order that children were saved. Most say nothing of a call that panics, though making a plan is proved never to. The promises that a family isn't refused, and that other children stay hidden, assume that its own children are filed under its account, which the rules for every change see to.

Those rules are also checked at run time, and a change that broke one wouldn't be saved. Rows that another release saved are only checked at a start, and only for cues' acts and times and guides' shows.

## What's only tested
- That limits, what an account has read and unpublished words don't leak through any other route, that someone who isn't signed in is refused, and that only an admin manages accounts.
- That a new cue gets an id of its own, that two moments' descriptions differ by more than capitals, spaces or punctuation, that one moment can't head two warnings (so effects that share a moment share a warning), and the limit of 40 children.
- The list of what has changed, with its old and new values, the sorts of change that a family is told of, and the preview's list of moments that are or may be hidden.
- That a fingerprint, which is a SHA-256 hash, changes just when the cues, the note or the number of acts do. That the page reports each first opening, sends the edition that's on its screen and shows "Updated since you read it", and that this outlasts a withdrawal or a restart.
- That what was saved before there were acts opens as one act, with no mark and no notice of an update. test/before_acts/ has a store and a seat's place from that release.
- That a child's own plan is just what it was before plans could be for several, even where two moments tie.
- Reading a time such as 12:30, and edits that are made at the same time or across a restart.
- That a family in their seat is told when their warnings change, and is shown them from the start. That in "All together" a change in whom an effect is for counts and a new name doesn't, and that a step gives only the help of the children that it names. That the seat says whose guide it is, stays dark, and comes back after a withdrawal.
- That a child's form comes back with all that was entered, or else with none of it, and that a sign-out erases it.
- That the seat opens and closes with no signal, and catches up afterward. That no guide is shown after a sign-out.
- That on a phone each step opens at its top, with the mark and the buttons in view however far it's scrolled. That every frame of a reload is dark in the seat and light elsewhere, which test/first_frames.mjs checks in the built program.
- The rest of the page. That includes the forms, the timelines, the warnings' numbers, the calm total, and the out-of-date notice on the guide, at each step in the seat and on a printout. The tests compare it with answers that were worked out by hand.

Every test that opens the page needs Chromium, since Stet's simulated browser can't run the script in site/index.html that darkens the seat. No other browser has been tried.

## Limits
Nothing can check that the cue sheet is true to the performance. A moment that's in a blackout at only some recorded timings is still used, so a family may miss it on the night, and isn't told so. So is one that two blackouts cover between them, even if it's always in the dark. The preview lists both as "May be hidden".

An effect that may go on into the interval is taken to be over by the next act. If it outlasts the interval too, that act's guide doesn't mention it, and may call that time calm. Whether it may go on into the interval goes by the act's published length, so after an act is shortened, publish again. Families aren't told of that as an update.

A printout, or a phone with no signal, won't learn that a guide has gone out of date. A first opening is only recorded once the page can tell the server, so it's lost if the tab is closed before then. "Updated since you read it" goes if the theater puts back the edition that a family last read, even if they printed another in between.

With no signal, a guide that's on the screen can be followed in the seat and closed again. A reload or any other link needs a signal, including one to another child's guide, and the browser's Back may not bring back a guide that has been left. A sign-in lasts 30 days however recently it was used, so it can run out during a show, and the seat then asks for the password.

The page can't darken what the browser draws: its own bars, a blank tab before the page's first bytes have come, and its error page for a reload with no signal. On a phone that's set to a light look those may be white, so set it to dark before the show.

A half-done child's form is kept on the device until it's saved or canceled or its account signs out, for up to six months. It stays there if a sign-in only runs out. If the device is too full to keep it, the form says so at the time and after a reload, but not in a new tab.

A name of 40 wide letters with no space makes the list of shows and a guide's page wider than a phone. In that list, a Hebrew or Arabic name swaps places with its count. On a timeline, a warning's number can cover the one before it if their moments are close.

## Reading the code
Start with share/show.stet for the data, share/plan.stet for the warnings, site/src/whom.stet for the names beside them, share/blackouts.stet for the moments that they can't use, share/intervals.stet for why an interval's length doesn't matter, share/staleness.stet for when a guide is out of date, site/src/seat_place.stet for when the seat starts again, and site/src/guide_layout.stet for how it outlasts the signal. In src/, state.stet has what's saved and its rules, access.stet says who may do what, and the other files export what the screens in site/src/ call, apart from edits.stet and privacy.stet, which are only for proofs.

The page uses Stet's look, data table, dialogs, menus, toasts, tooltips and icons. It leaves out these parts:
- widgets/tabs, since each child's guide and each backstage screen has its own address, so those are links, and the acts are read and printed one after another.
- extra/diff_view, which compares text, where a coordinator needs to know whether a rating or a time got riskier.
- extra/data_table for the accounts and the stopwatch's cues, which are plain lists with one button to a row.

## Putting it online
Stet's pages are experimental. Whoever can read the server's data folder or its backups can read children's names and limits, so guard those.

For a hosting service, run `stet release --verify --target x86_64-linux-gnu` and then `stet deploy docker`, which adds a Dockerfile and out/backup. Ship everything in out/, and give it these settings. `stet doc DEPLOY BACKUPS` has the rest.
- HOST=0.0.0.0 serves other machines, and PORT is 8080 by default. HOSTS lists the names that people call it by, separated by commas, such as notes.example.com or a router's nas.lan or nas.fritz.box. The server refuses any other, apart from an address or a local name such as localhost.
- STET_BEHIND_PROXY=https says that a proxy in front of it handles TLS. With no proxy, as on a local network, set it to `none`. Passwords and cookies then travel unencrypted.
- DATA is the folder that it saves in, which has to be on a disk that lasts. After the first start, set DATA_THERE=1, so that it won't start empty if that disk is missing. Back it up with `out/backup --from FOLDER --to NEW_FOLDER`, and never with cp.
- ADMIN_EMAIL and ADMIN_PASSWORD add an admin. Use an address that's yours, since its mail can reset the password. If no admin can sign in, a new address adds another.
- SMTP is the mail relay's HOST:PORT, and SMTP_LOGIN is user:password@HOST if it needs a login. MAIL_FROM is the sender's address, and SITE_URL is where a mail's links lead.
