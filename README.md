# No Surprises

A theater's sensory guide, for children who can enjoy a play as long as they know that the bang is coming.

- The **stage manager** lists a show's harmless visible moments and its startling effects, each with its earliest and latest time, and rates the effects. A stopwatch widens those times from a real run.
- The **access coordinator** previews the guide, sees what has changed, and publishes it.
- **Families** save each child's limits, and get warnings such as "When you see the keeper put on her raincoat, thunder comes 2 to 4 minutes later", with a timeline of the calm stretches. They can print it, or follow it in their seat on a dark screen.

NOTES.md has the rules, and the questions that the brief left open.

## Starting it

    ADMIN_EMAIL=you@example.com ADMIN_PASSWORD=a-long-password stet run --watch

Open http://127.0.0.1:8081, sign in, and press "Try a sample show" under Backstage. Give out roles under People. An admin can also do both staff jobs, and can demote or disable another admin. Families join by themselves with a mailed code, which `stet run` prints. It needs Node 22.15 or later.

`stet prove` checks the proofs and `stet test` runs the tests. Run `stet accept` after changing a saved type.

## What's proved
For any cue sheet and any limits, in the guide that the server sends a family:
- Every effect above the child's limits gets a warning or is announced before the show, and no other effect of the show does.
- Each warning gives the child's full notice, even if its moment comes at its latest and the effect at its earliest. An effect is only announced if no moment would do.
- No such effect can happen in a calm stretch, or within the child's notice of its end. No whole minute that's clear of them is left out.
- It's marked as out of date if the cue sheet has an effect that it lacks, or one that's stronger than it says. It isn't marked if the two match.
- If it isn't marked, it still tells of each such effect in the cue sheet as that now stands, with full notice, and its calm stretches are still calm.

For every change that the server can make:
- Only a stage manager or an admin changes a show, and only a coordinator or an admin publishes or withdraws a guide.
- A guide is published as an exact copy of the cue sheet, and its show can't be deleted from under it.
- Every cue starts within its show's running time.
- Only a child's own family changes their record. One function can look inside such a record, and it only does so for that family.

## What's only tested
- Finding the right child's limits for a guide, choosing the closest moment, and the order of the warnings.
- That the limits and the unpublished words of cues don't leak through any other reply, and that families can't go backstage.
- That an old screen can't publish cues that weren't read, or undo someone else's edit.
- The list of what has changed, the count of changed effects above a child's limits, and saving a timed run.
- Everything on the page, including the timeline. The tests compare it with answers that were worked out by hand.

Nothing can check that the cue sheet is true to the performance. A printout, or a phone with no signal, won't learn that a guide has gone out of date.

## Reading the code
Start with share/show.stet for the data, share/plan.stet for the warnings and share/staleness.stet for when a guide is out of date. In src/, state.stet has what's saved and its rules, access.stet says who may do what, and the other files export what the screens in site/src/ call.

The page uses Stet's look, data table, dialogs, menus, toasts, tooltips and icons. It leaves out these parts:
- widgets/tabs, since each child's guide and each backstage screen has its own address, so those are links.
- extra/diff_view, which compares text, where a coordinator needs to know whether a rating or a time got riskier.
- extra/data_table for the accounts and the stopwatch's cues, which are plain lists with one button to a row.

## Putting it online
Stet's pages are experimental. Whoever can read the server's data folder or its backups can read children's names and limits, so guard those.

For a hosting service, run `stet release --verify --target x86_64-linux-gnu` and then `stet deploy docker`, which adds a Dockerfile and out/backup. Ship everything in out/, and give it these settings. `stet doc DEPLOY BACKUPS` has the rest.
- HOST=0.0.0.0 serves other machines, and PORT is 8080 by default. HOSTS lists the names that people call it by, separated by commas, such as notes.example.com or a router's nas.lan or nas.fritz.box. The server refuses any other, apart from an address or a local name such as localhost.
- STET_BEHIND_PROXY=https says that a proxy in front of it handles TLS. With no proxy, as on a local network, set it to `none`. Passwords and cookies then travel unencrypted.
- DATA is the folder that it saves in, which has to be on a disk that lasts. After the first start, set DATA_THERE=1, so that it won't start empty if that disk is missing. Back it up with `out/backup --from FOLDER --to NEW_FOLDER`, and never with cp.
- ADMIN_EMAIL and ADMIN_PASSWORD add an admin. Use an address that's yours, since its mail can reset the password. If no admin can sign in, a new address adds another.
- SMTP is the mail relay's HOST:PORT, and SMTP_LOGIN is user:password@HOST if it needs a login. MAIL_FROM is the sender's address, and SITE_URL is where a mail's links lead.
