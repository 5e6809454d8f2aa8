# Reviews

## 2027-01-09, at 9fb3a9c

I read the server, the shared rules and the page, and drove the built program in Chromium, with some scenes for a bad signal. I tried the seat on a phone, a printout from a dark screen, 40 children with mixed notice and odd names, 2,000 cues, look-alike descriptions, the stopwatch in two tabs and across a reload, editing a cue that someone else moves or removes, 20 edits of one cue at once, a stranger's calls, a sign-out, and killing the server under an open seat. I saw no wrong warning, name, count or calm stretch, no lost data and no leak.

### Bugs
Both are in the seat, on a phone of 390 by 664, for one child who is warned of everything with 30 seconds' notice. Every effect is a strong bang of 2 seconds, in a published show of one 30-minute act. Its moments are Lamp at 2:00 and Cat at 10:00.

**1. A family that has scrolled down a step doesn't see that their guide has gone out of date.**
- Input: there are bangs at 3:00, 4:00, 5:00 and 6:00, and at 10:30, 12:00, 13:00 and 14:00. Follow the guide to warning 1. "Also keep an eye out for Cat" is under the buttons, so scroll down to read it. The stage manager then adds an intense bang at 8:00.
- Right answer: "This guide is out of date" comes into view. SPEC.md and rule 6 say that families see the mark, and README.md says that it's at each step in the seat.
- What it did: the screen looked just as before, with the four old bangs and no mark. The mark was 31 to 146 pixels above the top of the screen. It was still wholly out of view after "Next warning", so the family gets no sign of the new bang unless they happen to scroll up.
- The same happens with the ticket's own show: in "All together", scroll down the interval's step to see "Cat", and add a bang to Act 2.
- "Your warnings have changed" can be missed in the same way. At the scrolled warning 1, add bangs at 0:30, 0:40 and 0:50, and publish. The seat went back to the start with that notice above the screen, though NOTES.md has it say so.

**2. "Next warning" can open a warning partway down, with its moment and its first effect out of view.**
- Input: there are seven bangs a minute apart from 3:00, and seven from 10:30. At warning 1, scroll down to the end, and press "Next warning".
- Right answer: warning 2 is shown from its top, with "When you see Cat" and the bang that comes 30 seconds later. That's the one that the child has least time to get ready for.
- What it did: it stayed 332 pixels down. "Warning 2 of 2", "Cat" and that bang were all above the screen, and the first bang that was named was the one that comes 1 min 30 sec later. With bug 1's shorter show, the warning is in view, but "Maya's guide" isn't, though NOTES.md says that every step says whose guide it is.

### For the owner to decide
I saw each of these. All but the first are gaps that README.md or NOTES.md names or follow from its rules, and those marked "settled" are there by your decision.
- **Two children can have the same name.** Rename Theo to Maya, and "All together" says "Blackout, For Maya", though one Maya is fine with it. Nothing in the guide tells the two apart. That's likely on a class trip, and it undoes rule 11. Should a second child of one name be refused, or marked?
- **A warning can rest on a moment that's always in the dark.** With total blackouts of 60 seconds at 5:00 and at 6:00, and Cat at 5:55–6:05, a bang at 7:30 is warned of on Cat, which nobody can see. Lamp at 1:00 would have done. The preview only says "May be hidden", and the family is told nothing. Should blackouts that meet count as one, and should a family be told when a moment may be hidden?
- **An effect that outlasts the interval is called calm (settled).** Ten minutes of intense fog at 39:00 in a 40-minute act, with a 1-minute interval, gives "30 min of the 30 min in Act 2 is calm". The preview doesn't point it out.
- **A shortened act can put an effect in the interval unannounced (settled).** Cut an act from 40 minutes to 30, with a 2-minute effect at 29:00. The guide isn't marked, and doesn't say "May go on into the interval". Once it's published again it does, but nobody is told of an update.
- **"Updated since you read it" goes if the theater changes its mind.** A family reads a guide with a bang at 3:00. It's published with the bang at 9:00, and they see that, but don't press "I've read it". It's published with 3:00 again, and the notice goes. If they printed it meanwhile, as the notice advises, their printout is wrong and nothing says so.
- **A first opening can be lost.** If the page can't report it and the tab is closed, the family isn't told of the next edition.
- **With no signal, the seat doesn't learn of a new effect,** and only says that it couldn't be brought up to date. A reload then loses the guide (settled).

A family can also work out an unpublished effect's kind and intensity by changing their limits, as README.md says, which seems harmless. And a name of 40 wide letters with no space makes the list of shows and the guide's page wider than a phone.

## 2027-01-09, a second review, at fc5c87f

No code has changed since the review above, so its two bugs stand. I looked where it didn't, with the built program in Chromium:
- Forms that are left half done, by a reload, a link or Back, and oddly typed times and lengths.
- Moving between screens with no signal, the seat's frames while it reloads, and odd addresses.
- Joining, invitations, a demotion under an open cue sheet, two admins demoting each other at once, and (in a scene) a sign-in that runs out.
- The cue sheet's filters as an act goes, the stopwatch on a phone, a printout of seven pages, and right-to-left names.
- 25 random shows for 2 to 4 children, stepped through in the seat. Every name, moment and line of help agreed with a separate model of the rules.

### Bugs
**1. A half-done change to a child's limits comes back with only its first choice, and nothing says so.**
- Input: the ticket's show is published, and Maya is saved with "Never warn" for every kind. On her guide, press "Change limits". Choose "Always warn" for Sudden bang, and then for Darkness. Press "Shows" and the browser's Back, or else reload, as a phone may after a call. Then press Save.
- Right answer: both choices come back, or the parent is told that they haven't. A form that has kept one choice looks as if it has kept them all, and what's saved decides every warning.
- What it did: Sudden bang came back as "Always warn", but Darkness was at "Never warn" again, with no notice. Save stored that. Maya's guide then had no warning of the 90-second total blackout, and said "40 min of the 40 min in Act 1 is calm". With no Back or reload, the same presses save both.
- With three kinds changed, the last two were lost. With one, it came back. "Add a child" loses choices after a reload too, and also empties the name and the help. It quotes those two in a notice, which says nothing of the limits.

**2. The seat's whole screen flashes white when it's reloaded.**
- Input: on a phone of 390 by 664 that's set to a light look, follow the ticket's show in "All together" to warning 1, and reload with a signal.
- Right answer: it stays dark. NOTES.md says that the seat's screen is always dark, and the seat is meant to outlast a reload. This is in a dark theater, beside a child who may have to be warned of flashes.
- What it did: it went from black to a blank, nearly white screen, and back, on each of nine reloads. With the scripts cached, that lasted up to about a tenth of a second. With an empty cache and a weak signal (400 ms, 50 KB a second), it lasted over 2 seconds.

### For the owner to decide
- **With no signal, one press of "Close" loses the guide, with no reload.** The seat gives way to a white screen that says "The server can't be reached", and Back gives the same words until there's a signal. Likewise, a family that opened the guide in the foyer can't start "Follow in your seat" with no signal, or switch to another child. NOTES.md and the seat's advice only name a reload. Should a guide that the tab already has stay usable?
- **A sign-in can run out in the middle of a show.** It lasts 30 days, however recently it was used. A family that signed in 29 days and 23 hours before they sat down had their warning replaced by a password form an hour later. Should the seat keep its guide, or ask for a sign-in beforehand?

Two small things lose no warning. On a wide timeline, a warning's number covers the one before it if their moments are 20 seconds apart in a 60-minute act. And in the list of shows, a Hebrew or Arabic name swaps places with its count, so the line reads as "18 :NAME effects to be ready for".
