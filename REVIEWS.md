# Reviews

## 2027-01-09, at 9fb3a9c

I read the server, the shared rules and the page, and drove the built program in Chromium, with some scenes for a bad signal. I tried the seat on a phone, a printout from a dark screen, 40 children with mixed notice and odd names, 2,000 cues, look-alike descriptions, the stopwatch in two tabs and across a reload, editing a cue that someone else moves or removes, 20 edits of one cue at once, a stranger's calls, a sign-out, and killing the server under an open seat. I saw no wrong warning, name, count or calm stretch, no lost data and no leak.

### Bugs
Both are in the seat, on a phone of 390 by 664, for one child who is warned of everything with 30 seconds' notice. Every effect is a strong bang of 2 seconds, in a published show of one 30-minute act. Its moments are Lamp at 2:00 and Cat at 10:00.

**1. A family that has scrolled down a step doesn't see that their guide has gone out of date.**
- Input: there are bangs at 3:00, 4:00, 5:00 and 6:00, and at 10:30, 12:00, 13:00 and 14:00. Follow the guide to warning 1. "Also keep an eye out for Cat" is under the buttons, so scroll down to read it. The stage manager then adds an intense bang at 8:00.
- Right answer: "This guide is out of date" comes into view. SPEC.md and rule 6 say that families see the mark, and README.md says that it's at each step in the seat.
- What it did: the screen looked just as before, with the four old bangs and no mark. The mark was 31 to 146 pixels above the top of the screen. It was still wholly out of view after "Next warning", so the family gets no sign of the new bang unless they happen to scroll up.
- The same happens with the ticket's own show: in "All together", scroll down the interval's step to see "Cat", and add a bang to Act 2.
- "Your warnings have changed" can be missed in the same way. At the scrolled warning 1, add bangs at 0:30, 0:40 and 0:50, and publish. The seat went back to the start with that notice above the screen, though NOTES.md has it say so.

**2. "Next warning" can open a warning partway down, with its moment and its first effect out of view.**
- Input: there are seven bangs a minute apart from 3:00, and seven from 10:30. At warning 1, scroll down to the end, and press "Next warning".
- Right answer: warning 2 is shown from its top, with "When you see Cat" and the bang that comes 30 seconds later. That's the one that the child has least time to get ready for.
- What it did: it stayed 332 pixels down. "Warning 2 of 2", "Cat" and that bang were all above the screen, and the first bang that was named was the one that comes 1 min 30 sec later. With bug 1's shorter show, the warning is in view, but "Maya's guide" isn't, though NOTES.md says that every step says whose guide it is.

### For the owner to decide
I saw each of these. All but the first are gaps that README.md or NOTES.md names or follow from its rules, and those marked "settled" are there by your decision.
- **Two children can have the same name.** Rename Theo to Maya, and "All together" says "Blackout, For Maya", though one Maya is fine with it. Nothing in the guide tells the two apart. That's likely on a class trip, and it undoes rule 11. Should a second child of one name be refused, or marked?
- **A warning can rest on a moment that's always in the dark.** With total blackouts of 60 seconds at 5:00 and at 6:00, and Cat at 5:55–6:05, a bang at 7:30 is warned of on Cat, which nobody can see. Lamp at 1:00 would have done. The preview only says "May be hidden", and the family is told nothing. Should blackouts that meet count as one, and should a family be told when a moment may be hidden?
- **An effect that outlasts the interval is called calm (settled).** Ten minutes of intense fog at 39:00 in a 40-minute act, with a 1-minute interval, gives "30 min of the 30 min in Act 2 is calm". The preview doesn't point it out.
- **A shortened act can put an effect in the interval unannounced (settled).** Cut an act from 40 minutes to 30, with a 2-minute effect at 29:00. The guide isn't marked, and doesn't say "May go on into the interval". Once it's published again it does, but nobody is told of an update.
- **"Updated since you read it" goes if the theater changes its mind.** A family reads a guide with a bang at 3:00. It's published with the bang at 9:00, and they see that, but don't press "I've read it". It's published with 3:00 again, and the notice goes. If they printed it meanwhile, as the notice advises, their printout is wrong and nothing says so.
- **A first opening can be lost.** If the page can't report it and the tab is closed, the family isn't told of the next edition.
- **With no signal, the seat doesn't learn of a new effect,** and only says that it couldn't be brought up to date. A reload then loses the guide (settled).

A family can also work out an unpublished effect's kind and intensity by changing their limits, as README.md says, which seems harmless. And a name of 40 wide letters with no space makes the list of shows and the guide's page wider than a phone.
