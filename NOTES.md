# Notes

## Open questions about the spec
None.

## Rules that must always hold
Who may do what:
- A **family** reads published guides, and saves its own children's limits. Anyone can join as one.
- A **stage manager** adds shows and keeps their cue sheets, but can't publish.
- An **access coordinator** reads cue sheets, and publishes or withdraws guides, but can't change a cue.
- An **admin** can do both of those jobs, and is the only one who sees accounts and gives out roles.
- Someone who isn't signed in sees no show and no child.

What a family can rely on:
1. Every effect above my child's limits, in any act, gets a warning or is announced before the show.
2. A warning gives my child all the notice that I asked for, even if its visible moment comes at its latest and the effect at its earliest.
3. No warning rests on a hidden moment. An effect is only left to be announced before the show if no other moment in its act comes early enough.
4. We aren't warned of effects that my child is fine with.
5. Nothing above my child's limits can happen during a calm stretch, at any recorded timing.
6. When an effect is added or strengthened, I see the guide marked as out of date, until it's published again.
7. If a guide isn't marked, its warnings and calm stretches hold for the show as it's now recorded, and no warning rests on a moment that's hidden there.
8. Only I can see or change my children's names and limits. Not even an admin can.
9. I'm told of a changed edition until I say that I've read it. Nobody else can learn or change what I've read.
10. However long an interval runs, every warning gives full notice and every calm stretch is calm, since each depends only on its own act.
11. Every effect above one of my children's limits is in our guide, with that child's name, and never with the name of a child who is fine with it. The rules above hold there for each child.
12. Each child's own guide goes by their own limits alone.
13. A child's form never comes back with only part of what I entered.
14. In the seat, I see each step from its top, and the mark whenever my phone knows of it.
15. Even with no signal, my phone shows no guide after I've signed out, or once it has heard that the guide is withdrawn.

What the theater can rely on:

16. Families never read a cue's words before a coordinator has published them.
17. A guide is the cue sheet that its coordinator saw. If the sheet changed meanwhile, nothing is published.
18. Nobody's edit silently undoes someone else's.
19. A cue belongs to one of its show's acts. Its earliest time is never after its latest, and both are within that act.
20. A show can't be deleted while its guide is published.

## Other rules that a user would notice
- Each family chooses the notice for each child, from 10 seconds to 5 minutes (settled).
- A show has 1 to 5 acts of 1 to 360 minutes, and between each two an interval that usually lasts 1 to 60. Each act has its own clock, which starts at its curtain-up, so nothing before the show or in an interval can be listed.
- Acts are added, timed and removed under "Edit details". Only the last can be removed, and only if it has no cues and isn't the only one. An act can't be cut short of its cues.
- In a show of several acts, a new cue's act has to be chosen, and editing a cue can move it to another. Every time says which act it's in. A show of one act never says "Act 1".
- A warning uses only a moment in its effect's act, and warnings are numbered through the whole show. An effect that's announced is listed under its act.
- Each act has its own calm stretches. An interval is never called calm, and is left out of the total and of the running time.
- An effect "may go on into the interval" if its latest start plus its length is after its act's end. That's never said in the last act. It goes by the act's published length, so shortening an act doesn't mark the guide, and publishing it again isn't an update (settled).
- An effect is taken to be over by the next act, even if it could outlast the interval, and nothing refuses one that could (settled).
- A limit is the strongest level that a child is fine with, so an effect at exactly that level gets no warning.
- A total blackout is darkness that's rated intense. A moment is **hidden** if one total blackout in its own act covers it at every recorded timing: the blackout's latest start is at or before the moment's earliest, and the moment's latest is before the blackout's earliest start plus its length. That doesn't depend on a child's limits, and it applies to guides that are already published.
- The preview lists each moment that's in a total blackout once, as "Hidden by" or "May be hidden by" the first such blackout. One that's only covered by two blackouts between them counts as "May be hidden".
- Of the moments that aren't hidden and come early enough, a warning uses the one that makes the longest possible wait shortest.
- An effect's times say when it starts, and it also has a length. A calm stretch starts only once the effect must be over, and ends when the child's notice for the next one begins.
- A show opens on the first child's guide. With two or more children saved, "All together" is offered too, on the guide's page and in the list of shows. With fewer, its address gives the guide that the show opens on.
- "All together" names the children that an effect is for wherever it lists it, in the order that they were saved. The list of shows and the out-of-date notice count each effect once, and the rest are "within everyone's limits".
- There, an effect has at most one warning, which gives the longest notice that any child named on it needs. A child who is fine with the effect makes no difference to it. Effects that share a moment share a warning.
- If a moment comes early enough for one child, but none does for another, the effect is warned of for the first and announced for the second (settled).
- Its calm stretches are those that are calm for every child, each with their own notice.
- Its "To get ready" gives each child's help with their name. In the seat, a step gives it only for the children named on that step, including under "Stay ready for".
- In the seat, every step opens at its top, which says whose guide it is: a child's, "All together" or "The full guide".
- In the seat, "This guide is out of date" stays at the top of the screen, however far a step is scrolled. What has changed scrolls with the step.
- In the seat, an effect from an earlier step of the same act stays on the screen if it may not be over when this step's moment is seen. A warning's step names its act, says if it's that act's last, and lists nothing from another.
- In the seat, every interval is a step, so the button before it says "Next: the interval". It shows the child's effects that may go on into it, repeats the next act's announced effects, and lists that act's first moments to watch for.
- If a child's warnings or the number of acts change while a tab is following them, it goes back to the start, and says so at the top. In "All together", so does a change in whom an effect is for. New lengths, names or help leave it at its step. A new tab always begins at the start.
- Withdrawing a guide takes it off every phone at once, and deletes its note, as its dialog says. The seat then says "This guide isn't available just now. Please ask a member of staff.", and comes back by itself when it's published: at the same step, or from the start if the warnings have changed.
- With no signal, an open guide can be followed in the seat, closed and followed again, and it catches up by itself when the signal returns. A reload then loses it (settled). So the seat's first step advises keeping the page open or bringing a printout.
- What a phone hears of a guide, in any tab or in the list of shows, holds for every copy that it still has. So with no signal, a copy is marked, without the reasons, if the phone has heard of a mark or a later publication.
- The seat follows the guide that its page was opened on. So if that was the show's own link, it's for whichever child is first.
- The seat's screen is always dark, from its first frame, and even for an error or a sign-in. No other screen flashes dark. A notice, such as that there's no signal, goes above its buttons.
- A gap of under a minute isn't called a calm stretch.
- An account can save up to 40 children. A new child starts out being warned of everything.
- A half-done "Add a child" or "Change limits" comes back whole, and says that it isn't saved, until Save, Cancel or a sign-out. If the device is too full to keep all of it, the form says so, and after a reload it has none of it and says that.
- A family with no child saved gets a guide that warns of everything, with 30 seconds' notice.
- Changes are measured against the published guide (settled). An effect that's softened and then put back, or added and then removed, leaves the guide true, so it isn't marked.
- Any other change that could make a warning wrong marks the guide too (settled): an effect that's longer, of another kind, reworded or outside its published times, and a visible moment that's removed, reworded or outside its published times.
- So does moving a published cue to another act, even with the same times, and so does a different number of acts. A new title or synopsis, or a new length for an act or an interval, doesn't (settled).
- An edit that hides a published moment marks it too, even if it only narrows times, and the coordinator's list says so. A moment that was already hidden when it was published may stay hidden.
- A guide that's out of date can still be read. It says what sorts of change were made, and how many of the changed effects are above the child's limits. Only the staff see each change's old and new values.
- An account has read the edition that it first opened, on the guide's page or in the seat, and later the one on whose page it last pressed "I've read it". A press counts for the edition on its screen, even if another has been published or the guide withdrawn meanwhile.
- A family that read a guide before editions were recorded isn't told of earlier changes, and their next opening counts as their first (settled).
- An edition is a guide's cues, with their acts, its number of acts and its note. A new title, synopsis or length isn't a new one (settled).
- While the published edition differs from the one last read, the list of shows and the guide's page say "Updated since you read it", beside any out-of-date mark. That holds on any device, and across a withdrawal or a restart. No mail is sent. The page has the button and advises printing again, and a printout leaves all that out.
- A cue that was removed and entered again counts as a different cue, and so makes a new edition.
- What an account has read is kept even after its show is deleted, since nobody else may change it.
- The cue sheet's Edit and Remove buttons stay in view. If a row is too wide for the screen, the rest of it scrolls under them.
- A run times one chosen act. It only widens the times of that act's cues, and lengthens that act if a cue came after its end. To narrow a cue's times, edit it.
- A mark is skipped if its cue is in another act when the run is saved, and a notice that stays until it's dismissed names that cue.
- A device holds one run of each show, so one act's is saved or discarded before the next is timed.
- A stopwatch stops after six hours, and its Now buttons go off. Its marks can still be saved or discarded.
- A run that isn't saved stays on its device, through a sign-out, and only the account that timed it is shown it.
- A cue that's marked while a run is being saved is saved with it. Until that save ends, the run can't be discarded, and a mark that has been sent can't be undone.
- A moment's description is refused if it differs from another's, in any act, only by capitals, spaces or punctuation. Accents, digits and symbols count as differences. A pair that's already saved still opens, and its times can be edited.
