# Notes

## Open questions about the spec
None.

## Rules that must always hold
Who may do what:
- A **family** reads published guides, and saves its own children's limits. Anyone can join as one.
- A **stage manager** adds shows and keeps their cue sheets, but can't publish.
- An **access coordinator** reads cue sheets, and publishes or withdraws guides, but can't change a cue.
- An **admin** can do both of those jobs, and is the only one who sees accounts and gives out roles.
- Someone who isn't signed in sees no show and no child.

What a family can rely on:
1. Every effect above my child's limits, in any act, gets a warning or is announced before the show. We aren't warned of effects that my child is fine with.
2. A warning gives my child all the notice that I asked for, even if its visible moment comes at its latest and the effect at its earliest, and however long an interval runs.
3. No warning rests on a hidden moment. An effect is only left to be announced if no other moment in its act comes early enough.
4. Nothing above my child's limits can happen during a calm stretch, at any recorded timing, and however long an interval runs.
5. When an effect is added or strengthened, I see the guide marked as out of date, until it's published again. If it isn't marked, the rules above hold for the show as it's now recorded.
6. Each child's own guide goes by their limits alone. In "All together" the rules above hold for each child, and an effect has the name of every child whose limits it's above, and of no other.
7. I'm told of a changed edition until I say that I've read it.
8. Only I can see or change my children's names and limits, and what I've read. Not even an admin can.
9. A child's form never comes back with only part of what I entered.
10. In the seat, I see each step from its top, and the mark whenever my phone knows of it.
11. Even with no signal, my phone shows no guide after I've signed out, or once it has heard that the guide is withdrawn.

What the theater can rely on:

12. Families never read a cue's words before a coordinator has published them.
13. A guide is the cue sheet that its coordinator saw. If the sheet changed meanwhile, nothing is published.
14. Nobody's edit silently undoes someone else's.
15. A cue belongs to one of its show's acts. Its earliest time is never after its latest, and both are within that act.
16. A show can't be deleted while its guide is published.

## Other rules that a user would notice

### Shows and cues
- A show has 1 to 5 acts of 1 to 360 minutes, with intervals that usually last 1 to 60. Each act's clock starts at its curtain-up, so nothing before the show or in an interval can be listed.
- Acts are added, timed and removed under "Edit details". Only the last can be removed, and only if it has no cues and isn't the only one.
- In a show of several acts, a cue's act is chosen when it's added and can be changed, and every time says which act it's in. A show of one act never says "Act 1".
- A moment's description is refused if it differs from another's, in any act, only by capitals, spaces or punctuation. Accents, digits and symbols count as differences. Such a pair that's already saved can still be retimed.
- The cue sheet's Edit and Remove buttons stay in view, and a row that's too wide scrolls under them.

### The stopwatch
- A run times one act. It only widens the times of that act's cues, and lengthens the act if a cue came after its end. A mark is skipped if its cue is in another act by the time it's saved, and a notice names that cue until it's dismissed.
- A device holds one unsaved run of each show. It stays through a sign-out, and only the account that timed it is shown it.
- A stopwatch stops after six hours, and its Now buttons go off. Its marks can still be saved or discarded.
- A cue that's marked while a run is being saved is saved with it. Until that save ends, the run can't be discarded, and a mark that has been sent can't be undone.

### Children
- An account can save up to 40 children, each with a notice of 10 seconds to 5 minutes. A new child starts out being warned of everything.
- A limit is the strongest level that a child is fine with, so an effect at exactly that level gets no warning.
- A half-done "Add a child" or "Change limits" comes back whole and says that it isn't saved, or else comes back as it began and says that it wasn't kept.

### Warnings and calm stretches
- A show opens on the first child's guide. With no child saved, it opens on "The full guide", which warns of everything with 30 seconds' notice.
- A warning uses the moment that makes the longest possible wait shortest, of those in its effect's act that aren't hidden and come early enough. Effects that share a moment share a warning. Warnings are numbered through the whole show, and an announced effect is listed under its act.
- A total blackout is darkness that's rated intense. A moment is **hidden**, whatever a child's limits, if one total blackout in its act covers it at every recorded timing: the blackout's latest start is at or before the moment's earliest, and the moment's latest is before the blackout's earliest start plus its length.
- The preview lists each moment that's in a total blackout once, as "Hidden by" or "May be hidden by" the first such blackout.
- A calm stretch starts once an effect must be over, ends when the notice for the next one begins, and lasts at least a minute. An interval is never called calm, and is left out of the calm total and the running time.
- An effect "may go on into the interval" if its latest start plus its length is after its act's end. That's never said in the last act.

### All together
- It's offered on the guide's page and in the list of shows when two or more children are saved. With fewer, its address gives the guide that the show opens on.
- Wherever it lists an effect, it names the children in the order that they were saved. Counts take each effect once, and the rest are "within everyone's limits". "To get ready" gives each child's help with their name.
- An effect has at most one warning, which gives the longest notice that any child named on it needs. If a moment comes early enough for one child but none does for another, it's warned of for the first and announced for the second.
- Its calm stretches are those that are calm for every child, each with their own notice.

### What marks a guide as out of date
- The cue sheet is compared with the published guide, so a change that's undone leaves no mark. These mark it:
  - an effect that's new, stronger, longer or of another kind;
  - a published cue that's reworded, in another act or outside its published times;
  - a published moment that's removed, or that has become hidden, even if only by narrowing times;
  - a different number of acts.
- Nothing else does, such as a new title or synopsis, or a new length for an act or an interval.
- A marked guide can still be read. It says what sorts of change were made, and how many of the changed effects are above the child's limits. Only the staff see the old and new values.
- What a phone hears of a guide, in any tab or in the list of shows, holds for every copy that it still has. So with no signal, a copy is marked, without the reasons, if the phone has heard of a mark or a later publication.

### Editions
- An edition is a guide's cues, with their acts, its number of acts and its note, and not its title, synopsis or lengths. A cue that was removed and entered again is a different cue.
- An account has read the edition that it first opened, on the guide's page or in the seat, and later the one that was on the screen when it last pressed "I've read it". That record outlasts a withdrawal, a restart and the show itself.
- While another edition is published, the list of shows and the guide's page say "Updated since you read it" on every device, beside any mark. The page has the button and advises printing again, and a printout leaves all that out. No mail is sent.

### The seat
- It follows the guide that its page was opened on, so from the show's own link it's for whichever child is first. The top of each step says whose guide it is.
- Its steps are the start, each warning and each interval. The start advises keeping the page open or bringing a printout.
- A warning's step names its act, says if it's that act's last, and lists nothing from another. It keeps each earlier effect that may not be over when its moment is seen.
- An interval's step comes after "Next: the interval". It has the child's effects that may go on into it, and the next act's announced effects and first moments to watch for.
- In "All together", a step gives the help of only the children that it names, including under "Stay ready for".
- If the warnings, the number of acts or, in "All together", whom an effect is for changes, the seat goes back to the start and says so at the top. New lengths, names or help leave it at its step. A new tab always begins at the start.
- Withdrawing a guide takes it off every phone at once, and deletes its note. The seat then says "This guide isn't available just now. Please ask a member of staff.", and comes back by itself when it's published, at the same step unless the warnings have changed.
- The seat is dark from its first frame, even for an error or a sign-in, and no other screen flashes dark. "This guide is out of date" stays at the top of the screen while what has changed scrolls with the step. A notice, such as that there's no signal, goes above the buttons.
