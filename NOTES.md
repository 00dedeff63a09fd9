# Notes

## Open questions about the spec
None.

## Rules that must always hold

### Who may see and do what
- **A visitor** needs no account. They see the trails, the camps, the published closures, and the gaps that those leave. They can change nothing.
- **A ranger** is posted to one district. They see every district's plans, and can comment on any. An account with no district sees what a visitor sees.
- **A permit officer** sees every plan, and can comment on any. They enter the districts, camps and trails, publish closures, invite people and post them to districts. They edit closures only where they're posted, and can post themselves.

### The rules
1. A trail is usable on a date only if no gap between its open camps or ends is longer than its day's limit. A gap of exactly the limit is fine.
2. Each gap is shown with the closures responsible, which are all those on the camps inside it, and no others.
3. Only someone who is posted to a camp's district can plan, change or cancel its closures.
4. Visitors see only what a permit officer has published. No plan, unpublished change, comment or ranger's name reaches them.
5. Only a permit officer changes what visitors see, and what they publish is exactly what the district planned.
6. Only a permit officer changes the park, its districts, camps and trails, or who is posted where.
7. The nearest dates are as long as those that were asked for, keep every trail usable, and haven't passed. No nearer dates would do.
8. Nobody saves or publishes a closure that leaves a gap without having been warned of that gap.
9. A camp never has two plans for the same night.
10. Nobody plans a closure for a night that has passed.
11. Every trail can be walked when all of its camps are open.
12. Nothing is removed while something else depends on it: a district with camps or people, or a camp that's on a trail or has closures.
13. A trail's saved camps and distances are always a route that one officer entered.
14. Nobody makes a trail unusable, from today on, without having been warned.
15. A night that has passed, and that visitors have been shown as closed, never shows as open again.
16. Saving a season never makes or widens a gap in any trail.
17. A season's rests are saved all together, exactly as shown, or not at all.
18. A camp is left out of a season only if no dates would fit it together with the included camps above it.
19. The ticked closures are published all together, exactly as their cards showed them, or not at all.
20. A closure that wasn't ticked isn't published.
21. Nobody undoes another officer's change to a trail's name or limit without being told.
22. A change whose nights have all passed is never published, unless it lies within the published dates.
23. Leaving the trail editor never loses entries without the officer's say-so.

## Other rules that a user would notice
- Each trail has its own day's limit. A new trail starts with the limit of the one before.
- A closure that makes a trail unusable can be saved and published, after a warning.
- A closure covers its first and its last night, and ends within five years of today.
- "Today" is the date in the park's time zone, which is UTC until the officer sets it. The park's date at the time of each change decides what has passed. So if a change of zone makes last night tonight again, that night can be reopened, unless it has already been kept.
- When a published closure is changed or canceled, visitors go on seeing it as it was until the officer publishes that. Meanwhile the staff's calendar counts both the old dates and the new.
- A closure that has begun can keep its first night, as it was planned or as it's published, if those dates have run ever since. One that's over can't be changed, published or taken down.
- A ranger can drop a change or a cancellation that hasn't been published, after a warning if the published dates leave a gap. An officer can take a closure down, which leaves its plan.
- When the officer publishes a cancellation or a change, or takes a closure down, its published nights before today stay closed on both calendars. Tonight hasn't passed.
- Those that the new published dates don't cover are kept as a closure that's over, with the reason that was published. Nobody can change them, and they aren't waiting to be published. If the closure is later published for those nights again, they're listed once, with its new dates and reason.
- The question before canceling or taking down says which nights will stay. A closure that has never had a published night pass goes entirely when it's canceled.
- Past gaps are worked out from each trail as it's saved now.
- A plan that's published late is published whole, with any nights that have passed.
- A change that rule 22 stops leaves "To publish", and its screen says why and has no Publish. A press that still carries it publishes nothing, and names the camp. Until the closure is over, the ranger can change it, cancel it or go back to what's published, and the officer can take it down.
- A closure's warning is about the nights from today on, and the gaps that its own camp is inside.
- A trail's warning has each date from today on when it would be unusable and isn't now, on the staff's calendar or on the visitors'. It shows each gap and the closures responsible, and says which dates visitors will see. A change that adds no such date asks nothing, even if it widens a gap.
- If there's a new such date by the time the officer accepts, or visitors would now see one that they wouldn't have, nothing is saved until the officer has been warned afresh.
- The nearest dates are ones on which every trail in the park is usable. Nearer dates on which this closure plays no part in any gap are offered too, and are labeled as such.
- Of two sets of dates that are equally near, the later is offered first.
- A closure stays with its camp. To close another camp, plan another closure.
- When a camp moves to another district, its closures become that district's.
- A closure's reason is published with it. Its comments and history are for staff, and stay as long as any of it does, even if that's only its kept nights.
- A published closure's id may show when it was first planned.
- A camp may be on several trails, or on one trail twice, as on a loop. A trail has up to 200 camps.
- When a camp is taken out of a trail, the distances on its two sides are added up. When one is added, the officer enters both.
- A row of the trail editor that has no camp yet offers "New camp". That adds one to the park at once, whether or not the trail is saved, and chooses it for the row.
- If the trail editor has unsaved entries, a link, Back, a reload or a sign-out asks first, and the officer can stay. Nothing is asked if they've changed nothing, after a save, or on Cancel. If someone else removes the trail, its editor closes unasked.
- A route is a trail's ends, camps, distances and unit. Two officers' changes to its name or limit are still merged, but a limit stays with its route if the two routes are in different units.
- A limit that someone else saves comes into an open form only while that's in the same unit. Otherwise the officer is told what it now is before they can replace it, by Save or by the choice of routes. Changing a form's unit converts no number.
- Taking the saved route takes its name and limit too, as they're saved by then, but for one that the officer has typed. If both have changed the same one, the next Save asks which to keep.
- Distances are in tenths of a mile or of a kilometer, as each trail says.
- Districts, camps and trails each need a name that no other of their kind has.
- Nobody joins by themselves. A permit officer invites them.

### Planning a season
- Anyone who is posted to a district can plan a season for its camps, and nobody else can.
- The camps are listed longest without rest first. Those that have never rested lead, and ties go by name.
- A camp's last rested night is the last before today that visitors see as closed, with kept nights, however long ago.
- A season starts today or later, has up to 366 nights, and ends within five years. It has one reason, and one to eight camps, each of which needs from one night to the whole season.
- A camp's planned nights in a season are those of its plans. Published dates that are no longer planned don't count.
- The chosen camps' order is their priority. It follows the list, whichever was chosen first, until the ranger changes it.
- Asking for dates saves nothing. Each included camp gets one unbroken rest of the length asked for, wholly inside the season.
- A rest shares no night with another plan for its camp. Its camp is never inside a gap, counting the other rests and every closure on the staff's calendar. A gap elsewhere doesn't matter, and existing closures never move.
- Going down the order, a camp is included if it and the included camps above it can all fit, on any dates. The first included camp starts as early as it can while the rest still fit, then the second, and so on.
- For a camp that's left out, the ranger is told of a trail that can't be walked without it. If there's none, they're told the longest rest that it could have beside the proposed dates, the earliest if there are several, or that no night is free.
- The rests are drawn beside the closures on the trails of all the chosen camps, whether or not those were included. The nearest camps come first.
- Each saved rest is an ordinary unpublished plan, with its own history.
- Nothing is saved if any rest would by now be inside a gap, overlap another plan for its camp, start before today or lie outside the ranger's district. There's no "Save anyway". Other changes don't stop the save, and nor does the passing of the season's first night, though new dates then need a later one.
- A proposal's heading and its Save button are brought into view when it opens, clear of the bars on a phone.
- Once the ranger changes any entry, the proposal is gone, even if they change it back.

### Publishing several closures
- Each card under "To publish" has a tick box, which is clear at first and after a reload. "Tick all" ticks the cards that are listed then, and none that arrives later.
- A card loses its tick when its closure changes or it leaves the list, and doesn't get it back if that's undone. A comment, or a camp's new name, isn't a change.
- One press publishes any number of ticked plans, changes and cancellations, from any district, and needs at least one. Each ends up as its own button would have left it, with its own entry in its history.
- The officer is asked first if visitors would then face a gap, from today on, that a ticked closure is responsible for. The question shows each such gap with its closures. Going back keeps the ticks.
- Those gaps are worked out with all the ticked closures published, and none of the others that are waiting. So a gap that one ticked card would leave, and another mends, asks nothing.
- Nothing is published if a ticked closure has changed, gone or ended by the time the press arrives. The officer is told the camp of each such closure, and the other cards keep their ticks. Nor is anything published if there's by then a gap that the officer wasn't warned of.
- One message counts the new closures, changes and cancellations, and leaves out a kind that has none. A plan that was taken down counts as new.
