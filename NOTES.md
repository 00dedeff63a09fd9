# Notes

## Open questions about the spec
None.

## Rules that must always hold
The code and README.md refer to these by number.

1. A trail is usable on a date only if no gap between its open camps or ends is longer than its day's limit. A gap of exactly the limit is fine.
2. Each gap is shown with the closures responsible, which are all those on the camps inside it, and no others.
3. Only someone who is posted to a camp's district can plan, change or cancel its closures.
4. Visitors see only what a permit officer has published. No plan, unpublished change, comment or ranger's name reaches them. An account with no district sees what a visitor sees, unless it's an officer's.
5. Only a permit officer changes what visitors see, and what they publish is exactly what the district planned.
6. Only a permit officer changes the park, its districts, camps and trails, or who is posted where.
7. The nearest dates are as long as those that were asked for, keep every trail usable, and haven't passed. No nearer dates would do.
8. Nobody saves or publishes a closure that leaves a gap without having been warned of that gap.
9. A camp never has two plans for the same night.
10. Nobody plans a closure for a night that has passed.
11. Every trail can be walked when all of its camps are open.
12. Nothing is removed while something else depends on it: a district with camps or people, or a camp that's on a trail or has closures.
13. A trail's saved route, which is its ends, camps, distances and unit, is always one that a single officer entered.
14. Nobody makes a trail unusable, from today on, without having been warned.
15. A night that has passed, and that visitors have been shown as closed, never shows as open again.
16. Saving a season never makes or widens a gap in any trail.
17. A season's rests are saved all together, exactly as shown, or not at all.
18. A camp is left out of a season only if no dates would fit it together with the included camps above it.
19. The ticked closures, and no others, are published all together, exactly as their cards showed them, or not at all.
20. Nobody undoes another officer's change to a trail's name or limit without being told.
21. A change whose nights have all passed is never published, unless it lies within the published dates.
22. Leaving the trail editor never loses entries without the officer's say-so.

## Other rules that a user would notice

### The park
- Rangers and officers see every district's plans, and can comment on any.
- Districts, camps and trails each need a name that no other of their kind has.
- When a camp moves to another district, its closures become that district's.
- "Today" is the date in the park's time zone. The park's date at the time of each change decides what has passed, and tonight hasn't. So if a change of zone makes last night tonight again, that night can be reopened, unless it has already been kept.

### Closures
- A closure covers its first and its last night, ends within five years of today, and stays with its camp.
- One that has begun can keep its first night, as it was planned or as it's published, if those dates have run ever since. It's over once neither its planned nor its published dates have a night to come, and then can't be changed, published or taken down.
- Its warning is about the nights from today on, and the gaps that its own camp is inside.
- Of two sets of nearest dates that are equally near, the later is offered first. Nearer dates on which the closure plays no part in any gap, though others leave one, are offered too and labeled as such.
- Its reason is published with it, and its id may show when it was first planned. Its comments and history stay as long as any of it does, even if that's only its kept nights.
- When a published closure is changed or canceled, visitors go on seeing it as it was until the officer publishes that. Meanwhile the staff's calendar counts both the old dates and the new.
- A ranger can drop a change or a cancellation that hasn't been published, after a warning if the published dates leave a gap. An officer can take a closure down, which leaves its plan.
- A change that rule 21 stops leaves "To publish", and its screen says why and has no Publish. A press that still carries it publishes nothing, and names the camp.
- When a change or a cancellation is published, or a closure is taken down, the published nights that have passed and that no new dates cover are *kept* (rule 15). Both calendars list them as "Over", with the reason that was published, and nobody can change them. If the closure is published for those nights again, they're listed once, with its new dates and reason.
- The question before canceling or taking down says which nights will be kept. A canceled closure that has none goes entirely.

### Publishing several closures
- Each card's tick box is clear at first and after a reload. "Tick all" ticks the cards that are listed then, and none that arrives later.
- A card loses its tick when its closure changes or it leaves the list, and doesn't get it back if that's undone. A comment, or a camp's new name, isn't a change.
- A press needs at least one tick. Each closure ends up as its own button would have left it, with its own entry in its history.
- The officer is asked first about each gap, from today on, that a ticked closure would be responsible for once all the ticked ones, and no others, are published. So a gap that one card would leave, and another mends, asks nothing. Going back keeps the ticks.
- Nothing is published if, when the press arrives, there's a gap that the officer wasn't warned of, or a ticked closure has changed, gone or ended. The officer is told the camp of each such closure, and the other cards keep their ticks.
- One message counts the new closures, changes and cancellations, and leaves out a kind that has none. A plan that was taken down counts as new.

### Trails
- Each trail has its own day's limit, and its distances are in tenths of a mile or of a kilometer. A new trail starts with the limit of the one before. Changing a form's unit converts no number.
- A trail has up to 200 camps. A camp may be on several trails, or on one trail twice, as on a loop.
- Past gaps are worked out from each trail as it's saved now.
- When a camp is taken out of a trail, the distances on its two sides are added up. When one is added, the officer enters both.
- A row that has no camp yet offers "New camp". That adds one to the park at once, whether or not the trail is saved, and chooses it for the row.
- A trail's warning has each date from today on when it would be unusable and isn't now, on the staff's calendar or on the visitors'. It shows each gap and the closures responsible, and says which dates visitors will see. If either calendar has a new such date by the time the officer accepts, nothing is saved until they've been warned afresh.
- An officer who saves after a colleague has changed the route is shown both routes, and keeps their own or takes the saved one.
- Whichever route they choose, the name and the limit are merged, as they're saved by then. If both officers have changed the same one, the next Save asks which to keep.
- A limit is never merged into another unit. It stays with its own route, and the officer is told what the saved limit now is before they can replace it, by Save or by the choice of routes.
- If the editor has unsaved entries, a link, Back, a reload or a sign-out asks first, and the officer can stay. Nothing is asked after a save, on Cancel, or when someone else removes the trail.

### Planning a season
- Anyone who is posted to a district can plan a season for its camps, and nobody else can.
- The camps are listed longest without rest first, by the last night before today that visitors see as closed, however long ago. Those that have never rested lead, and ties go by name.
- A camp's planned nights in a season are those of its plans. Published dates that are no longer planned don't count.
- A season starts today or later, has up to 366 nights, and ends within five years. It has one reason, and one to eight camps, each of which needs from one night to the whole season.
- The chosen camps' order is their priority. It follows the list, whichever was chosen first, until the ranger changes it.
- Each included camp gets one unbroken rest of the length asked for, wholly inside the season. The first starts as early as it can while the rest still fit, then the second, and so on.
- A rest shares no night with another plan for its camp. Its camp is never inside a gap, counting the other rests and every closure on the staff's calendar. A gap elsewhere doesn't matter, and existing closures never move.
- For a camp that's left out, the ranger is told of a trail that can't be walked without it. If there's none, they're told the longest rest that it could have beside the proposed dates, the earliest if there are several, or that no night is free.
- The rests are drawn beside the closures on the trails of all the chosen camps, whether or not those were included. The nearest camps come first.
- A proposal's heading and its Save button are brought into view when it opens, clear of the bars on a phone. Once the ranger changes any entry, the proposal is gone, even if they change it back.
- Each saved rest is an ordinary unpublished plan, with its own history.
- Nothing is saved if any rest would by now be inside a gap, overlap another plan for its camp, start before today or lie outside the ranger's district. There's no "Save anyway". Nothing else stops the save, even the passing of the season's first night, though new dates then need a later one.
