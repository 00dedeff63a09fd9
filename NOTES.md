# Notes

## Open questions about the spec
Each has been decided for now, as it says.

- **Is the day's limit one for the park, or one for each trail?** One for each trail, since a steep trail has a shorter day. A new trail starts with the limit of the one before.
- **May a closure that makes a trail unusable be saved and published?** Yes, after a warning, since a bear or a fire can't wait for better dates.
- **What does "keep every trail usable" mean when other closures already break some trail?** The nearest dates are ones on which every trail in the park is usable. If there are nearer dates on which this closure plays no part in any gap, those are offered too, and are labeled as such.
- **May the permit officer edit closures?** Only those of a district that they're posted to, like any ranger. An officer can post themselves.
- **Should the calendar keep the nights that a closure has already run?** Only once it's over. A camp can't be reopened tonight without canceling or moving its closure, and then the nights that it was closed show as open. A cancellation also takes its history. Likewise a plan that's published late shows visitors nights that have passed as closed. The alternative is to end such a closure last night, and keep it.
- **Should an officer be warned when a change to a trail makes published closures leave a gap?** No. A new trail, a shorter day or a camp that's taken out is saved at once, and the calendar shows the gap. The alternative is to ask first, as publishing does.
- **May a visitor know when a published closure was first planned?** Yes. The page doesn't show it, but it can be read from the closure's id. The alternative is a random id.

## Rules that must always hold

### Who may see and do what
- **A visitor** needs no account. They see the trails, the camps, the published closures, and the gaps that those leave. They can change nothing.
- **A ranger** is posted to one district. They see every district's plans, and can comment on any. An account with no district sees what a visitor sees.
- **A permit officer** sees every plan, and can comment on any. They enter the districts, camps and trails, publish closures, invite people and post them to districts.

### The rules
1. A trail is usable on a date only if no gap between its open camps or ends is longer than its day's limit. A gap of exactly the limit is fine.
2. Each gap is shown with the closures responsible, which are all those on the camps inside it, and no others.
3. Only someone who is posted to a camp's district can plan, change or cancel its closures.
4. Visitors see only what a permit officer has published. No plan, unpublished change, comment or ranger's name reaches them.
5. Only a permit officer changes what visitors see, and what they publish is exactly what the district planned.
6. Only a permit officer changes the park, its districts, camps and trails, or who is posted where.
7. The nearest dates are as long as those that were asked for, keep every trail usable, and haven't passed. No nearer dates would do.
8. Nobody saves or publishes a closure that leaves a gap without having been warned of that gap.
9. A camp never has two plans for the same night.
10. Nobody plans a closure for a night that has passed.
11. Every trail can be walked when all of its camps are open.
12. Nothing is removed while something else depends on it: a district with camps or people, or a camp that's on a trail or has closures.

## Other rules that a user would notice
- A closure covers its first and its last night, and ends within five years of today.
- "Today" is the date in the park's time zone, which is UTC until the officer sets it.
- When a published closure is changed or canceled, visitors go on seeing it as it was until the officer publishes that. Meanwhile the staff's calendar counts both the old dates and the new.
- A closure that has begun can keep its first night, as it was planned or as it's published, if those dates have run ever since. One that's over can't be changed, published or taken down.
- A ranger can drop a change or a cancellation that hasn't been published, after a warning if the published dates leave a gap. An officer can take a closure down, which leaves its plan.
- A warning is about the nights from today on, and the gaps that the closure's own camp is inside.
- Of two sets of dates that are equally near, the later is offered first.
- A closure stays with its camp. To close another camp, plan another closure.
- When a camp moves to another district, its closures become that district's.
- A closure's reason is published with it. Its comments and history are for staff, and go when it does.
- A camp may be on several trails, or on one trail twice, as on a loop. A trail has up to 200 camps.
- When a camp is taken out of a trail, the distances on its two sides are added up. When one is added, the officer enters both.
- Distances are in tenths of a mile or of a kilometer, as each trail says.
- Districts, camps and trails each need a name that no other of their kind has.
- Nobody joins by themselves. A permit officer invites them.
