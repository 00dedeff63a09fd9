# Reviews

## January 9, 2027, at 630d689
The inputs use the park in src/fixtures.tests, with distances in miles:

    Crest, 12 a day:  West -5- Aspen -6- Birch -5- Cedar -6- Dune -5- East
    River, 10 a day:  Bridge -4- Cedar -5- Elm -6- Falls

### Bugs
Both were seen in Chromium, against the built server.

**1. "Take the saved route" can silently undo another officer's new limit and name.** Visitors are then told that a trail is usable when it isn't.
- Input: Birch is published for Jul 1–10, and two officers open Crest's editor.
  1. The first changes only Aspen–Birch, to 7.5, presses Save, and is shown the warning of a gap.
  2. While that's open, the second renames the trail Divide, sets its limit to 10 and its last distance to 5.5, and saves anyway.
  3. The first presses "Save anyway", and is told that someone else has changed the route. They press "Take the saved route", and then Save.
- Right answer: Divide, at 10 a day, and unusable on Jul 1–10, since Aspen to Cedar is 11. The first officer never touched the name or the limit, and NOTES.md says that two officers' changes to those are merged.
- What it did: the form held Divide and 10 until "Take the saved route", and then went back to Crest and 12 with no notice. Save stored those without asking, and visitors saw "Crest: Usable" on Jul 5.
- It needs no warning. A limit that's saved while "Someone else has changed this route" is open is undone in the same way.

**2. A limit that was entered in miles can be saved as kilometers.** This is minor, since the field is marked first.
- Input: two officers open Crest's editor. The first chooses kilometers and changes West–Aspen to 8, but leaves the limit. The second changes only the limit, to 14 miles, and saves. The first presses Save twice.
- Right answer: the first officer's route keeps its own limit, 12. NOTES.md says that "a limit stays with its route if the two routes are in different units".
- What it did: the first press marked the limit "This changed while you were editing", with no word of the units. The second saved 14 km a day, which neither officer entered.

### For the owner to decide
NOTES.md allows each of these.
- **Should a trail's editor warn of a second gap on a date that already has one?** Aspen, Birch and Dune are published for Jul 1–10, so Crest has a gap from West to Cedar. Changing its last distance to 7 opens another, from Cedar to East, and asks nothing. North then cancels Birch to mend the trail, and the card says "Publishing this leaves no gap." Crest stays unusable, by a gap that nobody was warned of.
- **Should a plan that's published late count as rest?** Elm was planned for Mar 2–20, and published on Mar 11. Visitors had seen it as open until then, but "Plan a season" says that it last rested on Mar 10, so it loses its place in the list.
- **Should a new park have to choose its time zone?** Until it does, it's in UTC. At 7 pm on Jan 8 in Denver, a plan for that night is refused as past. A closure that's taken down then leaves that night closed for good.

### Small things
- "Nothing was published. Aspen's closure has gone." stays up after the remaining card is published by its own button, beside "Visitors are up to date."
- At 390 by 700, a refusal of "Find dates", as for 40 nights in a season of 31, opens with its second line behind the bottom bar.
- Dune is published for Mar 1–3, and its move to July isn't published. Canceling it on Mar 11 says that the permit office will publish the cancellation. No card appears, and it says "Cancellation not published" for good.

### What else was tried, and was right
- **The page's proved rules,** in 14 random parks with loops, distances of 0 and gaps of exactly the limit. Both calendars, the nearest dates and the question before publishing a random choice of cards all matched a separate day-by-day model.
- **Ticks:** a changed reason, Back, a reload, and a press made offline while a ticked plan was canceled.
- **Callers:** a visitor, a ranger and an account with no district publishing, and a ranger forging a closure's camp. Twelve presses at once, a repeat after the server was killed, and two officers demoting each other at once.
- **Odd input:** markup and 200 letters in a reason, names that differ in case or spacing, the largest integers as dates, bad time zones, years 0 and 9999, and a browser in another language or zone.
- **Midnight,** with a visitor's calendar and an officer's closure left open.
- **Size:** with 200 camps, 20 trails and 1,000 closures, the calendar, the closures, the planner, "To publish" and the longest trail's editor each took about 2 s or less. One press published 1,000 cards in under 1 s. The server's 2 MB limit on a request wasn't reached.

## January 9, 2027, at 15b58a9
This looked where the review above didn't, and uses the same park. The code hasn't changed since, so that review's findings are still open.

### Bugs
Both are minor, and were seen in Chromium against the built server. Neither changes what's saved or what visitors see.

**1. An officer who follows the trail editor's advice loses the route that they've entered.**
- Input: under "Add a trail", enter Ridge, starting at Gate, with Aspen at 2, Elm at 3 and Dune at 4. The next camp isn't in the list, and the form says "New camps are added under Park." Press Park, add the camp, and go Back.
- Right answer: the route is still there, or the officer was asked before leaving. The form sent them away, it can't be saved half done, and a trail can have 200 camps.
- What it did: it asked nothing, and came back with no name and no camps. A notice said "You had typed: “Ridge | Gate | 2 | 3 | 4”", which leaves out the camps. A reload does the same.
- Taking Birch out of Crest, and then going to Park and Back, puts Birch back with no notice at all.

**2. A closure's screen can panic when it comes back online, if the closure and its camp have gone.**
- Input: North's ranger, on a connection with 200 ms of delay, opens Aspen's closure and then Closures. A new camp, Fir, is added and planned for Jul 1–2. They open that plan, and go offline. It's canceled, an officer removes Fir, and the connection returns.
- Right answer: just "That closure has been canceled."
- What it did: in 8 of 12 tries, it threw "there's no such camp" and showed "Something went wrong." beside the right message. It depends on timing, and was much rarer when Fir's was the first closure that they'd opened.

### For the owner to decide
NOTES.md allows each of these.
- **Should "Tick all" publish a closure that an officer has taken down?** Birch is published for Jul 1–20, and taken down. Its card then looks just like a new plan's, and the next "Tick all" and press put it back. Aspen, published for Mar 1–20 and taken down on Mar 5, came back whole on Mar 11, so visitors now see Mar 5–10 as closed, though it was open to them.
- **Should a change be publishable once all of its nights have passed?** Dune is published for Jul 1–10, and moved to Mar 2–5. On Mar 11 its card still says "Publishing this leaves no gap." Publishing it reopens July and records four nights that Dune never rested. The closure is then over, so nobody can undo that. A new plan for the same nights can't be published.

### Small things
- Aspen is published for Jul 1–10 and Birch for Jul 5–15, and Birch's move to Aug 5–15 is waiting. The staff's Closures table says that Birch, Aug 5–15, leaves a gap in Crest. The gap is in July, and the table doesn't show Birch's July dates.
- In "What visitors see", pressing a closure's bar switches the calendar back to "All plans".
- Aspen is published for Mar 1–3, and its move to September is waiting. On Mar 11 "Go back to what's published" is still offered, and is refused because the first night has passed.
- Leaving "Plan a season" and going Back empties it. The same goes for a closure's dates and reason, after "Use these dates". A notice quotes what was typed, but not the season's camps.

### What else was tried, and was right
- **Against a separate model,** in 12 random parks with loops and unpublished changes: 36 trail warnings as the page drew them, and 144 seasons compared with trying every date.
- **Two people on one closure:** two rangers changing its dates, and a change while "Save anyway", "Cancel it" or "Take it down" was being asked.
- **Accounts:** invitations that were repeated, withdrawn, disabled or for a taken address. An officer demoted with screens open, Back after signing out, another person signing in over an ended session, and restarts with another ADMIN_EMAIL.
- **The page:** a double click and a second Enter on a card's button, eight tabs at once, lost replies to a trail's Save, and a visitor's cut connection. Also dates typed key by key, distances such as 6.04 and 6,5, bad addresses, the tables' search, sorting and pages, and a width of 320.
- **An upgrade** from the release before 63d2dd9 kept the closures, and an open page caught up.
- **The slowest searches:** with 200 camps and about 1,000 closures, finding that no dates fit in five years took under 0.5 s, and so did a year's season for eight camps.

Backups weren't tried, since `stet deploy docker` needs a tool that wasn't installed.

## Fixed since
The four bugs above have been fixed, and a change whose nights have all passed can no longer be published (rules 21 to 23 in NOTES.md). The other questions for the owner, and the small things, are still open.
