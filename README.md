# Resting the Campsites

A park's closure calendar. District rangers plan when to rest their own backcountry camps, and see date by date where their separate closures together leave a long trail with a gap that's more than a day's walk. The app names the closures responsible, and offers the nearest dates that keep every trail usable. A ranger can also plan a whole season at once, and get dates for up to eight camps that fit together. The permit officer enters the trails and publishes closures, one at a time or many at once, and is warned before either makes a trail unusable. A camp that's reopened early keeps the nights that it has already rested. Visitors need no account, and see only what's published.

## Starting it
    ADMIN_EMAIL=you@example.com ADMIN_PASSWORD=a-long-password stet run --watch

Open http://127.0.0.1:8081 and sign in as that permit officer. With no settings it starts too, but nobody can sign in.

1. Under **Park**, enter the districts, the camps and the time zone, or load the sample park.
2. Under **Trails**, enter each trail's camps and distances.
3. Under **People**, invite the rangers. `stet run` prints their mail. To try planning yourself, post yourself to a district.

**Plan a season** is beside **Plan a closure**, for anyone who is posted to a district. It lists their camps, longest without rest first. They enter the season, tick the camps, give each its nights and drag them into order. **Find dates** saves nothing, and one button then saves all the rests as ordinary plans, or none of them.

**To publish** has a card for each plan, change and cancellation that's waiting. The officer can press a card's own button, or tick any number and publish them all with one press. If the ticked closures would leave a gap between them, the officer is shown it and asked first. If one of them has changed, gone or ended meanwhile, none is published. A change that's left waiting until its nights have passed can't be published, unless it only cuts the closure short.

Two officers' changes to a trail's camps or distances are never combined. The second to save is stopped, and told that someone else has changed the route. They're shown both routes, and can keep their own whole route or take the saved one. Nobody replaces another officer's new name or limit without being told of it.

A camp that isn't listed can be added from its row in the trail editor, with **New camp**. The editor asks before it's left with unsaved entries. At a reload or a closed tab the question is the browser's own, which some phones don't show.

`stet test` runs the tests, and `stet prove` the proofs. The tests and `--watch` need Node 22.15 or later.

## What's proved, and what's only tested
NOTES.md has the rules. The staff's calendar counts every plan and every published closure, and the visitors' counts just what's published.

**Proved, about the trails** (rules 1, 2 and 7)
- Each gap that's found is real on every one of its days, and names all the closures on the camps inside it and no others. No gap that closures leave is missed.
- So on a day with no gap, a walker always has an open camp or an end within a day's walk. This relies on rule 11, which is checked on every change.
- A gap's length is the sum of its distances, and its camps are just those between its ends.
- The nearest dates are as long as those that were wanted, lie between today and five years on, avoid the camp's other plans, and keep every trail usable on each night.
- They're the nearest before and the nearest after the wanted dates. The nearer comes first, and a tie goes to the later.
- The search for dates on which just this camp is inside no gap is proved in the same way.
- When the planner says that a trail can't do without a camp, no dates would keep that trail usable.

**Proved, about every change that the server saves** (rules 3, 5, 6, 9, 10, 12, 15 and 21). These also cover code that's added later, and are checked again as each change is saved.
- Only someone who is posted to a camp's district changes its plans, and a closure stays with its camp.
- Only an officer changes the park, its trails, the postings, someone else's name or what's published. What's published is exactly what the district planned.
- A camp never has two plans for one night. A plan has a night that has passed only if that closure already had it.
- A closure that's over isn't changed, canceled, published or taken down.
- Dates whose last night has passed are published only if they lie within the dates that were published for that closure.
- A published night that has passed stays closed for visitors. Only such nights are kept when a closure is changed or ended, at the same camp and with the reason that was published.
- No district or camp is removed while it's in use.

**Proved, about warnings** (rules 8 and 14). They cover the nights from today on.
- A plan is saved only with a warning of every gap that its camp would be inside on its nights, on the staff's calendar. The same goes for publishing one closure, on the visitors' calendar.
- Several closures are published together only with a warning of every gap that visitors then face, if one of those closures is responsible for it. So a trail that visitors could walk on a day with no warning can still be walked.
- The page's warnings have all of those gaps and no others. If nothing has changed since, the server accepts them.
- A trail is saved only with a warning of every date on which it would be unusable and isn't now, on each of the two calendars. A date on which it's already unusable gets no warning, even of a new gap.
- The trail's warning has every gap on those dates and no others, with the closures responsible.
- No screen tells the server that someone was warned unless they've answered yes to a question.
- Only src/saving.stet, which makes these checks, can write plans, published closures and trails. Code that writes them anywhere else doesn't compile.
- These are only tested: what each question says, the buttons of the one that lists gaps, which closures are named in the warning for a single closure, and that the server checks the warning that it was sent.

**Proved, about seasons** (rules 16, 17 and 18)
- Dates are proposed if the camps are the ranger's own and the season and nights are within the limits, and never otherwise.
- Each proposed rest has the length asked for, lies inside the season, shares no night with its camp's plans, and is never inside a gap, counting the other rests and the staff's calendar.
- A camp is left out only if no dates would fit it together with the included camps above it. No dates would start an included camp sooner without moving one above it.
- The rests leave every trail with just the gaps that it had, on every day.
- A district's rests are saved if they still fit, and are for one to eight camps within a season that could be planned that day. Otherwise nothing changes.
- Each saved rest becomes a new plan with exactly its dates and the reason, and no other plan changes.
- A camp's last rested night is the last before today that its published closures close.
- It's only tested that the rests which are saved are those that were shown, and that each gets a history.

**Proved, about publishing the ticked closures** (rule 19)
- A press succeeds only if none of the closures that it sends has changed, is over, or is a change that rule 21 stops. Each is then published as it was planned, or has its cancellation published. Its published nights that have passed stay closed.
- No other closure is published or changed for visitors, and no plan changes.
- That a refused press saves nothing rests on the store, which undoes a change that fails. That's tested, with crashes too.
- It's only tested that the page sends just the ticked cards, that a changed card loses its tick, that a press is accepted when it should be, that each closure gets one history entry, and what the messages say.

**Proved, about who sees what** (rule 4). An outsider is a visitor, or an account that has no district and isn't an officer's.
- An outsider's calendar is sent every published closure, with its published dates and reason and its kept nights, and no other closure. The staff's is sent every closure, as planned and as published, with its kept nights.
- Either may leave out a closure that ended both before today and before the year that's asked for. Both are sent every trail as it's saved.
- Plans, comments, histories and other people's names and postings make no difference to what an outsider gets from the calendar, the park or their own account, or to how they're refused on closures and seasons. That covers just the calls that src/privacy.stet lists.
- The server opens a plan or a comment only for an officer, or for someone who has a district.

**Where the proofs stop**
- They take Stet's word for the store, for who is signed in and for how a page runs. They say nothing of a call that panics, or of how long one takes.
- The gaps, dates and warnings on the page are proved right for the closures that they're worked out from. That each screen picks the right closures, such as those that visitors would see, and what it then draws, are only tested.
- They take each trail's distances and day's limit as they're saved. That the editor keeps the distances right when a camp is added or taken out is only tested. So is how it merges two officers' edits (rules 13 and 20), which is tried with drawn changes to the route, name, limit and unit.
- They take each account's role as it's saved. That only an officer can invite people, give a role or disable an account is only tested.
- The rules are proved of each change, and not of rows that an earlier release saved. A new release tests those only for rules 11 and 12.
- Rule 12 finds what's in use by the tables' indexes. That each row is given the right keys is only tested.
- Which date is today, in the park's time zone, is only tested. A change of zone can make last night tonight again, and each change goes by the park's date when it's made.

**Checked on every change,** but not proved
- A closure's history isn't rewritten, or added to in someone else's name.
- Every trail can be walked with all its camps open (rule 11).

**Only tested**
- That each gap is listed once, in as few runs of days as can be, with its closures in the trail's order. That's compared with a walker who is simulated day by day.
- That each call on a closure is accepted when it should be, and saves what was asked for. That's compared with a plain list, and tried with two calls at once in several hundred orders.
- What's said of a camp that's left out of a season, which is compared with trying every date. The order of the camps, their planned nights, and that a proposal goes when its entries change, are tested by example.
- That a change which can no longer be published leaves "To publish", and what its screen and a refusal say.
- That the trail editor asks before it's left, or keeps its entries (rule 22). That's tried with a link, Back, a reload, a sign-out and a session that ends.
- That no screen shows an error of its own when a camp is removed while it's offline.
- That no night of a closure is listed twice for visitors.
- That no other reply tells an outsider of a plan, a comment, an unpublished change or cancellation, or a closure that was taken down. An id does show when its row was made, so a visitor could tell when a published closure was first planned.
- Lost replies and restarts.
- A park with 200 camps and 1,000 closures, on the server and in the code that works out warnings. A year's season for eight camps takes under a second there, and so does publishing 600 closures with one press. No test draws the page at that size, though "To publish" is tested with 200 cards.
- That a proposal opens clear of a phone's bars, at three sizes in Chromium.

## The code
- share/ has the reckoning that the page and the server both use. Start with gaps.stet, and then conflicts.stet, nearest.stet, trail_warning.stet, season.stet and batch.stet. rule_book.stet has the terms that their claims use.
- src/ is the server. state.stet has the data and lists its rules, saving.stet writes the closures and trails, and access.stet says who may see and do what. A season's dates come from proposal.stet, which hands the search to timetable.stet.
- site/ is the page, which starts in site/src/app.stet.
- The .tests files are the tests, and src/fixtures.tests draws the park that they share.

The page uses Stet's look, data_table, sortable, dialog, toasts, menus, tooltips, combobox and icons. It leaves out these:
- dialog's ready-made question, for a trail's warning, the ticked closures' warning and the choice of two routes. It only shows plain text, so those use its AlertDialog. So does the question before leaving the trail editor, which is open for as long as the router holds a move.
- sortable, for a trail's camps. A distance belongs to a pair of neighbors, so dragging a camp would silently make three of them wrong.
- data_table, for the month and for a season's proposal. Those are timelines whose bars span columns, with nothing to sort.
- data_table's ticked rows, for "To publish". Each card has its versions and its gaps, which don't fit a row, and a tick has to go when its closure changes.
- tabs, for the months. They move one calendar's date, as the date field does, and have no panels of their own.
- combobox, for choosing a camp. A district has few, and the browser's select groups them by district. A season's camps are ticked in the table that shows when each last rested.

## Putting it online
Stet's pages are experimental, and `stet doc KNOWN.pages` lists their known bugs.

For a hosting service, run `stet release --verify --target x86_64-linux-gnu` and then `stet deploy docker`, which adds a Dockerfile and out/backup. Ship everything in out/, and give it these settings. `stet doc DEPLOY BACKUPS` has the rest.
- HOST=0.0.0.0 serves other machines, and PORT is 8080 by default. HOSTS lists the names that people call it by, separated by commas, such as notes.example.com or a router's nas.lan or nas.fritz.box. The server refuses any other, apart from an address or a local name such as localhost.
- STET_BEHIND_PROXY=https says that a proxy in front of it handles TLS. With no proxy, as on a local network, set it to `none`. Passwords and cookies then travel unencrypted.
- DATA is the folder that it saves in, which has to be on a disk that lasts. After the first start, set DATA_THERE=1, so that it won't start empty if that disk is missing. Back it up with `out/backup --from FOLDER --to NEW_FOLDER`, and never with cp. Do that before each upgrade, since an earlier release may refuse what a later one has saved.
- ADMIN_EMAIL and ADMIN_PASSWORD add a permit officer. Use an address that's yours, since its mail can reset the password. If no officer can sign in, a new address adds another. Any officer can demote or disable the others.
- SMTP is the mail relay's HOST:PORT, and SMTP_LOGIN is user:password@HOST if it needs a login. MAIL_FROM is the sender's address, and SITE_URL is where a mail's links lead.
