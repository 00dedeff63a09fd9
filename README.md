# Resting the Campsites

This is a park's closure calendar. District rangers close their own backcountry camps for a while, so that the ground can recover. Two closures that are harmless apart can together leave a *gap* in a long trail, which is a stretch with no open camp that's more than a day's walk. The app shows those gaps date by date, names the closures responsible, and offers the nearest dates that keep every trail usable.

- **A ranger** is posted to one district, and plans its closures. **Plan a season** finds dates for up to eight camps that fit together, and saves nothing until the ranger accepts them.
- **A permit officer** enters the districts, camps and trails, and publishes plans, changes and cancellations, one at a time or any number at once. They also invite everyone else, since nobody joins by themselves. An officer plans closures only where they're posted, and can post themselves.
- **A visitor** needs no account, and can change nothing. They see the trails, the published closures and the gaps that those leave.

A closure or a trail that leaves a gap can still be saved and published, after a warning. NOTES.md has the rules in full.

## Try it
Start the app in a fresh checkout. It needs Node 22.15 or later, and keeps what you enter in the folder data/.

    ADMIN_EMAIL=you@example.com ADMIN_PASSWORD=a-long-password stet run --watch

You'll play the officer and two districts' rangers. **All the dates below are next year's.**

1. Open http://127.0.0.1:8081, press **Staff sign-in**, and enter that address and password.
2. Under **Park**, press **Load a sample park**.
3. Under **People**, open the menu at the end of your row, and choose **Post to Cascade**.
4. Under **Calendar**, press **Plan a closure**. Choose Hidden Tarn, from July 1 to July 10, and give a reason. The page says "Every trail stays usable on these dates." Press **Save plan**.
5. Post yourself to High Divide in the same way, and plan Ptarmigan Pass from July 8 to July 20. The page says "These dates would make Skyline Traverse unusable." Press **Save plan**, and then **Save anyway**.
6. The closure's screen shows that the trail is unusable on Jul 8–10. It names both closures, and says "Marmot Basin to Larch Lake is 17.6 mi with no open camp. A day's walk is 14.0 mi."
7. Press **Find the nearest dates that keep every trail usable**. You're offered Jul 11–23, which is 3 days later, and Jun 18–30, which is 20 days earlier. Press **Use these dates** beside the first, and then **Save plan**.
8. To be a visitor, open http://127.0.0.1:8081/closures in a private window. It says "No camp is due to be closed.", since nothing has been published.
9. Back in your own window, go to **To publish**. Press **Tick all**, and then **Publish 2 ticked**.
10. The visitor now sees Hidden Tarn closed on Jul 1–10, and Ptarmigan Pass on Jul 11–23. If they press Hidden Tarn, the calendar opens on July 1, with that camp closed and all three trails usable.

For a real park, enter the time zone, the districts and the camps under **Park**, and then the trails under **Trails**. Invite the rangers under **People**. `stet run` prints their mail instead of sending it.

## What could mislead a park
- **The park is in UTC until its time zone is set.** So in Denver, on an evening when it's already tomorrow in UTC, tonight counts as having passed.
- **A plan that's published late counts as rest.** It's published whole, so its nights that have passed show as closed and rested, though visitors were told that the camp was open.
- **Tick all puts back a closure that was taken down.** Its plan is still waiting, and its card looks like a new plan's.
- **Editing a trail gives no warning of a second gap on a date that already has one,** or of a wider one. The trail may then stay unusable after the first gap is mended.

## What's proved, and what's only tested
`stet prove` runs the proofs, and `stet test` runs the tests. The numbers are those of the rules in NOTES.md.

**These are proved.**
- The calendar's reckoning finds every gap that closures leave. Each is real, and names just the closures responsible (1 and 2).
- The nearest dates keep every trail usable, and no nearer ones in the next five years would (7).
- Only a district's own people change its plans. Only an officer changes the park or what's published, which is exactly what was planned (3, 5 and 6).
- A camp never has two plans for a night, nobody adds a night that has passed to a plan, and nothing that's in use is removed. A published night that has passed stays closed, and dates that have passed are published only within those that already were (9, 10, 12, 15 and 21).
- Saving or publishing a closure takes a warning of each gap that its camp would be inside, from today on. Saving a trail takes one of each date that it would make unusable. The page says that someone was warned only after they've said yes to a question (8 and 14).
- A season's rests make no gap, and are saved all together or not at all. A camp is left out only if it can't fit with the included camps above it (16 to 18).
- A press that succeeds publishes each closure that it sent, unchanged, and no other (19).
- A visitor's calendar is sent the published closures for its dates, and nothing that's unpublished. Plans and comments make no difference to what a visitor gets from the calls that src/privacy.stet lists (4).

**The proofs stop here.**
- They trust Stet's store, which undoes a refused change, and its sign-in and pages. They say nothing of speed, or of a call that panics.
- They cover each change, and not rows that an earlier release saved.
- They take the distances, the roles and today's date as given. Entering distances, giving roles, the time zone and the indexes that find what's in use are only tested.
- They don't reach the screen. Which closures a screen works from, what it draws and says, and that it sends just the rests or the ticks that it showed are only tested.

Two rules are checked on every change, but not proved. Every trail can be walked with all its camps open (11), and nobody rewrites a closure's history.

**The rest is only tested.** That includes the trail editor (13, 20 and 22), which closures are named in a single closure's warning, that the warning which the server checks is the one that it was sent, what's said of a camp that's left out of a season, that each gap and each night is listed once, and that no other reply gives a plan away. That a call on a closure is accepted when it should be, and saves what was asked, is compared with a plain model. The tests also try calls at the same time, lost replies, restarts, and a server with 200 camps and 1,000 closures. None draws the page with that many closures.

The trail editor asks before it's left with unsaved entries. At a reload or a closed tab that's the browser's own question, which some phones don't show.

## The code
- share/ has the reckoning, as plain functions that the page and the server can both use. Start with gaps.stet and closure.stet, and then read conflicts.stet, nearest.stet, trail_warning.stet, season.stet and batch.stet. rule_book.stet has the terms that their claims use.
- src/ is the server. state.stet has the data and lists its rules, saving.stet writes the closures and trails, and access.stet says who may see and do what. A season's dates come from proposal.stet, which hands the search to timetable.stet.
- site/ is the page, which starts in site/src/app.stet. What several screens share is in layout.stet and the files whose names end in `_views`, `_fields` or `_question`.
- The .tests files are the tests, and each is named after the module, the screen or the rule that it tries. The page's are in src/, since they run it against the server. src/fixtures.tests has the park and the helpers that they share, and src/example.tests follows the steps above.

The page uses Stet's look, data_table, sortable, dialog, toasts, menus, tooltips, combobox and icons. It leaves out these:
- dialog's ready-made question, for a trail's warning, the ticked closures' warning and the choice of two routes. It only shows plain text, so those use its AlertDialog. So does the question before leaving the trail editor, which is open for as long as the router holds a move.
- sortable, for a trail's camps. A distance belongs to a pair of neighbors, so dragging a camp would silently make three of them wrong.
- data_table, for the month and for a season's proposal. Those are timelines whose bars span columns, with nothing to sort.
- data_table's ticked rows, for "To publish". Each card has its versions and its gaps, which don't fit a row, and a tick has to go when its closure changes.
- tabs, for the months. They move one calendar's date, as the date field does, and have no panels of their own.
- combobox, for choosing a camp. A district has few, and the browser's select groups them by district. A season's camps are ticked in the table that shows when each last rested.

## Putting it online
Stet's pages are experimental, and `stet doc KNOWN.pages` lists their known bugs.

For a hosting service, run `stet release --verify --target x86_64-linux-gnu` and then `stet deploy docker`, which adds a Dockerfile and out/backup. Ship everything in out/, and give it these settings. `stet doc DEPLOY BACKUPS` has the rest.
- HOST=0.0.0.0 serves other machines, and PORT is 8080 by default. HOSTS lists the names that people call it by, separated by commas, such as notes.example.com or a router's nas.lan or nas.fritz.box. The server refuses any other, apart from an address or a local name such as localhost.
- STET_BEHIND_PROXY=https says that a proxy in front of it handles TLS. With no proxy, as on a local network, set it to `none`. Passwords and cookies then travel unencrypted.
- DATA is the folder that it saves in, which has to be on a disk that lasts. After the first start, set DATA_THERE=1, so that it won't start empty if that disk is missing. Back it up with `out/backup --from FOLDER --to NEW_FOLDER`, and never with cp. Do that before each upgrade, since an earlier release may refuse what a later one has saved.
- ADMIN_EMAIL and ADMIN_PASSWORD add a permit officer. Use an address that's yours, since its mail can reset the password. If no officer can sign in, a new address adds another. Any officer can demote or disable the others.
- SMTP is the mail relay's HOST:PORT, and SMTP_LOGIN is user:password@HOST if it needs a login. MAIL_FROM is the sender's address, and SITE_URL is where a mail's links lead.
