# Resting the Campsites

A park's closure calendar. District rangers plan when to rest their own backcountry camps, and see date by date where their separate closures together leave a long trail with a gap that's more than a day's walk. The app names the closures responsible, and offers the nearest dates that keep every trail usable. The permit officer enters the trails and publishes closures. Visitors need no account, and see only what's published.

## Starting it
    ADMIN_EMAIL=you@example.com ADMIN_PASSWORD=a-long-password stet run --watch

Open http://127.0.0.1:8081 and sign in as that permit officer. With no settings it starts too, but nobody can sign in.

1. Under **Park**, enter the districts, the camps and the time zone, or load the sample park.
2. Under **Trails**, enter each trail's camps and distances.
3. Under **People**, invite the rangers. `stet run` prints their mail. To try planning yourself, post yourself to a district.

`stet test` runs the tests, and `stet prove` the proofs. The tests and `--watch` need Node 22.15 or later.

## What's proved, and what's only tested
NOTES.md has the rules, and the questions that the spec left open.

**Proved**
- Given a trail and the closures, the gaps that are found on a date are exactly the stretches between open camps or ends that are longer than the day's limit. If there are none, a walker always has an open stop within a day's walk.
- The nearest dates that keep every trail usable do so on each night, are as long as those that were wanted, and avoid the camp's other plans. If any such dates exist in the range that's searched, the first that's offered is as near as any. That the page searches the next five years, with the right closures, is only tested.
- No call changes a plan unless its caller is posted to that camp's district.
- Only an officer's call changes the park, its trails, the postings or what's published, and what's published is exactly what the district planned.
- Each closure in the calendar that's sent to someone who isn't signed in is a published one, with its published dates and reason.
- An export can only open a plan or a comment for an officer, or for someone who has a district.

**Checked on every change,** and tested
- A camp has no two plans for one night, and nobody plans a night that has passed.
- A closure's history isn't rewritten.
- Every trail can be walked with all its camps open, and no district or camp is removed while it's in use.

**Only tested**
- Joining a gap's days into runs, and naming the closures responsible. That's compared with a walker who is simulated day by day.
- The nearer dates that are offered when other closures already break a trail.
- That nobody saves or publishes a gap without a warning, even when two people act at once.
- That every published closure reaches visitors, and that no other reply tells them of a plan or a comment. Ids do come from a counter, so a determined visitor could estimate how much staff have saved.
- Everything on the page, and lost replies, restarts and a park with 200 camps and 1,000 closures.

## The code
- share/ has the reckoning that the page and the server both use. Start with gaps.stet, and then conflicts.stet and nearest.stet.
- src/ is the server. state.stet has the data and lists its rules, and access.stet says who may see and do what.
- site/ is the page, which starts in site/src/app.stet.
- The .tests files are the tests, and src/fixtures.tests draws the park that they share.

The page uses Stet's look, data_table, dialog, toasts, menus, tooltips, combobox and icons. It leaves out these:
- sortable, for a trail's camps. A distance belongs to a pair of neighbors, so dragging a camp would silently make three of them wrong.
- data_table, for the month. That's a timeline whose bars span columns, with nothing to sort.
- tabs, for the months. They move one calendar's date, as the date field does, and have no panels of their own.
- combobox, for choosing a camp. A district has few, and the browser's select groups them by district.

## Putting it online
Stet's pages are experimental, and `stet doc KNOWN.pages` lists their known bugs.

For a hosting service, run `stet release --verify --target x86_64-linux-gnu` and then `stet deploy docker`, which adds a Dockerfile and out/backup. Ship everything in out/, and give it these settings. `stet doc DEPLOY BACKUPS` has the rest.
- HOST=0.0.0.0 serves other machines, and PORT is 8080 by default. HOSTS lists the names that people call it by, separated by commas, such as notes.example.com or a router's nas.lan or nas.fritz.box. The server refuses any other, apart from an address or a local name such as localhost.
- STET_BEHIND_PROXY=https says that a proxy in front of it handles TLS. With no proxy, as on a local network, set it to `none`. Passwords and cookies then travel unencrypted.
- DATA is the folder that it saves in, which has to be on a disk that lasts. After the first start, set DATA_THERE=1, so that it won't start empty if that disk is missing. Back it up with `out/backup --from FOLDER --to NEW_FOLDER`, and never with cp.
- ADMIN_EMAIL and ADMIN_PASSWORD add a permit officer. Use an address that's yours, since its mail can reset the password. If no officer can sign in, a new address adds another. Any officer can demote or disable the others.
- SMTP is the mail relay's HOST:PORT, and SMTP_LOGIN is user:password@HOST if it needs a login. MAIL_FROM is the sender's address, and SITE_URL is where a mail's links lead.
