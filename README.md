# What Still Runs

A tram disruption page. It turns a blocked stretch of track into the pieces of each line that can still run.

- **Passengers** see every line drawn as it runs now. They pick their stop to see how far they can ride, why a stop has lost its trams, and whether other lines can still get them there. They need an account only to save their stops.
- **Controllers** click a stretch, see what closing it would do, and report it. It reopens when its last report is cleared.
- **Planners** list each line's stops, and mark where its trams can turn.
- **Admins** can do both jobs, and give out the roles. Any admin can demote or disable the others.

## Starting it

    ADMIN_EMAIL=you@example.com ADMIN_PASSWORD=a-long-password stet run --watch

Open http://127.0.0.1:8081 and sign in. Under Planning, add a line or load the sample, which is loosely based on Helsinki. Under People, invite controllers and planners. `stet run` prints the mail that it would send, and needs Node 22.15 or later, as the tests do.

    stet prove --thorough
    stet test --thorough --scripts

NOTES.md has the rules and the open questions. To read the code, start with share/track.stet, which cuts a line, and src/state.stet, which has the saved data and its rules. The page is in site/src/, and the tests that drive it are in src/screens/.

## What's proved
- Every section that the server sends has a turning point at both ends, and no open report between them in either direction. Any two turning points of that line with clear track between them are in one section.
- Clearing a report removes that report and leaves every other as it was. So a stretch with two reports stays closed after the first is cleared.
- No mutation lets anyone but a controller or an admin change a report, anyone but a planner or an admin change a line or a stop, or anyone change someone else's saved stops.
- A new report is about neighboring stops, and keeps its true author, time and stretch. It only ends by going into the history, under the name of whoever cleared it, and the history is never changed.
- No edit or deletion takes a blocked stretch off a line.
- The farthest stop that the page works out for a passenger, and each ride of a trip, stay within one running section.

## What's only tested
- That the server sends every line, and accepts the reports and changes that it should.
- Everything that the page draws and says, including why a stop has no trams. That a trip is found, joins up and has the fewest changes is compared with a slow model.
- That passengers can't learn who made a report, or another person's address or saved stops. The compiler also checks that only one function can open saved stops.
- Accounts, screens that are out of date, people acting at once, lost replies, crashes and restarts.

That a line has two or more different stops that exist, can turn at both ends and has a number of its own, and that stops' names differ, is checked on every save.

## Stet's parts
The page uses the starter's look, data_table, sortable, combobox, dialog, toasts, tabs, menus and icons. It leaves out zoomable, since a long line scrolls and has a screen of its own; relative_time, since people compare these times with a clock; and tooltips and shortcuts, since most passengers are on a phone. The stop editor doesn't use MultiSelect, since each stop has a place in the order and a mark of its own.

## Putting it online
Stet's pages are experimental.

For a hosting service, run `stet release --verify --target x86_64-linux-gnu` and then `stet deploy docker`, which adds a Dockerfile and out/backup. Ship everything in out/, and give it these settings. `stet doc DEPLOY BACKUPS` has the rest.
- HOST=0.0.0.0 serves other machines, and PORT is 8080 by default. HOSTS lists the names that people call it by, separated by commas, such as notes.example.com or a router's nas.lan or nas.fritz.box. The server refuses any other, apart from an address or a local name such as localhost.
- STET_BEHIND_PROXY=https says that a proxy in front of it handles TLS. With no proxy, as on a local network, set it to `none`. Passwords and cookies then travel unencrypted.
- DATA is the folder that it saves in, which has to be on a disk that lasts. After the first start, set DATA_THERE=1, so that it won't start empty if that disk is missing. Back it up with `out/backup --from FOLDER --to NEW_FOLDER`, and never with cp.
- ADMIN_EMAIL and ADMIN_PASSWORD add an admin. Use an address that's yours, since its mail can reset the password. If no admin can sign in, a new address adds another.
- SMTP is the mail relay's HOST:PORT, and SMTP_LOGIN is user:password@HOST if it needs a login. MAIL_FROM is the sender's address, and SITE_URL is where a mail's links lead.
