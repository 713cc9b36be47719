# What Still Runs

A tram disruption page. It turns a blocked stretch of track into the pieces of each line that can still run.

- **Passengers** see every line drawn as it runs now. They pick their stop to see how far they can ride, why a stop has lost its trams, and whether other lines can still get them there. They see what's coming up, and can look ahead to any time. They need an account only to save their stops.
- **Controllers** choose one stretch or several, see what closing them would do, and report them, or announce the closure up to 365 days ahead. They can clear or cancel it a part at a time. A stretch reopens when it's cleared from its last report. A clearing that was a slip can be undone for ten minutes, under "Just cleared" on the desk, and the history then says who undid it.
- **Planners** list each line's stops, and mark where its trams can turn.
- **Admins** can do both jobs, and give out the roles. Any admin can demote or disable the others, which also withdraws the invitations that they have open.

A report closes only the stretches that it names, since lists of stops can't say whether two lines use the same rails. If one line has two stops as neighbors, and another has one to three stops between them, the controller is warned to report both. That rule misses other shapes, such as four stops between, or two lines that each have a different stop between. So **planners should list the same stops on lines that share rails.**

Lines share a stop, and so its blockages, by giving it the same name. Capitals, stray spaces, unseen characters and the kind of hyphen or apostrophe make no difference. Other look-alikes are separate stops, such as "Sörnäinen" and "Sornainen", or "Itä-Pasila" and "Itä Pasila", and the only sign is "New stop" in the editor. Twins that were saved before their names counted as the same stay separate too, until a planner swaps one for the other on its lines.

The page has two limits of its own:
- "Taking longer than expected" and the quick estimates go by the device's clock, and not the server's. If that clock is wrong, so are they.
- A high-contrast (forced colors) mode draws no track between the stops. A blockage's cross and the words still show.

## Forecasts
An announced closure begins by itself, by the server's clock. Anyone can see the board, a line, a stop or a trip as it's forecast for a later time, and share that address. A forecast has these limits:
- It uses today's lines, and knows only of what has been reported or announced so far.
- It counts every report that will have begun by then, except those whose estimate is after now and no later than then. So it takes an estimate at its word, though the track really stays closed until someone clears it.
- A report with no estimate, or an overdue one, counts in every forecast from its start on, however far ahead. A car that's parked on the track today is in next month's forecast until it's cleared.

## Starting it

    ADMIN_EMAIL=you@example.com ADMIN_PASSWORD=a-long-password stet run --watch

Open http://127.0.0.1:8081 and sign in. Under Planning, add a line or load the sample, which is loosely based on Helsinki. Under People, invite controllers and planners. `stet run` prints the mail that it would send, and needs Node 22.15 or later, as the tests do.

    stet prove --thorough
    stet test --thorough --scripts

NOTES.md has the rules. To read the code, start with share/track.stet, which cuts a line, and src/state.stet, which has the saved data and its rules. The page is in site/src/, and the tests that drive it are in src/screens/.

## What's proved
Here "just if" means "if and only if", and an admin counts as a controller and as a planner.

What runs:
- The server sends every saved line once, every stop's name, and every report with its stretches, details and time. It sends no others. Reports that haven't begun are sent apart, as coming up.
- A running section has a turning point at both ends, and no blocked stretch between them. A report blocks its stretches in both directions from its start, whatever its estimate.
- Nothing is cut that could run: two turning points with clear track between them are in one section. A line's sections are in order, and no stop is in two of them.
- A forecast cuts today's lines in the same way, by just the reports that "Forecasts" above says it counts. For a time that has passed, it has what runs now.
- The lines in a controller's preview are cut exactly as passengers get them once the report is accepted. For an announcement, they match the forecast for its start. That's if nothing else is saved and no time passes in between.

What the page works out from that, now or in a forecast:
- How far a passenger can ride is the last stop that a tram can take them to in that direction. It's their own stop only if no tram leaves that way, and it's never past a blockage. Where trams run again is the nearest end of the next section.
- A trip that's offered leads from the passenger's stop to the one that they picked, and each ride begins where the last one ended. No ride crosses a blockage or needs a tram to turn where it can't.
- A stretch counts as blocked just if a report blocks it, and as running just if a tram can run on it.
- A line is running normally just if it can run from end to end, and not running just if no part of it can. A line's stop is without trams just if it's in no section of any line.

Reports:
- A report is accepted just if it's from a controller, has one or more stretches that are all on a line, and has no estimate that has passed. Any start has to be in the future, at most 365 days ahead, and before the estimate.
- It's saved as a report of its own, with the details that were sent, and each chosen stretch once.
- A controller can update a report's details and start, and nothing else of it changes. A new estimate or start follows the rules for a new report, and a start that has come can't be moved.
- A controller can clear any of a report's stretches just if it has begun, and cancel them just if it hasn't. That removes only those stretches, and the report with its last one. Clearing says how many other reports still block each.
- A controller can start a report now just if it hasn't begun. That changes only its start.
- Updating, clearing, cancelling and starting are refused if the report has ended, or has changed since the controller saw it. Each leaves every other report as it was, so a stretch with two reports stays closed after the first is cleared.
- Nothing changes a report's author or time, adds a stretch to it, or changes a start that has come. No start is set in the past, though an undo brings back the one that its report had.
- A stretch only leaves a report by going into the history, under the name of whoever ended it. Stretches that leave together are one entry. A saved entry never changes.

Undoing a clearing:
- "Just cleared" has every clearing that's less than ten minutes old and hasn't been undone, and nothing else. The newest is first, and each has its own stretches, cause and time.
- An undo is accepted just if it's from a controller, the clearing is in that list, and each of its stretches is still on some line.
- It closes just those stretches, and reopens none. So it doesn't cut a line that a planner has taken off them since the clearing.
- The stretches come back as a report of their own, with the details, author and time that they had. No other report changes.
- No clearing is undone twice, or under someone else's name.
- The history has an entry for each clearing and cancelling, and no others. One is marked as undone just if it was, with the name of whoever did that. Searching, sorting and paging those entries is only tested.

Lines:
- A line that's accepted is saved with the planner's number, color, stops and turning points, and no other line or saved stop changes. A saved stop that the editor sends is still that stop, even if it has been renamed meanwhile.
- A line's stops exist, and a stop is never removed. Renaming a stop changes only its name.
- No edit or deletion takes a blocked or announced stretch off a line.
- The editor is sent a line just as it's saved, with its stops' ids and not their names. So a rename doesn't change what it starts from.

Who may do what:
- Only a controller changes a report, only a planner changes a line or a stop, and nobody changes someone else's saved stops.
- Only controllers and planners are sent the history, "Just cleared", or the list of who made each open or announced report.
- Nothing that someone can look up depends on anyone else's saved stops. For a passenger or a visitor, nothing depends on the history or on who undid a clearing either. That covers the queries listed in src/privacy.stet, which are all but the admins' list of accounts. The compiler also checks that only one function can open saved stops.

Where the proofs stop:
- To them, a stretch is a pair of neighboring stops. They can't tell that two different pairs are the same rails.
- They take Stet's store and accounts, each person's role and the server's clock on trust, and say nothing of a call that panics.
- The rules about changes don't cover rows that another release saved.
- The page's proofs are about the last network that it was sent, and not about what it then draws.

## What's only tested
- Everything that the page draws and says from those values, including the preview's words, the cards' headings and why a stop has no trams.
- That a trip is found whenever there's one, and has the fewest changes and stops. That's compared with a slow model.
- That a controller is warned of just the routes that may share rails. For one stretch, that's compared with a slow model too. Several stretches and announcements are tested by example.
- That a page which is left open follows a closure's start within five seconds, that a forecast says so, and that its links keep its time.
- Which screens list a closure under "Coming up", and in what order.
- That the history marks a cancelling, and counts a length from the start. Closures, undos, forecasts and what the history lists are also compared with a slow model, over drawn series of actions.
- That the question before a clearing follows other reports' coming and going within five seconds.
- That a new report, or one that an undo brings back, isn't mistaken for one that has ended, and so can be updated and cleared.
- That an open desk drops a clearing within five seconds of its tenth minute, the names in "Just cleared", what a refused undo is told, and where a report is listed when it comes back.
- That a page which is cut off from the server says so, and catches up. For a connection that dies with no sign, only the catching up is tested, and not the warning.
- That a page which a new release refuses asks for a reload until it gets one. In the tests, that release has lost some of its exports.
- That a planner's valid changes are accepted, which spellings count as the same stop, which of two twins a name means, and the order of the lines and the reports.
- That each search for a stop finds it by any spelling of its name, or the start of one.
- That the page sends what was chosen in it: the ids of a line's stops, and the stretches between two stops or at one, each on the line that it was chosen on. That a planner's unsaved work is kept.
- That a rename changes only a name in a planner's unsaved work. That's compared with a slow model, over drawn edits and renames.
- That passengers can't learn who made, announced or brought back a report, or another person's address, and that no mutation's reply gives away a secret.
- That only an admin sees the accounts, invites people and gives roles.
- That an admin who is disabled or demoted has their open invitations withdrawn, and no one else's.
- That saved twins, invitations whose sender isn't known, and reports and history from before reports had several stretches still open and work.
- Accounts, screens that are out of date, people acting at once, lost replies, crashes and restarts.

## What's checked on every save
- A line has two or more different stops, can turn at both ends and has a number of its own, and no stop is given another's name.
- Only an admin sets someone else's name.
- An invitation whose sender is known is only accepted while they're an active admin.

## Stet's parts
The page uses the starter's look, data_table, sortable, combobox, dialog, toasts, tabs, menus, drafts and icons. It leaves out zoomable, since a long line scrolls and has a screen of its own; relative_time, since people compare these times with a clock; and tooltips and shortcuts, since most passengers are on a phone. The stop editor doesn't use MultiSelect, since each stop has a place in the order and a mark of its own. Nor does the report dialog, since stretches are chosen by their line and in runs, and a stray Backspace mustn't drop one. "Just cleared" is a plain list and not a data_table, since it's a few items in one fixed order. The question before a clearing isn't a `dialog.confirm`, whose words can't change while it's open.

## Putting it online
Stet's pages are experimental.

For a hosting service, run `stet release --verify --target x86_64-linux-gnu` and then `stet deploy docker`, which adds a Dockerfile and out/backup. Ship everything in out/, and give it these settings. `stet doc DEPLOY BACKUPS` has the rest.
- HOST=0.0.0.0 serves other machines, and PORT is 8080 by default. HOSTS lists the names that people call it by, separated by commas, such as notes.example.com or a router's nas.lan or nas.fritz.box. The server refuses any other, apart from an address or a local name such as localhost.
- STET_BEHIND_PROXY=https says that a proxy in front of it handles TLS. With no proxy, as on a local network, set it to `none`. Passwords and cookies then travel unencrypted.
- DATA is the folder that it saves in, which has to be on a disk that lasts. After the first start, set DATA_THERE=1, so that it won't start empty if that disk is missing. Back it up with `out/backup --from FOLDER --to NEW_FOLDER`, and never with cp.
- ADMIN_EMAIL and ADMIN_PASSWORD add an admin. Use an address that's yours, since its mail can reset the password. If no admin can sign in, a new address adds another.
- SMTP is the mail relay's HOST:PORT, and SMTP_LOGIN is user:password@HOST if it needs a login. MAIL_FROM is the sender's address, and SITE_URL is where a mail's links lead.

Take a backup before you upgrade. An earlier release's data opens by itself, but one that had no announcements can't open it again afterward, and one that had no undo refuses it once a clearing has been undone.

An open page that the new release can't answer keeps a warning at the top until it's reloaded. Releases whose history didn't mark undos are an exception, since their pages only have a notice that can be dismissed. Their editors' unsaved changes can't be brought back either, so have planners save before you upgrade from one. If they don't, the editor tells them.

An account's calls aren't limited, and each write is logged, so one account's script can add about 1 MB a second to the log. To set a cap, add a field such as `calls_per_tenant_per_second: 20` to the `http.Config` in src/routes.stet, and release again. An account can then make that many calls a second, in bursts of up to five seconds' worth, and gets 429 for the rest. That goes for a planner's script too.
