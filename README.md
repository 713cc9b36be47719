# What Still Runs

This is a web app that tells tram passengers what still runs when a piece of track is blocked. A tram can only turn around at certain stops, so one parked car can take the trams from stops that are far from it. The app cuts each line back to its usable turning points, and draws what's left.

- **Passengers** pick their stop to see how far they can ride, now or at a later time. They need an account only to save their stops.
- **Controllers** report blocked *stretches*, each of which is the track between two neighboring stops, and clear them later. They can also announce a closure ahead, and undo a clearing that was a slip.
- **Planners** list each line's stops, and mark where its trams can turn.
- **Admins** can do both jobs, and invite the people who do them.

## Try it
You need Stet, and Node 22.15 or later. Start the app from this folder:

    ADMIN_EMAIL=you@example.com ADMIN_PASSWORD=a-long-password stet run --watch

1. Open http://127.0.0.1:8081, press **Sign in**, and enter that address and password.
2. Under **Planning**, press **Load the sample**. Its eight lines are loosely based on Helsinki's.
3. Under **Control**, press **Report a blockage**. Choose the line "1 Eira–Käpylä" and the stretch "Erottaja–Ylioppilastalo", and press **Close the stretch**.
4. Under **Service**, which is what passengers see, line 1 now says "Runs only Lasipalatsi–Käpylä". Eira has lost its trams too, since they have nowhere to turn between there and the blockage.
5. Under **Control**, press **Clear** and then **Clear it**. Service says "All trams are running normally" again.

The app saves its data in data/. You can invite colleagues under **People**, and `stet run` prints the mail that it would send them.

## Finding your way in the code
Start with share/track.stet, which cuts a line, and src/state.stet, which has the saved data and lists its rules. The server is in src/, the page is in site/src/, and the tests that drive the page are in src/screens/. NOTES.md has the rules that the app has to keep, and AGENTS.md says how to work on it. These commands check a change, and take about ten minutes:

    stet prove --thorough
    stet test --thorough --scripts

## What's proved
Stet proves these for every input. An admin counts as a controller and as a planner.

- **Lines are cut correctly.** A running section has a turning point at both ends and no blockage between them, and nothing is cut that could run. A report blocks its stretches in both directions from its start, whatever its estimate. Passengers are sent every saved line and report, and no others.
- **Forecasts and previews are cut in the same way.** A forecast counts just the reports that "Limits" below says it does. A controller's preview has the lines that passengers will get, if nothing else is saved and no time passes in between.
- **The page works out the right answers.** That covers which stretches are blocked or running, which lines are disrupted, which stops have no trams, and how far a passenger can ride. A trip that it offers leads to the chosen stop, and never crosses a blockage or needs a tram to turn where it can't.
- **A controller's valid requests are accepted, and no others are.** That covers reporting, updating, starting, cancelling and clearing. Each does just what was asked and changes no other report, so a stretch with two reports stays closed after the first is cleared. A report keeps its author and time, and gains no stretch.
- **The history is complete.** A stretch only leaves a report by going into the history, under the name of whoever ended it. A saved entry never changes, and is marked as undone just when it was.
- **An undo brings back just what was cleared.** It reopens nothing, and works once, within ten minutes, while the stretches are still on some line. "Just cleared" lists exactly the clearings of the last ten minutes that haven't been undone.
- **A line that's accepted is saved as it was sent.** No other line or saved stop changes, no stop is ever removed, and a rename changes only a name. No edit or deletion takes a blocked or announced stretch off a line.
- **People can only do their own jobs.** Only a controller changes a report, and only a planner changes a line or a stop. Only those two roles get the history, "Just cleared" and the list of who made each report. Nobody can change another person's saved stops, or learn of them from a query, though the admins' list of accounts is outside that proof.

The proofs take Stet's store, its accounts and the server's clock on trust. They say nothing of a call that panics, and their rules about changes don't cover rows that another release saved. On the page, they're about the last data that it was sent, and not about what it draws.

A few rules aren't proved, but are checked on every save. A line has two or more different stops, can turn at both ends and has a number of its own. No stop is given another's name, and only an admin sets someone else's name. An invitation whose sender is known is only accepted while they're an active admin.

## What's only tested
- Tests check everything that the page draws and says, and that it sends what was chosen in it. That includes the order of each list, and searching, sorting and paging the history.
- They check that a trip is found whenever there's one and is the best, and that a controller is warned of shared rails.
- They check which spellings count as the same stop, that each search finds them, and that a planner's valid changes are accepted and their unsaved work is kept.
- They check that a new report, or one that an undo brings back, isn't mistaken for one that has ended.
- They check that an open page follows the server, and says so when it can't. For a connection that dies with no sign, only the catching up is tested.
- They check accounts and invitations, and that passengers can't learn who made a report or what another person's address is.
- They check people acting at once, lost replies, crashes, restarts, and opening an earlier release's data.

Trips, shared rails, closures, invitations and renames during an edit are also compared with slow, plain models on generated inputs.

## Limits
**A report closes only the stretches that it names,** since lists of stops can't say whether two lines use the same rails. If one line has two stops as neighbors, and another has one to three stops between them, the controller is warned to report both. That misses other shapes, such as four stops between, or a different stop between on each line. So planners should list the same stops on lines that share rails.

**Lines share a stop, and so its blockages, by giving it the same name.** Capitals, stray spaces, unseen characters and the kind of hyphen or apostrophe make no difference. Other look-alikes are separate stops, such as "Sörnäinen" and "Sornainen", or "Itä-Pasila" and "Itä Pasila", and the only sign is "New stop" in the editor. *Twins,* which are stops that were saved before their names counted as the same, stay separate until a planner swaps one for the other on its lines.

**A forecast uses today's lines, and takes each estimate at its word.** It counts every report that will have begun by its time, except those that are expected to clear between now and then. The track really stays closed until someone clears it. A report with no estimate, or an overdue one, is in every forecast from its start on, so today's parked car is in next month's.

**The editor is little help if a colleague removes a stop that a planner has changed.** Its question about what to keep doesn't name the stop. If the planner's draft was put away at the time, their change to that stop is dropped with no question.

**The page depends on the device in two ways.** "Taking longer than expected" and the quick estimates go by its clock, and are wrong if that is. A high-contrast (forced colors) mode draws no track between the stops, though a blockage's cross and the words still show.

## Putting it online
Stet's pages are experimental. For a hosting service, run `stet release --verify --target x86_64-linux-gnu` and then `stet deploy docker`, which adds a Dockerfile and out/backup. Ship everything in out/, and give it these settings. `stet doc DEPLOY BACKUPS` has the rest.
- HOST=0.0.0.0 serves other machines, and PORT is 8080 by default. HOSTS lists the names that people call it by, separated by commas, such as notes.example.com or a router's nas.lan or nas.fritz.box. The server refuses any other, apart from an address or a local name such as localhost.
- STET_BEHIND_PROXY=https says that a proxy in front of it handles TLS. With no proxy, as on a local network, set it to `none`. Passwords and cookies then travel unencrypted.
- DATA is the folder that it saves in, which has to be on a disk that lasts. After the first start, set DATA_THERE=1, so that it won't start empty if that disk is missing. Back it up with `out/backup --from FOLDER --to NEW_FOLDER`, and never with cp.
- ADMIN_EMAIL and ADMIN_PASSWORD add an admin. Use an address that's yours, since its mail can reset the password. If no admin can sign in, a new address adds another.
- SMTP is the mail relay's HOST:PORT, and SMTP_LOGIN is user:password@HOST if it needs a login. MAIL_FROM is the sender's address, and SITE_URL is where a mail's links lead.

Take a backup before you upgrade. An earlier release's data opens by itself, but one that had no announcements can't open it again afterward, and one that had no undo refuses it once a clearing has been undone.

An open page that the new release can't answer keeps a warning at the top until it's reloaded. Releases whose history didn't mark undos are an exception, since their pages only have a notice that can be dismissed. Their editors' unsaved changes can't be brought back either, so have planners save before you upgrade from one. If they don't, the editor tells them.

An account's calls aren't limited, and each write is logged, so one account's script can add about 1 MB a second to the log. To set a cap, add a field such as `calls_per_tenant_per_second: 20` to the `http.Config` in src/routes.stet, and release again. An account can then make that many calls a second, in bursts of up to five seconds' worth, and gets 429 for the rest. That goes for a planner's script too.

## Stet's parts
The page uses the starter's look, data_table, sortable, combobox, dialog, toasts, tabs, menus, drafts and icons. It leaves out zoomable, since a long line scrolls; relative_time, since people compare these times with a clock; and tooltips and shortcuts, since most passengers are on a phone. MultiSelect doesn't suit a line's stops, which have an order and marks, or a report's stretches, which are chosen in runs and mustn't be dropped by a stray Backspace. "Just cleared" is too short to need a data_table. The question before a clearing isn't a `dialog.confirm`, whose words can't change while it's open.
