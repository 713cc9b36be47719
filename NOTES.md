# Notes

## Open questions
None.

## Rules that must always hold
Who may do what:
- Anyone, signed in or not, sees the lines, what runs on them, and the cause, message and times of each open or announced problem, now or as a forecast.
- Only a controller or an admin reports or announces a problem, or updates, moves, starts, cancels or clears it, or undoes a clearing.
- Only a planner or an admin changes a line or a stop.
- Only controllers, planners and admins see who reported, announced, cleared or cancelled a problem, who undid a clearing, the history, and "Just cleared".
- Only an admin sees the accounts, invites people and gives roles. Whoever joins by themselves is a passenger.
- No invitation can be accepted once its sender has stopped being an active admin. The exception is one from before senders were recorded.
- Nobody else sees or changes the stops that a person has saved, not even an admin.

What runs:
- A running section has a turning point at both ends, and no blockage between them.
- Nothing is cut that could run: two turning points with clear track between them are always in one section.
- A blocked stretch is closed to every line that uses it, in both directions.
- A report closes only the stretches that it names, whatever the warnings say.
- An announced closure closes nothing before its start. From its start, each stretch that wasn't cancelled stays closed until someone clears it, whatever the estimate, and even if the server was down then.
- A stretch stays closed until it's cleared from every report on it that has begun. Clearing or cancelling some stretches changes no other stretch and no other report.
- An undo closes just the stretches of that clearing, and reopens none.
- A passenger is never offered a ride over a blocked stretch.
- A page that the server can no longer bring up to date says so for as long as that lasts.

Reports and lines:
- A report names one or more stretches, each once. Each is two stops that are neighbors on some line, or the whole report is refused.
- A report carries the name of whoever made it and the time. Those never change, and no stretch is added to it.
- A start is set in the future, at most 365 days ahead, and before the estimate. Once a report has begun, its start never changes and it can't be cancelled.
- A stretch only leaves a report when someone clears or cancels it, and the report ends with its last one. Each clearing or cancelling is one entry in the history, with its stretches and that person's name.
- The history loses no entry, and marks as undone just the clearings that were. Nothing else of an entry changes.
- A clearing is undone at most once, even if two controllers click together, and only while it's less than ten minutes old by the server's clock. A cancelling is never undone.
- An undo brings its stretches back as a report of their own, with the author, time, start, cause, message and estimate that they had when they were cleared, even if that estimate has passed. It changes no other report, not even what's left of theirs.
- A blocked or announced stretch stays on its lines until it's cleared or cancelled. It can't be taken off one by editing the line or by deleting it, so a detour has to be a line of its own.
- A line has at least two stops, calls at none twice, and has a turning point at each end. There are no ring lines.
- No two lines have the same number, and no stop is given another's name.
- Renaming a stop changes only its name, in a saved line and in a planner's unsaved work.
- Data that an earlier release saved still opens, with every line, stop, report and entry of the history as it was.

## Other rules
- A turning point belongs to a line, and not to a stop. The planner marks it on each line that can use it.
- Any controller may update or clear any report, since shifts change while track is closed.
- An estimate of when the track reopens is only a forecast. Once it has passed the stretch stays closed, and is shown as taking longer than expected. A new estimate has to be in the future.
- Lines share a stop when they give it the same name, whatever its capitals, stray spaces and unseen characters. They share a stretch when they have the same two stops next to each other.
- When names are compared, every kind of hyphen, dash and minus sign counts as the same character, and spaces beside it don't count. Straight and curly apostrophes count as the same too. Accents tell names apart, and so does a space in place of a hyphen. A soft hyphen is an unseen character. A stop keeps its spelling until it's renamed.
- Every field that offers stops as one types finds a stop by any spelling that counts as its name, or by a part of one, and ignores accents too. So does the search in the planners' table of stops. The editor offers the stops that are on some line, in the order of their names.
- Twins are stops that were saved before their names counted as the same. They stay apart, and their lines can be edited and reported on. A line may list both only if it already does. A name that fits both means one that's on a line, and then the one that's spelled as it was typed. A twin can be respelled, but not as the other is.
- Renaming a stop renames it on every line, even one that's still being edited, and keeps its reports. A stop that's new in a planner's unsaved work is the one that's next saved under that name, even if it's then renamed. Until one is, it's whichever stop has been given the name.
- A line's unsaved changes stay on the planner's device until they save, cancel or discard them. A line isn't saved while a name is still in the field for the next stop.
- Two routes may share rails when one line has two stops as neighbors, and another calls at both, in either order, with one to three stops between. When a stretch of one is chosen in the report dialog, and no stretch of the other is blocked or chosen, the dialog names the other's lines and stretches, and says to report that too if it's the same track. Each such route has a warning of its own, and none refuses anything.
- That warning also stands under a report on the control desk, just while no stretch of the other route is blocked, and goes by the lines as they are now. Planners see it there too, and passengers never do.
- An announced closure's preview and warnings go by the forecast for its start.
- A controller has to drop a stretch or choose it again if it leaves the line that it was chosen on before they report it. Nothing is reported until they have.
- What the report dialog's fields show counts as chosen, and changing them replaces it. A button for adding more keeps it. The quick estimates count from the start, if there is one.
- A screen lists a report once, with all of its stretches and lines. Reports on just the same stretches share a card. A line's screen has a report at the first of its stretches on that line.
- The question before a clearing says whether each stretch would reopen, and while it's open it follows other reports within five seconds.
- After a clearing, the controller is told which of those stretches stay closed under other reports. One that hasn't begun doesn't count.
- "Just cleared" is on the desk, under the open reports. It lists the clearings that are less than ten minutes old and haven't been undone, newest first, and is hidden when there are none. Planners see it without the buttons.
- An undo takes one click. Its report is listed next to where the cleared one was. A second undo is told who made the first, even once it's too late anyway.
- A clearing frees its stretches for the planners at once. If one of them is then on no line, the whole undo is refused, and the clearing stays in the list.
- A card with several stretches is headed "Hakaniemi to Sörnäinen" if they're just those between two stops of one line, and otherwise "Eira–Viiskulma and 2 more". The stops are in the order of the first such line on the board, which has the disrupted lines first. So an announcement's heading can turn around when a line is disrupted.
- A closure begins at the very moment of its start, by the server's clock. The 365 days are of 24 hours, and count from when the start is set or moved. A start can't be removed, but the closure can be started now.
- "Coming up" lists the announced closures, soonest first, on the board, the desk, and the screens of their lines and of all those lines' stops. In a forecast it lists those that start after that time.
- "Since" and the history's length count from a report's start. The history's "Reported" is when it was announced, and a cancelling has no length.
- In the history, an undone clearing says "Undone by" and that person's name in place of a length. By length it sorts with the cancellings, and a search for "undone" or for that name finds it. Clearing its stretches again adds another entry, with the whole length.
- A forecast can be for any time in the future. Its times always have their date. Once its time has passed, its address shows what runs now, and says so.
- A line has up to 100 stops, and a number of up to 4 digits and letters. A stop's name has up to 40 characters and no comma. A message to passengers has up to 300 characters.
- A stop that no line calls at is hidden, but keeps its name, its address and its place among people's saved stops, in case a line comes back.
- A trip has the fewest changes, and then the fewest stops. It never includes a walk.
- A page that can't reach the server keeps what it last knew, under a warning that stays until it has caught up by itself. Over a dialog the warning can be dismissed, and is back once that closes. It comes within 5 seconds, but a page whose connection dies with no sign may go unwarned for about 40.
- Once another release has refused a page as out of date, it keeps a warning at the top, with a button to reload. That stays until it's reloaded, even if its own release is put back. It only reloads by itself at a link, and only if nothing that was typed would be lost.
- An account's calls aren't limited.
- When an admin is disabled or given another role, each invitation that they sent and nobody has accepted is withdrawn in the same step. Its link ends, it leaves People, and its address is free. Restoring the admin brings none back. Accepted accounts stay, and so do invitations whose sender isn't known.
- An invitation that's sent again belongs to whoever sent it last. Changing the role of someone who is invited doesn't count as sending it.
- The board's banner looks like a warning whenever a line is disrupted, and is green otherwise.
- Times are shown and entered in the device's time zone.
- The sample can only be loaded while there are no lines.
