# Notes

## Open questions
None.

## Rules that must always hold
An admin counts as a controller and as a planner.

Who may do what:
- Anyone, signed in or not, sees the lines, what runs, and each open or announced problem's cause, message and times. Only controllers and planners see the history, "Just cleared", and who did what.
- Only a controller makes, changes, ends or brings back a report, and only a planner changes a line or a stop.
- Only an admin sees the accounts, invites people and gives roles. Whoever joins by themselves is a passenger. An invitation whose sender is known can't be accepted once they've stopped being an active admin.
- Nobody else sees or changes the stops that a person has saved, not even an admin.

What runs:
- A running section has a turning point at both ends and no blockage between them, and nothing is cut that could run. A passenger is never offered a ride over a blockage.
- A report closes just the stretches that it names, to every line and in both directions. Each is closed from the report's start, even if the server was down then, until it's cleared from every report that has begun. An estimate reopens nothing.
- A page that the server can no longer bring up to date says so for as long as that lasts.

Reports:
- A report names one or more stretches, each once, and is refused whole if one is on no line. It keeps its author and time, and gains no stretch.
- A start is set in the future, before the estimate, and at most 365 days of 24 hours ahead. Until it comes, by the server's clock, it can be moved or the closure started now or cancelled, but it can't be removed. After that it never changes, and the report can only be cleared.
- A stretch only leaves a report by being cleared or cancelled, which changes no other stretch or report. The report ends with its last one. Each clearing or cancelling is one entry in the history, with its stretches and that person's name. No entry is lost or changed, except to mark a clearing that was undone.
- A clearing is undone at most once, and only while it's less than ten minutes old by the server's clock. A cancelling never is. Just the cleared stretches come back, as a report of their own with the author, times and details that they had, even an estimate that has passed. Nothing reopens, and no other report changes.

Lines and stops:
- A line has a number of its own and at least two stops, calls at none twice, and can turn at each end.
- A blocked or announced stretch stays on its lines until it's cleared or cancelled, so a detour has to be a line of its own.
- No stop is given another's name. A rename changes only the name, on every line and in a planner's unsaved work, and the stop keeps its reports.
- Data that an earlier release saved still opens, with every line, stop, report and entry of the history as it was.

## Other rules
Planning:
- A turning point belongs to a line, so the planner marks it on each line that can use it.
- A line has up to 100 stops, and a number of up to 4 digits and letters. A stop's name has up to 40 characters and no comma. The sample can only be loaded while there are no lines.
- In a name, minus signs count as hyphens, and spaces beside a hyphen don't count. A stop keeps its spelling until it's renamed. Every search for a stop finds it by any part of any spelling, and ignores accents too. The editor offers stops in the order of their names, and a passenger's search puts first those that begin with what was typed.
- A name that fits two twins means one that's on a line, and then the one that's spelled as it was typed. A line may list both only if it already does. A twin can be respelled, but not as the other is.
- A stop that no line calls at is hidden, but keeps its name, its address and its place among people's saved stops, in case a line comes back.
- A line's unsaved changes stay on the planner's device until they save, cancel or discard them. A stop that's new in them is the one that's next saved under that name, even if it's then renamed, and until then it's whichever stop has the name. A line isn't saved while a name is still in the field for the next stop.

The control desk:
- Any controller may update or clear any report, but not one that has changed since they saw it. A message has up to 300 characters. A new estimate has to be in the future, and the quick ones count from the start, if there is one.
- What the report dialog's fields show counts as chosen, until they're changed or a button for adding more keeps it. If a chosen stretch leaves its line, nothing is reported until it's dropped or chosen again.
- The warning about shared rails names each other route's lines and stretches, in the report dialog and under the report. It goes by the lines as they are now, and stands while no stretch of that route is blocked or chosen. It refuses nothing, and passengers never see it. An announcement's preview and warnings go by the forecast for its start.
- The question before a clearing says whether each stretch would reopen, and follows other reports within five seconds. Afterward the controller is told which stay closed under other reports that have begun.
- "Just cleared" is under the open reports, newest first, and is hidden when it's empty. Planners see it without the buttons. An undo takes one click, and its report is listed next to where the cleared one was. A second undo is told who made the first, even once it's too late anyway. A clearing frees its stretches for the planners at once, and if one is then on no line, the undo is refused whole and the clearing stays listed.
- In the history, "Reported" is when a report was made or announced, and its length counts from its start, as "Since" does elsewhere. A cancelling has no length. An undone clearing says "Undone by" and a name in place of one, is found by those words, and sorts with the cancellings. Clearing its stretches again adds an entry with the whole length.

What passengers see:
- A screen lists a report once, with all of its stretches and lines. Reports on just the same stretches share a card, and a line's screen has a report at the first of its stretches on that line.
- A card is headed "Hakaniemi to Sörnäinen" if its stretches are just those between two stops of one line, and otherwise "Eira–Viiskulma and 2 more". The stops are in the order of the first such line on the board, which has the disrupted lines first.
- The board's banner looks like a warning while a line is disrupted, and is green otherwise.
- "Coming up" lists the announced closures, soonest first, on the board, the desk, and the screens of their lines and of those lines' stops. In a forecast it lists those that start after that time.
- Times are in the device's time zone. A forecast can be for any future time, has an address that can be shared, and gives each time its date. Once its time has passed, that address shows what runs now, and says so.
- A trip has the fewest changes, and then the fewest stops. It never includes a walk.
- A page that can't reach the server keeps what it last knew, and is warned within 5 seconds, or about 40 if its connection dies with no sign. Over a dialog the warning can be dismissed, until that closes. A page that another release has refused asks for a reload even if its own release is put back. It only reloads by itself at a link, and only if no typing would be lost.

Accounts:
- Any admin can demote or disable the others. That withdraws their open invitations for good: the links end, and the addresses leave People and are free again. An invitation belongs to whoever sent it last, if that's known, and changing the invitee's role doesn't count as sending it.
