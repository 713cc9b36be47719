# Notes

## Open questions
There are none.

## Rules that must always hold
Who may do what:
- Anyone, signed in or not, sees the lines, what runs on them, and the cause, message and times of each open problem.
- Only a controller or an admin reports a problem, updates it or clears it.
- Only a planner or an admin changes a line or a stop.
- Only controllers, planners and admins see who reported or cleared a problem, and the history.
- Only an admin sees the accounts, invites people and gives roles. Whoever joins by themselves is a passenger.
- No invitation can be accepted once its sender has stopped being an active admin. The exception is one from before senders were recorded.
- Nobody else sees or changes the stops that a person has saved, not even an admin.

What runs:
- A running section has a turning point at both ends, and no blockage between them.
- Nothing is cut that could run: two turning points with clear track between them are always in one section.
- A blocked stretch is closed to every line that uses it, in both directions.
- A report closes only the stretch that it names, whatever the warnings say.
- A stretch stays closed until every report on it is cleared. Clearing one report clears no other.
- A passenger is never offered a ride over a blocked stretch.

Reports and lines:
- A report is about two stops that are neighbors on some line.
- A report carries the name of whoever made it and the time. Those and its stretch never change.
- A report only ends when someone clears it. It's then in the history with their name, and the history never changes.
- A blocked stretch stays on its lines until it's cleared. It can't be taken off one by editing the line or by deleting it, so a detour has to be a line of its own.
- A line has at least two stops, calls at none twice, and has a turning point at each end. There are no ring lines.
- No two lines have the same number, and no stop is given another's name.
- Data that an earlier release saved still opens, with every line, stop and report as it was.

## Other rules
- A turning point belongs to a line, and not to a stop. The planner marks it on each line that can use it.
- Any controller may update or clear any report, since shifts change while track is closed.
- An estimate of when the track reopens is only a forecast. Once it has passed the stretch stays closed, and is shown as taking longer than expected. A new estimate has to be in the future.
- Lines share a stop when they give it the same name, whatever its capitals, stray spaces and unseen characters. They share a stretch when they have the same two stops next to each other.
- When names are compared, every kind of hyphen, dash and minus sign counts as the same character, and spaces beside it don't count. Straight and curly apostrophes count as the same too. Accents tell names apart, and so does a space in place of a hyphen. A soft hyphen is an unseen character. A stop keeps its spelling until it's renamed.
- Twins are stops that were saved before their names counted as the same. They stay apart, and their lines can be edited and reported on. A line may list both only if it already does. A name that fits both means one that's on a line, and then the one that's spelled as it was typed. A twin can be respelled, but not as the other is.
- Renaming a stop renames it on every line, even one that's still being edited, and keeps its reports.
- A line's unsaved changes stay on the planner's device until they save, cancel or discard them. A line isn't saved while a name is still in the field for the next stop.
- Two routes may share rails when one line has two stops as neighbors, and another calls at both, in either order, with one to three stops between. When a stretch of one is chosen in the report dialog, and no stretch of the other is blocked, the dialog names the other's lines and stretches, and says to report that too if it's the same track. Each such route has a warning of its own, and none refuses anything.
- That warning also stands under a stretch's reports on the control desk, just while no stretch of the other route is blocked, and goes by the lines as they are now. Planners see it there too, and passengers never do.
- A controller has to choose a stretch again if it leaves the chosen line before they report it.
- A line has up to 100 stops, and a number of up to 4 digits and letters. A stop's name has up to 40 characters and no comma. A message to passengers has up to 300 characters.
- A stop that no line calls at is hidden, but keeps its name, its address and its place among people's saved stops, in case a line comes back.
- A trip has the fewest changes, and then the fewest stops. It never includes a walk.
- A page that can't reach the server keeps what it last knew, under a warning that stays until it has caught up by itself. Over a dialog the warning can be dismissed, and is back once that closes. It comes within 5 seconds, but a page whose connection dies with no sign may go unwarned for about 40.
- An account's calls aren't limited.
- When an admin is disabled or given another role, each invitation that they sent and nobody has accepted is withdrawn in the same step. Its link ends, it leaves People, and its address is free. Restoring the admin brings none back. Accepted accounts stay, and so do invitations whose sender isn't known.
- An invitation that's sent again belongs to whoever sent it last. Changing the role of someone who is invited doesn't count as sending it.
- The board's banner looks like a warning whenever a line is disrupted, and is green otherwise.
- Times are shown and entered in the device's time zone.
- The sample can only be loaded while there are no lines.
