# Reviews

## 2027-01-09, at ce8d000
**No bug was found.**

### What I tried
- **The built server,** against a model of my own: 1,500 random reports, partial clearings and undos, with three or four callers racing for each clearing and undo, and five kills. Just one caller won each race, nothing was lost, and every line was cut right.
- **Undo, on the desk:** a double click, a click while offline for 20 seconds and for 11 minutes, and a clearing and its undo while another controller had a dialog open on that report.
- **Times and text:** quick estimates in the hour that Helsinki's clocks repeat, a half-typed start, years from 27 to 275760, a forecast for the very minute of an estimate, markup and 300 emoji in a message, and stops' names with combining accents.
- **People:** visitors on the staff's routes, a controller demoted with the desk open, and two stale edits of one report or line. Also joining over an invitation, inviting an existing account, and disabling an admin whose invitation had expired.
- **Size:** with 20,000 clearings, the history and a restart each took under 0.3 s. With 30 lines of 100 stops and 200 long announcements, Chromium took 12 s to clear all 2,419 stretches at once, and 3 s to undo that.

### For the owner to decide
Each of these is as README.md or NOTES.md describes it, but could hurt someone.
1. **An undo can leave a line running over the blockage.** In the sample, report a car at Erottaja–Ylioppilastalo and clear it. A planner adds a stop between those two on line 6, which would have been refused before the clearing. The undo is accepted and cuts lines 1 and 3, but line 6 runs from end to end. The only sign is the desk's warning about shared rails. Should a cleared stretch stay on its lines for the ten minutes?
2. **Undoing part of a clearing splits the report for good.** Report Hakaniemi to Sörnäinen, clear Haapaniemi–Käenkuja, and undo that. Passengers now see two cards for one event, "Hakaniemi–Haapaniemi and 1 more" and "Haapaniemi–Käenkuja". Each has to be updated and cleared by itself, so one can be forgotten. Should they join up again when their details still match?
3. **The history shows a slip as a real clearing.** Report at 9:00, clear at 9:20, undo at once, and clear at 9:50. The history has two entries, of 19 and 49 minutes, for one closure, and doesn't say that the first was undone or by whom. This is NOTES.md's open question.
4. **A forecast can swing from all clear to closed for good.** With a car that's expected to clear by 10:00, the forecast for 10:05 says "All trams are running normally". At 10:01, if it's still there, even the forecast for September has three lines disrupted.

These you have already settled. I saw each again:
- A line runs on, with no warning, if it shares blocked rails but has four stops between, or a different stop between, or spells a stop "Sornainen" for "Sörnäinen". An apostrophe typed as ´ or ` also makes a separate stop.
- When the server hung, an open board went 35 seconds with no warning. When it was killed, the warning came in under 3.
- Anyone can join, and one passenger's script added 27 MB to the log in 20 seconds. Its writes were refused after 100,000, Stet's limit for a day, but the refusals are logged too. An admin could still report.
