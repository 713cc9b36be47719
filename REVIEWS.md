# Reviews

## 2027-01-09, second review, at cb22225
**One bug was found.** This review looked where the one below didn't. All of it was on the built server, with the page in Chromium.

### Bug: renaming a stop loses a planner's unsaved changes to it, so the line is saved wrong
**Input.** Load the sample, and then, as one person in one tab:
1. Edit line 1, and untick "Can turn" at Lasipalatsi. Don't save.
2. Click Planning, then Stops, and rename Lasipalatsi to Mannerheimintie.
3. Edit line 1 again, and press "Save the line".
4. Report Erottaja–Ylioppilastalo.

**The right answer.** The box is still unticked in step 3, and line 1 then "Runs only Ooppera–Käpylä", as it does if another stop is renamed in step 2. NOTES.md says that a line's unsaved changes stay "until they save, cancel or discard them", and that a rename reaches a line "that's still being edited".

**What it did.** In step 3 the editor says "You typed this earlier, and it hasn't been saved", but the box is ticked again. The first press saves that, with no warning. Passengers are told that line 1 "Runs only Mannerheimintie–Käpylä", from a stop where the planner had said that it can't turn. A new tick is lost in the same way.

Other unsaved changes to line 1 go wrong too, when Erottaja is renamed to Bulevardi. These three happen both after going away to rename it, and when it's renamed elsewhere with the editor open. The first press of Save only says "this has changed since you opened it", and the second saves the wrong line.

| The unsaved change | The right line | What was saved |
|-|-|-|
| Add Iso Roobertinkatu just before Erottaja | Fredrikinkatu, Iso Roobertinkatu, Bulevardi | Fredrikinkatu, Bulevardi, Iso Roobertinkatu |
| Move Erottaja up one place | Viiskulma, Bulevardi, Fredrikinkatu | Viiskulma, Fredrikinkatu, Bulevardi |
| Remove Erottaja | Fredrikinkatu, Ylioppilastalo | Fredrikinkatu, Bulevardi, Ylioppilastalo |

With the editor open, ticking "Can turn" at a stop that's then renamed lists that stop twice, and says that it "was removed". "Keep mine" then gets "… is listed twice". A test in src/screens/editor.tests expects that refusal.

### What else I tried
- **The line editor:** 12 pairs of competing changes to one line, each with the editor open and with its draft brought back later. Apart from renames, each change was kept or asked about, unless its stop had left the line.
- **The desk:** a double click, a double tap and a held Enter on Undo, with another clearing sliding under the pointer. A half-typed report through Cancel, Escape, Back, a reload and an ended session. A report whose replies were lost for 45 seconds, and an update after "Start now".
- **Saved data:** upgrades from three earlier releases that I built, and going back to each. A journal that was cut short, changed or missing, and a second server on the same folder. Each opened with all of its data, or refused to start.
- **Accounts and mail:** a relay that refused some addresses, and one that was down over a restart. Odd addresses, a used link, a disabled invitee, ADMIN_EMAIL set to a member's address, a second session after a change of password, and a call from another site.
- **Screens and size:** the staff's screens at 320 px, and searches with other dashes and apostrophes. A search took under a second among 2,420 stops, and among 10,000 accounts.

### For the owner to decide
1. **A board that's open during an upgrade can freeze with no warning.** I upgraded from 4db3fdd under an open board. It said "This page is out of date. Please reload it", with a Dismiss button. A minute after that was pressed, it still showed one disrupted line of three, and no warning. Today's page does the same when its server is swapped for that release. Should it reload by itself, or keep the warning up as it does in an outage?
2. **The question before a clearing can go stale.** With two reports on a stretch, press Clear on one, while a colleague clears the other. Six seconds later it still says "The stretch stays closed until 1 other report is cleared", and "Clear it" reopens the track. The message afterward is right.
3. **Estimates go by the device's clock.** If that's an hour fast, an estimate that's 30 minutes away is "Taking longer than expected", and a controller's "15 min" button fills in a time 75 minutes away.
4. **In a high-contrast (forced colors) mode, no track is drawn between the stops.** The blockage's cross and the words still show.

## 2027-01-09, at ce8d000
**No bug was found.**

### What I tried
- **The built server,** against a model of my own: 1,500 random reports, partial clearings and undos, with three or four callers racing for each clearing and undo, and five kills. Just one caller won each race, nothing was lost, and every line was cut right.
- **Undo, on the desk:** a double click, a click while offline for 20 seconds and for 11 minutes, and a clearing and its undo while another controller had a dialog open on that report.
- **Times and text:** quick estimates in the hour that Helsinki's clocks repeat, a half-typed start, years from 27 to 275760, a forecast for the very minute of an estimate, markup and 300 emoji in a message, and stops' names with combining accents.
- **People:** visitors on the staff's routes, a controller demoted with the desk open, and two stale edits of one report or line. Also joining over an invitation, inviting an existing account, and disabling an admin whose invitation had expired.
- **Size:** with 20,000 clearings, the history and a restart each took under 0.3 s. With 30 lines of 100 stops and 200 long announcements, Chromium took 12 s to clear all 2,419 stretches at once, and 3 s to undo that.

### For the owner to decide
Each of these is as README.md or NOTES.md describes it, but could hurt someone.
1. **An undo can leave a line running over the blockage.** In the sample, report a car at Erottaja–Ylioppilastalo and clear it. A planner adds a stop between those two on line 6, which would have been refused before the clearing. The undo is accepted and cuts lines 1 and 3, but line 6 runs from end to end. The only sign is the desk's warning about shared rails. Should a cleared stretch stay on its lines for the ten minutes?
2. **Undoing part of a clearing splits the report for good.** Report Hakaniemi to Sörnäinen, clear Haapaniemi–Käenkuja, and undo that. Passengers now see two cards for one event, "Hakaniemi–Haapaniemi and 1 more" and "Haapaniemi–Käenkuja". Each has to be updated and cleared by itself, so one can be forgotten. Should they join up again when their details still match?
3. **The history shows a slip as a real clearing.** Report at 9:00, clear at 9:20, undo at once, and clear at 9:50. The history has two entries, of 19 and 49 minutes, for one closure, and doesn't say that the first was undone or by whom. This is NOTES.md's open question.
4. **A forecast can swing from all clear to closed for good.** With a car that's expected to clear by 10:00, the forecast for 10:05 says "All trams are running normally". At 10:01, if it's still there, even the forecast for September has three lines disrupted.

These you have already settled. I saw each again:
- A line runs on, with no warning, if it shares blocked rails but has four stops between, or a different stop between, or spells a stop "Sornainen" for "Sörnäinen". An apostrophe typed as ´ or ` also makes a separate stop.
- When the server hung, an open board went 35 seconds with no warning. When it was killed, the warning came in under 3.
- Anyone can join, and one passenger's script added 27 MB to the log in 20 seconds. Its writes were refused after 100,000, Stet's limit for a day, but the refusals are logged too. An admin could still report.
