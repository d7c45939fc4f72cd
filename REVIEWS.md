# Reviews

## 2027-01-08, at 750a533

**No bug found.**

### What was tried

All of it was on the built page, in headless Chromium.

- 107 random sessions, of 2,675 steps in all, checked after each step against a solver written for this review. They added, edited, joined, loosened, withdrew, restored and deleted, chose starts, undid, redid and reloaded, with up to three clocks, open ends and other days. Every range, offset, order column, "Since start" cell and refusal agreed, and no chain had a needless link.
- Files that were cut short, empty, doubled, deeply nested, in UTF-16, or had a byte-order mark, a repeated key, a bad start or 200,000 statements. Labels that were blank, repeated, or looked like Markdown or HTML.
- Double clicks, Ctrl+Z in an open form, a deletion in another tab under a form or a preview, full storage, and killing the browser 0.2 s after a change.
- Three incidents of 200 events, 600 statements and 20 clocks, one with 400 refusals of 200 links each. Nothing took over about 3 s.
- The review on a phone's screen, and printed to PDF with and without a start. All the columns fit.

### For the owner to decide

Each of these was seen and could hurt a user, but none is counted as a bug. The likeliest come first.

1. **A time zone written as logs write it is read as minutes.** A clock's offset of `-0500` becomes "exactly 8 h 20 min behind", `+0530` "exactly 8 h 50 min ahead", and `-5` "exactly 5 min behind". The fields do say "minutes", and the clock shows the result. `-05:00` is declined. Should `-0500` be declined too?
2. **Choosing the start by keyboard can take several steps of Undo.** In the example, typing "Replica r" in the closed Start field chooses "Routes come back", then "Replica loses the primary", then "Replica reconnects". It takes three Undos to get back to no start. The ticket says that choosing is one step. Should these count as one choice?
3. **Two tabs that make a change in the same millisecond lose one of them.** With #3 withdrawn in one and #9 in the other, both said "Withdrew…", and only one withdrawal was kept, 12 times out of 12. It took a script to do it.
4. **A crash can lose saved changes without a word, if the site's storage was lately full.** Other data filled the storage and was then removed. A file was opened, a start chosen, and the browser killed. It came back with the storage full again, and the incident from before that file.
5. **With a title of 260 letters, "Save to a file" gives no file and no message.** One of 230 works. Chromium drops any download with so long a name.

README.md already names these gaps, and they behave as it says:

6. An incident of 201 events that the browser holds is saved to a file with no warning, and that file is then refused.
7. A save that can't be read gives way to the example. The warning goes at the next change, and the page offers no way to get the old text back.
8. Escape discards a half-filled form without asking.
9. One event labeled "Disk full; writes stall" reads as two under "Certainly after", and one labeled "Failover / restart" reads as a joined pair.

## 2027-01-08, a second review, at 76dfaf6

**One bug found.**

### Bug: in a narrow window, clicking one candidate can join another

- **Input.** Use a window of 960 by 1000, as on half of a laptop's screen. In the example, edit #8 to 14:05:30–14:07:30, and reload. Choose "Failover to the standby" in the chart, and scroll until its candidates are in the middle of the window. Rest the mouse on "Traffic surges to site B", and click without moving it.
- **The right answer.** Those two events are joined, at 14:16:30–14:19:30. That's the pairing that she pointed at, and README.md says that pointing only previews it.
- **What it did.** The candidates jumped up and down under the still mouse. Of 20 clicks, **5 joined the failover to "Routes come back"**, 11 did nothing, and 4 were right. The wrong pairing is accepted and saved, and puts the failover at 14:14–14:17:30. Both pairings give the same message, "Joined. 4 ranges changed.", so nothing warns her. Undo takes it back, if she notices.
- **By touch,** at 820 by 1180 and at 390 by 844, the first tap on that candidate moved it and joined nothing, every time. A second tap, on the same spot, joined the right one.
- **Where else.** The wrong pairing was also made at a width of 1023, but not in five tries each at 720 and 1024. With the example unedited, every try was right. With all its times ten hours later, so that they have `+1d` and no seconds, taps at 820 and clicks at 960 were lost too.

### What was tried

All of it was on the built page, in headless Chromium, and all but the bug and the list below was right.

- The sentences and drawings that are only tested, read back from the page and checked by a solver written for this review. In 181 random incidents, that was 4,138 "So…" lines, 986 reasons for a range or an order, 301 refusals, 445 previews and 3,462 bars and outlines. Each of 251 suggested loosenings opened its chain, and a second less wouldn't have. Their "was…" notes and their counts of what moved were right too.
- Choosing candidates by mouse and by touch, at widths from 390 to 1400.
- A tab that was frozen, or brought back by the Back button, after another tab's change. Storage that the browser denies. Opening one file twice, and after cancelling. 205 changes, of which Undo took back 200.
- Times as other tools write them, such as `2:05 pm`, `14:05Z` and `14:05-05`, which are all declined. Titles that are awkward as file names, and labels with control characters or half an emoji.
- Printing on A4 in dark mode, and with wide margins and the longest times. A review of 200 rows, whose table and Markdown agree cell for cell.

### For the owner to decide

These were seen, but aren't counted as bugs. The numbers go on from the list above.

10. **A link given as a source gains backslashes in the Markdown.** `https://grafana.example/d/net_core?from=1&to=2` is written with `net\_core` and `1\&to`. That's sound Markdown, but the address is wrong if it's copied from the text, and may be where a renderer links bare addresses. No renderer was tried. Should addresses be left whole?
11. **A label in Hebrew scrambles the statement after it.** In the review, "“NAME” 5 to 10 min after…" is drawn with the 5 on the far side of the name, so that it reads "5 NAME to 10 min after…". The Markdown's text is in the right order. Should right-to-left labels be supported?

Item 5 comes sooner in other scripts: a title of 90 Japanese characters gives no file and no message, and one of 60 works.
