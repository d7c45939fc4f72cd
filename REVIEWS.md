# Reviews

## 2027-01-08, at 750a533

**No bug found.**

### What was tried

All of it was on the built page, in headless Chromium.

- 107 random sessions, of 2,675 steps in all, checked after each step against a solver written for this review. They added, edited, joined, loosened, withdrew, restored and deleted, chose starts, undid, redid and reloaded, with up to three clocks, open ends and other days. Every range, offset, order column, "Since start" cell and refusal agreed, and no chain had a needless link.
- Files that were cut short, empty, doubled, deeply nested, in UTF-16, or had a byte-order mark, a repeated key, a bad start or 200,000 statements. Labels that were blank, repeated, or looked like Markdown or HTML.
- Double clicks, Ctrl+Z in an open form, a deletion in another tab under a form or a preview, full storage, and killing the browser 0.2 s after a change.
- Three incidents of 200 events, 600 statements and 20 clocks, one with 400 refusals of 200 links each. Nothing took over about 3 s.
- The review on a phone's screen, and printed to PDF with and without a start. All the columns fit.

### For the owner to decide

Each of these was seen and could hurt a user, but none is counted as a bug. The likeliest come first.

1. **A time zone written as logs write it is read as minutes.** A clock's offset of `-0500` becomes "exactly 8 h 20 min behind", `+0530` "exactly 8 h 50 min ahead", and `-5` "exactly 5 min behind". The fields do say "minutes", and the clock shows the result. `-05:00` is declined. Should `-0500` be declined too?
2. **Choosing the start by keyboard can take several steps of Undo.** In the example, typing "Replica r" in the closed Start field chooses "Routes come back", then "Replica loses the primary", then "Replica reconnects". It takes three Undos to get back to no start. The ticket says that choosing is one step. Should these count as one choice?
3. **Two tabs that make a change in the same millisecond lose one of them.** With #3 withdrawn in one and #9 in the other, both said "Withdrew…", and only one withdrawal was kept, 12 times out of 12. It took a script to do it.
4. **A crash can lose saved changes without a word, if the site's storage was lately full.** Other data filled the storage and was then removed. A file was opened, a start chosen, and the browser killed. It came back with the storage full again, and the incident from before that file.
5. **With a title of 260 letters, "Save to a file" gives no file and no message.** One of 230 works. Chromium drops any download with so long a name.

README.md already names these gaps, and they behave as it says:

6. An incident of 201 events that the browser holds is saved to a file with no warning, and that file is then refused.
7. A save that can't be read gives way to the example. The warning goes at the next change, and the page offers no way to get the old text back.
8. Escape discards a half-filled form without asking.
9. One event labeled "Disk full; writes stall" reads as two under "Certainly after", and one labeled "Failover / restart" reads as a joined pair.
