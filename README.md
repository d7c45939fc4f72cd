# Two Outage Timelines Merged

After an outage, two teams often remember it differently. This web page turns their accounts into one timeline for the review. You enter rough times, and statements such as "5 to 10 min after the restart". The page narrows down when each event happened, and explains where the accounts contradict each other. It has no server, and keeps your work in the browser.

To start it, you need Stet and Node 22.15 or later. Run this in the project's folder, and open the address that it prints:

    stet run --watch

Stet's pages are experimental, and this one has only been tried in Chromium.

## A first timeline

The page opens on a made-up outage. Choose **New incident**, give it a title, and choose **Save**.

1. **Enter each account,** with **Add Network event** and **Add Database event**. For the second event, choose **Before or after**. An event can also wait for its time, and its **+** adds more statements.

   | Statement | Team | What happened | When |
   |-|-|-|-|
   | #1 | Network | Switch restarts | 14:00 to 14:10 |
   | #2 | Network | Routes return | 5 to 10 min after Switch restarts |
   | #3 | Database | Replica drops | 14:06 to 14:12 |
   | #4 | Database | Replica reconnects | 14:22 to 14:25 |

2. **Join what both teams saw.** Choose **Join two events**, and join "Switch restarts" to "Replica drops". They're now at 14:06–14:10, which puts "Routes return" at 14:11–14:20.
3. **Meet a contradiction.** Join "Routes return" to "Replica reconnects". That's refused as #6, since it conflicts with #1, #2 and #4 by 2 min. The page shows why, link by link: the event would have to be at 14:22 or later, and also at 14:20 or earlier.
4. **Settle it** by withdrawing or loosening a link. Choose **Loosen…** beside #2, and the form suggests 5 to 12 min. Choose **Save**, and then **Accept it**.
5. **Open Review** for the shared timeline, which you can copy as Markdown, download or print.

   | When | What happened | Told by | Certainly after | Also certain | No certain order with |
   |-|-|-|-|-|-|
   | 14:10 | Switch restarts / Replica drops | Network and Database | — | — | — |
   | 14:22 | Routes return / Replica reconnects | Network and Database | Switch restarts / Replica drops | — | — |

Choose any event in the chart to trace its range and order back to their statements, and to see which events it could be joined to. The browser holds one incident, so use **Save to a file**, in the menu at the top, to keep it or pass it on.

## What's proved, and what's only tested

An *entry* is an event as one team tells it, and a *pairing* is a statement that joins two entries. A statement's *standing* is accepted, refused or withdrawn. A *schedule* gives every event an exact time and every clock one offset, and it's *possible* if all the accepted statements are true of it.

The three rules in SPEC.md are proved, by the claims of the functions in parentheses.

1. **One event is said to precede another exactly when the accepted statements force it,** which means that it's earlier in every possible schedule (`Timeline.precedes`, `order`).
2. **A pairing is refused exactly if it would leave no schedule possible,** and no other statement changes. The refusal has a chain of accepted statements that rule it out by themselves, and cites none twice (`Incident.join`, `conflict`, `conflict_at`).
3. **Withdrawing a statement gives exactly the ranges, offsets and order of the incident without it.** It never narrows a range, adds an order or changes another statement (`Incident.withdraw`).

The other proved rules are [below](#the-rules), each with its subject, in the lists headed **Proved**. **Whatever isn't in those lists is only tested.** The proofs start from the statements as they're stored, and end at the answers. So reading what you type, calling the right rule from each button, wording and drawing the answers, saving and Undo all rest on tests.

The proofs have these bounds:

- They're about schedules in whole seconds that span less than some 30,000 years, which stands in for "no limit". So the rules about open ends, arguments and reasons are proved for up to 5,000 entries and clocks.
- They take the meaning of a statement from `Fact.holds`, of a "So…" from `Upshot.holds`, and of "the same name" from `look`.
- The rules about changes suppose that the accepted statements could all be true beforehand. That's proved of a blank incident, of an opened file, and after each of those changes. That the page holds no other kind of incident is only tested.
- Most don't rule out a panic, which means stopping with an internal error. That the page passes a rule an entry, a clock or a statement that exists is checked at run time.

Three tests compare the code with a search of every schedule, which has its own idea of what a statement means. rules/brute_force.tests has four events and two clocks. rules/model.tests makes every kind of change to three events, whose ends may be open, and commands.tests makes those changes by clicking and typing. The Markdown is judged by a small reader of CommonMark in the tests, and by no real renderer. A crash of the browser, and the longest name that Chromium will save, were only tried by hand.

## The rules

### Times, ranges and order

- A range includes both its ends, and 14:05 means 14:05:00, so ranges that only touch force no order. "After", with no least gap, means at least a second after.
- Another day is written as `00:10 +1d` or `23:50 -1d`, up to 999 days away. A gap with no unit is in minutes.
- The chart outlines each range as it would be without pairings, and notes what the last change moved, as in "was 14:14–14:20".

**Proved:**
- A range is exact: no possible schedule falls outside it, and each of its ends is possible. That goes for an event's time, a clock's offset and a time since the start (`Timeline.range`, `offsets`, `since`). An end is open exactly when the statements allow it to be some 15,000 years out (the three `open_…_are_unbounded` proofs).
- Where neither of two events precedes the other, the verdict is "same time" if neither can be earlier, "either way" if both can, and "not after" or "not before" if just one can (`order`).
- The reasons for an event's earliest time, its latest time or its least distance from another follow from the accepted statements that they cite, and arrive at that figure (`why_no_earlier`, `why_no_later`).

### Events and pairings

- The forms decline a label that its account already has. A label that both teams use is shown with its team, and one that a file repeats is shown with a number.
- Any two entries can be joined, even from one account.
- Pointing at a candidate previews its pairing. That moves nothing on the page but the bars, so one click or tap tries that pairing. The review never draws a preview.

**Proved:**
- No two entries have the same name, even apart from case, spacing and invisible characters. Each name begins with its entry's label (`entry_names`).
- Trying a recorded pairing again adds no statement (`Incident.join`).
- Deleting an event takes just the statements that mention it, and the rest keep their standing and their meaning (`Incident.remove_entry`).

### Statements

- A refused statement stays on the record, with no effect. It's never accepted unasked, since withdrawing its opponent could then narrow a range. Changing what it says counts as asking.
- A form says what its statement would do. If an edit or a loosening is turned away, the form stays open, and says what it conflicts with. To put that wording on the record, withdraw the statement first.
- Statements are numbered by position. Withdrawing one keeps the numbers, and deleting one renumbers those after it.

**Proved:**
- A new statement, a restored one or a new wording of a refused one is refused just as a pairing is, with such a chain. So the timeline is never impossible (`Incident.state`, `accept`, `amend`).
- An edit of an accepted statement is turned away exactly if it would leave no schedule possible, and then changes nothing. Any other edit takes the place of the old wording. An accepted statement stays accepted, a withdrawn one stays withdrawn, and an edit of the source alone changes nothing else (`Incident.amend`).
- Deleting a statement changes no other (`Incident.erase`).

### Contradictions

- If several chains stand in a statement's way, they're shown one at a time. No chain has a needless link, and nor do the reasons for a range or an order.
- A suggested loosening is the least change that opens the chain.
- A refusal draws its bars only for the times, or only for the offsets if it's an offset statement that's refused.

**Proved:**
- The amount that a statement conflicts by is how far the nearest possible schedule misses it (`conflict`).
- A refusal has two arguments, "On the one hand" and "On the other", which together have each link once (`Dilemma.of`). Each "So…" follows from the statements cited so far in its argument, on the clock that it names. Both arguments end at the same event, or at the same offset if an offset statement is refused, and disagree by just the amount of the conflict (`a_refusal_is_explained`).
- A suggested loosening still allows all that the statement did, and moves only the end that the chain uses (`loosened`).
- Working out an explanation can't panic, and no bad index or overflow can stop its wording and drawing (each `never panics` and `must only panic explicitly`). That leaves out Stet's dialog, the list of statements beside a refusal, and running out of memory or stack.

### Clocks that are off

Times are on the *reference clock*, unless you say that they were read from a named one. Add that under **Clocks**, and then choose it wherever you enter or edit a time. A statement is shown as it was read, but every event's range is on the reference clock.

- A clock's *offset* is how far ahead of the reference it reads. That's one amount for the whole incident, so **enter a clock that was reset as two clocks**.
- An offset statement gives a lowest and a highest offset, of up to 999 days, and one may be blank. So `-2` and `3` mean from 2 min behind to 3 min ahead, and a time zone is exact, as in `-5h` to `-5h`. A `+` is allowed, and a sign covers the whole amount, so `-5h 30m` is 5 h 30 min behind.
- **An offset with no unit is in minutes,** so `-500` is 8 h 20 min behind. One that could be a time zone as logs write it is declined: that's any with four digits or more, such as `+1000`, or with several that begin with 0, such as `-05`. Write `10h`, `-5h` or `1000 min` instead.
- An offset statement is numbered, refused, withdrawn and loosened as any statement is, and an edit can't move it to another clock. A clock with none could be off by any amount.
- Each clock shows the offsets that all the accepted statements allow, so a pairing can reveal how far off it was. They aren't traced to their statements. Adding or deleting a clock moves no other range.
- A clock's name can't be blank, or the same as another named clock's, judged as labels are. The reference clock takes no name from the others.
- A clock is never an event, so it can't be joined, and is in no order column. It may share an event's name, and is told apart by its icon.

**Proved:**
- A reading is corrected by its clock's accepted offsets, so a clock that's ahead puts the event earlier than it read (`a_reading_is_corrected`).
- Two accepted readings from one clock keep their order and the least time between them, however far off the clock is (`readings_keep_their_distance`).
- Deleting a clock is declined exactly if a time of any standing is read from it. Then nothing changes, and just those statements are cited. Otherwise it takes just its offset statements, and the rest keep their standing and their meaning (`Incident.remove_clock`, `readings`).

### The review and its Markdown

- A cell lists its events in the rows' order. A label may contain " / " or "; ", though the cells use those between names.
- In the Markdown, an address in a source is written whole, between `<` and `>`. It runs from `http://` or `https://` to the next white space, angle bracket, control character or the source's end, less one final comma or full stop.
- All other text is escaped, even an address in a label or a name, so that no label, name or source changes the Markdown around it.

**Proved:**
- Each entry is in exactly one row, with just the entries that accepted pairings join it to, and a clock has no row. Joined entries share their range, their order and their time since the start. No row is below one that it precedes, or that it's "not after" (`merge`, `joined_entries_agree`).
- "Certainly after" has only events that precede this one, with none known to come between. Whatever else precedes it precedes one of those (`just_before`).
- "Also certain" has exactly the other events whose verdict is "same time", "not before" or "not after" (`also_certain`). "No certain order with" has exactly those that could be earlier and could be later (`unordered_with`).

### Time since the start

In the review, choose one entry as the **Start**, or "No start" to clear it. The shared timeline, its Markdown and the printout then have a "Since start" column after "When", and name that entry alone, even if it's joined to others. The printout's table is in smaller type, so that it fits.

- The start's row says "start". Every other row says how long after the start it happened, worded as an offset is: "1 to 2 min after", "exactly 30 s before", "same time", "not before", "not after", "at most 1 min before, or any amount after" or "unknown". That can be tighter than the rows' times suggest.
- Renaming keeps the start, and so do saves and files. Clearing it leaves no trace in the review, the Markdown or the file.
- The start isn't a statement. But choosing one is a change, so it ends the chart's "was…" notes.
- Each choice from the open list is one step of Undo. So is all that you type or arrow through in the closed field, until you leave it or make any other change, Undo and Redo included. That's a step even if you end where you began.

**Proved:**
- A time since the start is wholly after it, or wholly before, exactly when that order is forced. It's never wider than you'd get by subtracting the two events' ranges (`since_agrees_with_the_review`).
- Choosing, changing or clearing the start changes nothing else in the incident, and no range, offset or order (`Incident.set_start`).
- Deleting an entry clears the start exactly if it's that entry. The start stays with its entry through any other deletion, any addition, and every change to a statement or a pairing (`Incident.remove_entry`, and each of those changes).

### Saves and Undo

- The browser saves each change, and what it has saved outlasts a crash. A tab that has missed another's change catches up, and says that its own wasn't made.
- **Files and saves that earlier versions of the page wrote must still open.**
- Undo goes back 200 changes, until you reload or another tab makes a change. An edit that's turned away, a refused file and a declined addition leave the incident, its save and Undo as they were.
- A half-filled form is lost to Escape, a reload, or a change in another tab. A menu closes when its row may have moved.
- If a save can't be read, the page says so, opens the example, and offers no download of the save. At the next change, that text moves to the browser's key `incident.unread`, which the page never shows.

### Files

- A file with an unknown field, at any depth, is refused, with a message that names one such field. In the browser's own save, an unknown field is skipped.
- An end of a range or an offset, a gap's `most`, a time's `clock`, the list of `clocks`, the `start`, a `source` and a `standing` may be left out. The page leaves out `clocks` and `start` if there are none, since a version from before it had them refuses them.
- A file that lacks a clock that it uses, or the entry that's its start, is refused with the general message.
- A saved file and a downloaded review are named after the title. A long one is cut between whole characters, as late as it can be, though the title inside is always whole. If that leaves only dots, blanks or invisible characters, the name is "incident". The browser replaces any character that a name can't have, such as `/`.

**Proved:**
- A file that's over a size limit, or has a clock's name blank or repeated, is refused before its timeline is worked out. Any other that can be read opens, unless an unknown field is found in it (`read_file`). Reading its JSON and finding unknown fields are only tested.
- Opening a file keeps its start and its statements. The one change is that an accepted statement is refused, exactly if the accepted ones above it rule it out (`Incident.read`, `Timeline.new`).
- Every file that the page gives is named with at most 215 bytes, which aren't just dots, blanks and invisible characters, and then its ending. A title that's such a name is used whole, and any other gives its beginning, or "incident" (`download`, `stem_for`).

### Size limits

- An incident may have 200 events, 600 statements and 20 clocks. Two joined entries count as two, and statements of every kind and standing count. An event or a clock and its first statement are added together or not at all.
- A larger incident that the browser already holds still opens, and can be edited and cut down. Cut it down before saving it to a file, or that file won't open.

**Proved:**
- No change takes the incident past a limit, or further past one (`take_step`). This rests on Stet's experimental model of a page's state, and doesn't cover Undo, Redo or another tab's save.

## Known limits

- If two tabs save within a few milliseconds of each other, one's change can be lost, with no message.
- A crash soon after the site's storage was full can lose changes too, even if room had been made.
- A label that's written right to left, as in Hebrew, can put the figure after it out of place on the page, as in "5 NAME to 10 min after". The Markdown's text is in the right order.
- A title that ends in " #" can lose that "#" when the Markdown is rendered.

## The code

`stet prove` checks the proofs, and `stet test` runs the tests, some of which need Chromium. The code is in site/src.

| Where | What it does |
|-|-|
| rules/ | It does the reasoning, and has most of the proofs. |
| words/ | It reads what's typed, and writes the phrases, the review and the Markdown. |
| desk.stet | It holds the open incident. store.stet saves that, history.stet has its steps for Undo, and last_change.stet knows what just moved. |
| attention.stet | It holds what's selected, previewed or open. |
| commands.stet | It makes each edit, and says what came of it. |
| views/ | It draws the page, and gives files through downloads.stet. |
| helpers.tests | It has the steps that the page tests share. |

The page uses Stet's look, icons, dialogs, toasts, tabs, menus, tooltips, shortcuts, file button, undo and data table. It leaves out these parts:
- combobox, since a plain select can group a few dozen events by team, and list 20 clocks
- extra/panes, since the page scrolls as one document, and stacks on a phone
- extra/zoomable, which would enlarge the chart's labels along with its time axis
