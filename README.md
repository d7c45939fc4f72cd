# Two Outage Timelines Merged

A web page that turns two teams' accounts of an outage into one timeline. It narrows each event down from rough times and before-and-after statements, and explains where the accounts contradict each other. It has no server, and keeps your work in the browser.

It's written in Stet, whose pages are experimental. It has only been tried in Chromium.

    stet run --watch    # serves the page, and needs Node 22.15 or later
    stet prove
    stet test

## Using it

It opens on a made-up outage. **New incident** starts your own.

1. **Enter each account.** Give an event a time range, or a gap such as 5 to 10 min after another event, or no time yet. Its **+** adds more statements.
2. **Join** the events that both teams saw. Choose one in the chart to see what it could be, and point at a candidate to preview the effect. A preview moves nothing on the page but the bars, so one click or tap tries that pairing. That panel also traces the event's range and order back to their statements.
3. **Settle contradictions.** A refusal shows its chain, link by link. Withdraw a link, or loosen one, starting from the least change that opens the chain.
4. **Review** has the shared timeline, to copy as Markdown, download or print.

The browser holds one incident, so save it to a file to keep it or pass it on. Undo goes back 200 changes, until you reload or another tab makes a change. Saved changes outlast a crash of the browser, and a tab that has missed another's change catches up, and says that its own wasn't made. But see [Limits](#limits).

### Clocks that are off

Times are on the *reference clock*, unless you say that they were read from a named one. Add that under **Clocks**, and then choose it wherever you enter or edit a time. A statement is always shown as it was read, but every event's range is on the reference clock.

A clock's *offset* is how far ahead of the reference it reads. That's one amount for the whole incident, so **enter a clock that was reset as two clocks**, one for before and one for after.

An offset statement gives a lowest and a highest offset, with a minus sign for behind: `-2` and `3` mean from 2 min behind to 3 min ahead, and a time zone is exact, as in `-5h` to `-5h`. One end may be blank. It's numbered, refused, withdrawn and loosened as any statement is. A clock with none could be off by any amount, but its readings still fix the time between their events. Each clock shows the offsets that all the accepted statements allow, so a pairing can reveal how far off it was.

**An offset with no unit is in minutes,** so `-5` is 5 min behind, and `-500` is 8 h 20 min behind. One that could be a time zone as logs write it is declined: that's any with four digits or more, such as `+1000`, or with several that begin with 0, such as `-05`. Write `10h`, `-5h` or `5h 30m` instead, or `1000 min` if that's what you mean. A gap with no unit is always in minutes.

### Time since the start

In the review, choose one entry as the **Start**, or "No start" to clear it. The shared timeline, its Markdown and the printout then name it, and have a "Since start" column after "When". The start's row says "start". Every other row has the range of how long after the start that event happened, worded as an offset is: "1 to 2 min after", "exactly 30 s before", "same time" or "unknown". That can be tighter than the two rows' times suggest, since it uses all that the accepted statements say.

The start isn't a statement, and changes no statement, range, offset or order. It stays with the entry that you chose, through joining and parting, until you change it, clear it or delete that entry. Saves and files keep it.

Each choice from the open list is one step of Undo. So is all that you type or arrow through in the closed field, until you leave it or make any other change, Undo and Redo included. That's a step even if you end where you began.

### Limits

- If two tabs save within a few milliseconds of each other, one's change can be lost, with no message.
- A crash soon after the site's storage was full can lose changes too, even if room had been made.
- A label that's written right to left, as in Hebrew, can put the figure after it out of place on the page, as in "5 NAME to 10 min after". The Markdown's text is in the right order.
- A title that ends in " #" can lose that "#" when the Markdown is rendered.

## The rules, and what's proved

An *entry* is an event as one team tells it. A statement's *standing* is accepted, refused or withdrawn. A *schedule* gives every event an exact time and every clock one offset, and it's *possible* if all the accepted statements are true of it.

The rules in these tables are proved in site/src, most of them in rules/. The proofs start from the statements as they're stored, and end at the answers. **Reading what you type, and wording and drawing the answers, are only tested.**

| Order and ranges | Where |
|-|-|
| One event precedes another, which the chart calls "before", exactly when it's earlier in every possible schedule. | `Timeline.precedes`, `order` |
| Otherwise the chart's verdict is "same time" if neither can be earlier, "either way" if both can, and "not after" or "not before" if just one can. | `order` |
| "Certainly after" has only events that precede this one, with none known to come between. Whatever else precedes it precedes one of those. | `just_before` |
| "No certain order with" has exactly the events that could be earlier than this one, and could be later. | `unordered_with` |
| "Also certain" has exactly the other events whose verdict is "same time", "not before" or "not after". | `also_certain` |
| A range is exact: no possible schedule falls outside it, and each of its ends is possible. That goes for an event's time, a clock's offset and a time since the start. | `Timeline.range`, `offsets`, `since` |
| A time since the start is wholly after it, or wholly before, exactly when that order is forced. It's never wider than you'd get by subtracting the two events' ranges. | `since_agrees_with_the_review` |
| An end of a range is open exactly when the statements allow it to be some 15,000 years out. | `open_ends_are_unbounded`, `open_offsets_are_unbounded`, `open_times_since_are_unbounded` |
| Two accepted readings from one clock keep their order and the least time between them, however far off the clock is. | `readings_keep_their_distance` |
| A reading is corrected by its clock's accepted offsets, so a clock that's ahead puts the event earlier than it read. | `a_reading_is_corrected` |
| Each entry is in exactly one row, with just the entries that accepted pairings join it to. They share its range, its order and its time since the start. A clock has no row. | `merge`, `joined_entries_agree` |
| No row is below one that it precedes, or that it's "not after". | `merge` |
| No two entries have the same name, even apart from case, spacing and invisible characters. Each name begins with its entry's label. | `entry_names` |

| Changes | Where |
|-|-|
| A pairing, a new statement, a restored one or a new wording of a refused one is refused exactly if it would leave no schedule possible, and no other statement changes. So the timeline is never impossible. | `Incident.join`, `state`, `amend`, `accept` |
| An edit of an accepted statement is turned away exactly if it would leave no schedule possible, and then changes nothing. No edit turns an accepted statement into a refused one. | `Incident.amend` |
| An edit that isn't turned away takes the place of the old wording. A withdrawn statement stays withdrawn, and an edit of the source alone changes nothing else. | `Incident.amend` |
| Withdrawing a statement gives exactly the ranges, offsets and order of the incident without it. It never narrows an event's range or a clock's, adds an order or changes another statement. | `Incident.withdraw`, revisions.stet |
| Deleting a statement changes no other. Deleting an event takes just the statements that mention it, and the rest keep their standing and their meaning. | `Incident.erase`, `remove_entry` |
| Deleting a clock is declined exactly if a time of any standing is read from it. Then nothing changes, and just those statements are cited. Otherwise it takes just its offset statements, and the rest keep their standing and their meaning. | `Incident.remove_clock`, `readings` |
| Choosing, changing or clearing the start changes nothing else in the incident, and no range, offset or order. | `Incident.set_start` |
| Deleting an entry clears the start exactly if it's that entry, and otherwise leaves it with the same one. Adding an entry, adding or deleting a clock, and every change to a statement or a pairing leave it alone. | `Incident.remove_entry`, and each of those changes |
| Opening a file keeps its start and its statements. The one change is that an accepted statement is refused, exactly if the accepted ones above it rule it out. | `Incident.read`, `Timeline.new` |
| A file over 200 events, 600 statements or 20 clocks, or with a clock's name blank or repeated, is refused before its timeline is worked out. Any other that can be read opens, unless an unknown field is found in it. Reading its JSON and finding unknown fields are only tested. | `read_file` |
| No change takes the incident past those limits, or further past one. This doesn't cover Undo, Redo or another tab's save. | `take_step`, in desk.stet |

| Files' names | Where |
|-|-|
| Every file that the page gives is named with at most 215 bytes, which aren't just dots and blanks, and then its ending. A title that's such a name is used whole. Any other gives its beginning, or "incident". | `download`, `stem_for` |

| Explanations | Where |
|-|-|
| A statement that doesn't fit has a chain of accepted statements that rule it out by themselves, and none is cited twice. | `conflict`, `conflict_at` |
| The amount that it conflicts by is how far the nearest possible schedule misses it. | `conflict` |
| A refusal has two arguments, "On the one hand" and "On the other". Together they have every link of the chain, each once. | `Dilemma.of` |
| Each "So…" follows from the statements cited so far in its argument, on the clock that it names. | `a_refusal_is_explained` |
| Both arguments end at the same event, or at the same offset if an offset statement is refused. They disagree by just the amount of the conflict. | `a_refusal_is_explained` |
| The reasons for an event's earliest time, its latest time or its least distance from another follow from the accepted statements that they cite, and arrive at that figure. | `why_no_earlier`, `why_no_later` |
| A suggested loosening still allows all that the statement did, and moves only the end of it that the chain uses. That it moves far enough, and no further, is only tested. | `loosened` |
| Working out a refusal's explanation can't panic, which means stopping with an internal error. Nor can a bad index or an overflow stop this project's code from wording and drawing it. | each `never panics` and `must only panic explicitly` |

### Where the proofs stop

- They're about schedules in whole seconds that span less than some 30,000 years, which stands in for "no limit". So the rules about open ends, arguments and reasons are proved for up to 5,000 entries and clocks, far more than an incident may have.
- They take the meaning of a statement from `Fact.holds`, of a "So…" from `Upshot.holds`, and of "the same name" from `look`.
- Most don't rule out a panic. The rule that does leaves out Stet's dialog, the list of statements beside a refusal, and running out of memory or stack.
- The rules about changes suppose that the accepted statements could all be true beforehand. That's proved of a blank incident, of an opened file, and after each of those changes. That the page holds no other kind of incident is only tested.
- The rule that no change passes a limit rests on Stet's experimental model of a page's state.
- That the page passes a rule an entry, a clock or a statement that exists is checked at run time.

### What's only tested

- that each button calls the right rule, and that the chart and the review show its answers
- that a chain, or the reasons for a range or an order, has no needless link
- reading and writing times, gaps and offsets, declining an offset that could be a time zone, the wording, and the Markdown
- that no label, name or source changes the Markdown around it, as judged by a small reader of CommonMark in the tests, and by no real renderer
- what a form says a statement would do, the preview of a pairing, and the notes on what a change moved
- that the forms decline a clock's name that's blank or taken, and that a file is refused if it lacks a clock that it uses, or the entry that's its start
- which row says "start", that renaming keeps the start, and that clearing it leaves the review, its Markdown and the file as they were
- which choices of a start share a step of Undo
- that adding or deleting a clock moves no other range
- that the example's file from before there were clocks is read, written and reviewed as it was then
- that an edit that's turned away, a refused file and a declined addition leave the open incident, its save and Undo as they were
- the phrases under "Also certain", and the order of the names in a cell
- that a long title is cut between whole characters, and as late as it can be
- the outlines without pairings, the drawing, saving, files and undo
- that a preview moves no candidate, at widths from 320 to 1,400 px, and that a click or a tap tries the pairing that it's on
- that the review never draws a preview, and that a menu closes when its row may have moved

Three tests compare the code with a search of every schedule, which has its own idea of what a statement means. rules/brute_force.tests has four events and two clocks within a closed range. rules/model.tests has three events that may have open ends or no time, both with two such clocks and with none, and makes every kind of change, the start's among them, to a file that may contradict itself. commands.tests makes such changes on the page, by clicking and typing.

No test kills the browser. One checks that a change goes to the storage that outlasts a crash, and the crash itself was tried by hand. So was the length of name that Chromium will save, since a test's browser takes any.

## Choices where the brief is silent

- A range includes both its ends, and 14:05 means 14:05:00. So ranges that only touch force no order. "After", with no least gap, means at least a second after.
- Another day is written as `00:10 +1d` or `23:50 -1d`, up to 999 days away. An offset may run to 999 days too.
- A clock is never an event. It has no row, can't be joined, and is in no order column.
- A clock's name can't be blank, or the same as another named clock's, judged as labels are. A file that breaks this is refused.
- The reference clock has no name, so it takes none from the others. A clock may share its name with an event, and is told apart by its icon.
- An offset's sign covers all of it, so `-5h 30m` is 5 h 30 min behind. A `+` is allowed. An edit can't move an offset statement to another clock.
- A clock's range isn't traced to its statements, as an event's is. A refusal draws its bars only for the times, or only for the offsets if it's an offset statement that's refused.
- A clock can't be deleted while a time of any standing is read from it. Otherwise it goes with its offset statements.
- A time since the start that's open on one side is worded as such an offset is: "not before", "not after", or "at most 1 min before, or any amount after". An event that's at the same time as the start, but isn't joined to it, says "same time".
- The sentence that names the start names the chosen entry alone, even if it's joined to others.
- Choosing a start is a change like any other, so it ends the chart's "was…" notes on what the last change moved.
- A printout with a start has its table in smaller type, so that seven columns fit.
- A file whose start isn't one of its entries is refused, with the general message. So is one with a statement that uses a clock that it lacks.
- Any statement that doesn't fit is refused, as a pairing is. It stays on the record with no effect. It's never accepted unasked, since withdrawing its opponent could then narrow a range. Changing what it says counts as asking.
- An edit or a loosening of an accepted statement isn't saved if it doesn't fit. The form stays open, and says what it conflicts with. To put that wording on the record, withdraw the statement first.
- An incident may have 200 events, 600 statements and 20 clocks. Two joined entries count as two events, and statements of every kind and standing count, offsets among them. A file over any limit is refused, and nothing can be added past one. An event or a clock and its first statement are added together or not at all, and trying a recorded pairing again adds nothing.
- A larger incident that the browser already holds still opens, and can be edited and cut down. Cut it down before saving it to a file, or that file won't open.
- A file with an unknown field, at any depth, is refused, with a message that names the field. If there are several, they're named one at a time. An end of a range or an offset, a gap's `most`, a time's `clock`, the list of `clocks`, the `start`, a `source` and a `standing` may be left out. In the browser's own save, an unknown field is skipped.
- A saved file and a downloaded review are named after the title, with as many whole characters as fit in 215 bytes. That leaves room for what a browser adds to a name. If those are only dots, spaces or invisible characters, the name is "incident". The browser replaces any that a name can't have, such as `/`. The title inside is always whole.
- A file with no named clocks and no start is written just as it was before there were any. One with either is refused by a version of the page from before then.
- If several chains stand in a statement's way, they're shown one at a time.
- Any two entries can be joined, even from one account.
- Statements are numbered by position. Withdrawing one keeps the numbers, and deleting one renumbers those after it.
- A label that both teams use is shown with its team. The forms refuse one that its account already has. If a file repeats one, it's shown with a number.
- A label may contain " / " or "; ", though the review's cells use those between names.
- In the Markdown, an address in a source is written whole, between `<` and `>`. It runs from `http://` or `https://` to the next white space, angle bracket or the source's end, less one final comma or full stop. A control character ends it too, since Markdown would otherwise read what's in it as markup. All other text is escaped, even an address in a label or a name.
- A half-filled form isn't kept. It's lost to Escape, a reload, or a change in another tab.
- A save that can't be read isn't offered as a download. The page says so and opens the example. At the next change, that text moves to the browser's key `incident.unread`, which the page never shows.

## The code

In site/src, rules/ has the reasoning and its proofs, and words/ reads and writes text. desk.stet and attention.stet hold the state, commands.stet changes it, and views/ draws it. downloads.stet gives files.

It uses Stet's look, icons, dialogs, toasts, tabs, menus, tooltips, shortcuts, file button, undo and data table. It leaves out these parts:
- combobox, since a plain select can group a few dozen events by team, and list 20 clocks
- extra/panes, since the page scrolls as one document, and stacks on a phone
- extra/zoomable, which would enlarge the chart's labels along with its time axis
