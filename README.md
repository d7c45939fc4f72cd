# Two Outage Timelines Merged

A web page that turns two teams' accounts of an outage into one timeline. It narrows each event down from rough times and before-and-after statements, and explains where the accounts contradict each other. It has no server, and keeps your work in the browser.

It's written in Stet, whose pages are experimental. It has only been tried in Chromium.

    stet run --watch    # serves the page, and needs Node 22.15 or later
    stet prove
    stet test

## Using it

It opens on a made-up outage. **New incident** starts your own.

1. **Enter each account.** Give an event a time range, or a gap such as 5 to 10 min after another event, or no time yet. Its **+** adds more statements.
2. **Join** the events that both teams saw. Choose one in the chart to see what it could be, and point at a candidate to preview the effect. That panel also traces the event's range and order back to their statements.
3. **Settle contradictions.** A refusal shows its chain, link by link. Withdraw a link, or loosen one, starting from the least change that opens the chain.
4. **Review** has the shared timeline, to copy as Markdown, download or print.

The browser holds one incident, so save it to a file to keep it or pass it on. Undo goes back 200 changes, until you reload or another tab makes a change.

## The rules, and what's proved

A *schedule* gives every event an exact time, and it's *possible* if all the accepted statements are true of it. These are proved in site/src/rules, for any number of events and statements.

| Rule | Where |
|-|-|
| One event precedes another exactly when it's earlier in every possible schedule. | `Timeline.precedes`, `order` |
| A range covers the event's time in every possible schedule, and some possible schedule reaches each of its ends. | `Timeline.range` |
| When a pairing or any other statement is put forward, it's refused exactly if it would leave no schedule possible. So the timeline is never impossible. | `Timeline.fits`, `judged`, `some_schedule`, `restated` |
| Whatever doesn't fit has a chain of accepted statements that rule it out by themselves. | `conflict` |
| Withdrawing a statement gives exactly the ranges and order of the timeline without it. It never narrows a range, adds an order or changes another statement. | revisions.stet |
| A suggested loosening still allows all that the statement did. | `loosened` |
| No event is listed below one that it precedes. | `merge` |

The proofs are about schedules in whole seconds that span less than some 30,000 years, which stands in for "no limit". Most of them say nothing of a call that panics. They take the meaning of a statement from `Fact.holds`, and a test checks the outcome against a search of every schedule of small incidents.

These are only tested:
- that a chain has no needless link, and that a suggested loosening is the least that opens it
- the conclusion that's shown after each link, and showing a range's end as open
- grouping joined entries into one row, choosing the nearest events for "Certainly after", and deleting an event
- reading and writing times, the wording, and the report
- the page itself: that its buttons call the right rule, what it draws, saving, files and undo

## Choices where the brief is silent

- A range includes both its ends, and 14:05 means 14:05:00. So ranges that only touch force no order. "After", with no least gap, means at least a second after.
- Both teams are on one clock, with no time zones. Another day is written as `00:10 +1d` or `23:50 -1d`, up to 999 days away.
- Any statement that doesn't fit is refused, as a pairing is, and that includes an edit. It stays on the record with no effect. It's never accepted unasked, since withdrawing its opponent could then narrow a range.
- If several chains stand in a statement's way, they're shown one at a time.
- Any two entries can be joined, even from one account.
- Statements are numbered by position. Withdrawing one keeps the numbers, and deleting one renumbers those after it.
- There's no limit on size, but large incidents are slow. A change took about 0.1 s with 100 events, and 0.5 s with 200.

## The code

In site/src, rules/ has the reasoning and its proofs, and words/ reads and writes text. desk.stet and attention.stet hold the state, commands.stet changes it, and views/ draws it.

It uses Stet's look, icons, dialogs, toasts, tabs, menus, tooltips, shortcuts, file button, undo and data table. It leaves out these parts:
- combobox, since a plain select can group a few dozen events by team
- extra/panes, since the page scrolls as one document, and stacks on a phone
- extra/zoomable, which would enlarge the chart's labels along with its time axis
