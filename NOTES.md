# Notes

## Open questions
None.

## Rules that must always hold
1. Each account counts once, at the furthest step that any of its attempts reached.
2. An account only gets credit for steps that it took in order, within the time limit and with no forbidden event between them. One event never counts as two steps.
3. Those who continued and those who dropped out add up exactly to the previous step's count.
4. A group has exactly the accounts that I asked for, and paging through it shows each of them once.
5. My snapshot's answers don't change while others load events.
6. A batch of events is saved whole or not at all. Once it's confirmed it's never lost, unless its data is cut short from outside, and sending it again doesn't count it twice.
7. If there's no memory for my request, it's refused, and I keep my session, even if I send it slowly.
8. Nobody is written off too soon, or chased in vain. A dropout is lost exactly when no events after `ASOF` could take any attempt that it has begun to that step.
9. Pending and lost add up exactly to dropped. Each dropout is in just one of the two groups, and the counts are their sizes.
10. A funnel with `ASOF LATEST` has the same steps' lines and groups as one with the reported time written out.
11. `ASOF LATEST` hides nothing. `reached`, `dropped` and the times are those of the same funnel with no `ASOF`.
12. `unseen=` has exactly the funnel's names that no event in my snapshot has, whatever others load meanwhile.
13. A byte order mark never makes a new account or event name.

## Other rules
- Of two events at the same instant, the one that was loaded first comes first. So if times are in whole seconds and an export isn't in order, an account that took two steps in one second can count as a dropout.
- Events can't be removed, even if they were loaded by mistake.
- There's no sign-in, so whoever can connect from this machine may do everything.
- Loads may fill memory, and leave none for funnels.
- Times are kept to the microsecond, and finer digits are dropped. A day is always 24 hours, and a leap second is read as the second after it.
- Only a batch's name marks a repeat, and names are shared by all clients and never expire.
- A batch that got no reply may still be saved a moment later, so only sending it again says for sure that it's there.
- A forbidden event ends an attempt without undoing the steps before it, and the account can go on from a later repeat of the step before the gap. The events that satisfy the two steps aren't themselves between them.
- Of attempts that got equally far, the one that got there first is timed. Of those that got there at the same event, it's the one that began last, with its middle steps at their earliest.
- A repeat of step 1 is a new attempt, and only if it's in the period. So an account that's lost may still get through later by beginning again, and one whose only attempt met a forbidden event before step 2 is lost at once.
- Several steps can be taken at one instant, so an attempt with a microsecond left is pending however many steps it lacks.
- A time that's written after `ASOF` may be any time, and isn't compared with the clock or the newest event. One that's after the export's end takes it that nothing happened in between. Even the last instant of the year 9999 is taken to have time after it.
- `LATEST` is the time of the newest event in the session's snapshot. If that was opened with no events, `ASOF LATEST` gets `ERR missing` until the next `SNAPSHOT`, whatever has been loaded since.
- A funnel with `ASOF LATEST` is only told that there are no events if nothing else is wrong with it, such as a taken name or a missing group. An empty group still gets the snapshot's date.
- After `STEPS`, only the five clauses' keywords are refused. Any other word names an event, even `until`, `!FROM`, `LATEST` or a time.
- A `SAVE` whose name is taken or whose funnel is missing is told that first, even if it also asks for `PENDING` or `LOST` at step 1.
- A percentile is a time that some account took, so the median of two is the shorter. Step 1, and a step that nobody reached, have no times.
- Names are compared byte for byte. An event's name can't begin with `!` or contain `|`.
- Saved names that already have a byte order mark keep it, and a funnel can name them. Sending their batch again adds nothing, but gets `ERR exists` or `ERR bad`. Outside an event's line, a mark is a character like any other.
- A group that's fed into a funnel brings its accounts' whole histories, and not just what came after they dropped out.
- Funnels and groups share one set of names, and never change once they're saved, even under a newer snapshot.
- A malformed `LOAD` line or a line that's too long ends the session, with its funnels and groups. So does a line that isn't a command, unless a snapshot is open.
- A session ends after an hour of silence, or if a request, such as a whole batch, takes over a minute to arrive, or if the client leaves a reply waiting to be sent for a minute. It gets no message.
- A client may send requests ahead. Each is answered in order, without waiting for those after it.
- All sessions share the server's memory, so while some hold many large results or are sending large batches, others can get `ERR full`, even for a page or a repeated batch. A smaller page may still fit.
- A shutdown gives requests about three seconds to finish. A funnel that's still running then gets `ERR down`.
