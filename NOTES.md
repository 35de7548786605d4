# Notes

## Open questions
None.

## Rules that must always hold
1. Each account counts once, at the furthest step that any of its attempts reached.
2. An account only gets credit for steps that it took in order, within the time limit and with no forbidden event between them. One event never counts as two steps.
3. The counts add up exactly. Those who continued and those who dropped out make the previous step's count, and pending and lost make dropped. Each account is on just one side, and the counts are the groups' sizes.
4. A group has exactly the accounts that I asked for, and paging through it shows each of them once.
5. My snapshot's answers don't change while others load events.
6. A batch of events is saved whole or not at all. Once it's confirmed it's never lost, unless its data is cut short from outside, and sending it again doesn't count it twice.
7. If there's no memory for my request, it's refused, and I keep my session, even if I send it slowly.
8. Nobody is written off too soon, or chased in vain. A dropout is lost exactly when no events after `ASOF` could take any attempt that it has begun to that step.
9. `ASOF LATEST` is only a date, and hides nothing. The steps' lines and groups are those of the funnel with the reported time written out, and `reached`, `dropped` and the times are those of the funnel with no `ASOF`.
10. `unseen=` has exactly the funnel's names that no event in my snapshot has.
11. A byte order mark never makes a new account or event name.

## Other rules
### Events and batches
- Times are kept to the microsecond, and finer digits are dropped. A day is always 24 hours, and a leap second is read as the second after it.
- Names are compared byte for byte. An event's name can't begin with `!` or contain `|`.
- Batches' names are shared by all clients, and never expire.
- A batch that got no reply may still be saved a moment later, so only sending it again says for sure that it's there.
- Older data may have names with a byte order mark, and a funnel can name them. Sending their batch again adds nothing, but gets `ERR exists` or `ERR bad`.

### Funnels
- A forbidden event ends an attempt without undoing the steps before it, and the account can go on from a later repeat of the step before the gap. The events that satisfy the two steps aren't themselves between them.
- Of attempts that got equally far, the one that got there first is timed. Of those that got there at the same event, it's the one that began last, with its middle steps at their earliest.
- A percentile is a time that some account took, so the median of two is the shorter. Step 1, and a step that nobody reached, have no times.
- A repeat of step 1 is a new attempt. So an account that's lost may still get through later by beginning again, and one whose only attempt met a forbidden event before step 2 is lost at once.
- Several steps can be taken at one instant, so an attempt with a microsecond left is pending however many steps it lacks.
- A time that's written after `ASOF` isn't compared with the clock or the newest event. One that's after the export's end takes it that nothing happened in between. Even the last instant of the year 9999 is taken to have time after it.
- A funnel with `ASOF LATEST` is only told that there are no events if nothing else is wrong with it, such as a taken name or a missing group.

### Groups
- A `SAVE` whose name is taken or whose funnel is missing is told that first, even if it also asks for `PENDING` or `LOST` at step 1.
- A group that's fed into a funnel brings its accounts' whole histories, and not just what came after they dropped out.
- Funnels and groups share one set of names, and never change once they're saved, even under a newer snapshot.

### Sessions
- A line that isn't a command ends the session, unless a snapshot is open.
- A session ends after an hour of silence, or if a request, such as a whole batch, takes over a minute to arrive, or if the client leaves a reply waiting to be sent for a minute. It gets no message.
- A client may send requests ahead. Each is answered in order, without waiting for those after it.
- All sessions share the server's memory, so while some hold many large results or are sending large batches, others can get `ERR full`, even for a page or a repeated batch. A smaller page may still fit.
- A shutdown gives requests about three seconds to finish. A funnel that's still running then gets `ERR down`.
