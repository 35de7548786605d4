# Notes

## Open questions
- **Is an account whose time limit hasn't run out yet a dropout?** It's counted as one, since the spec has only those who continued and those who dropped out. So recent signups make a funnel look worse than it will end up.
- **Which comes first, of two events at the same instant?** The one that was loaded first. So if times are in whole seconds and an export isn't in order, an account that took two steps in one second can count as a dropout. The alternative is to let such events satisfy steps in any order.
- **Whose time is reported, when an account has several attempts that got equally far?** That of the attempt that got there first.
- **Who may connect?** The spec has no users, so there's no sign-in, and the server listens only on this machine.
- **Can events be removed?** The spec doesn't say so, and they can't be, even if they were loaded by mistake.
- **Should loads leave memory for funnels?** They don't. Events can fill the server until every `FUNNEL` and `SAVE` gets `ERR full`, and then only a restart with more memory helps. The alternative is to refuse loads sooner, and so hold fewer events.
- **Should a line that's too long, or a malformed `LOAD` line, end the session?** It does, and the session's funnels and groups go with it. The alternative is to carry on, at the risk of taking a batch's lines for commands.

## Rules that must always hold
1. Each account counts once, at the furthest step that any of its attempts reached.
2. An account only gets credit for steps that it took in order, within the time limit and with no forbidden event between them. One event never counts as two steps.
3. Those who continued and those who dropped out add up exactly to the previous step's count.
4. A group has exactly the accounts that I asked for, and paging through it shows each of them once.
5. My snapshot's answers don't change while others load events.
6. A batch of events is saved whole or not at all. Once it's confirmed it's never lost, and sending it again doesn't count it twice.
7. If there's no memory for my request, it's refused, and I keep my session.

## Other rules
- Times are kept to the microsecond, and finer digits are dropped. A day is always 24 hours, and a leap second is read as the second after it.
- Two identical lines are two events, in one batch or in two with different names. Only a batch's name marks a repeat, and names are shared by all clients and never expire.
- A batch that got no reply may still be saved a moment later, so only sending it again says for sure that it's there.
- A forbidden event ends an attempt without undoing the steps before it, and the account can go on from a later repeat of the step before the gap. The events that satisfy the two steps aren't themselves between them.
- Of attempts that got to the furthest step at the same event, the one that began last is timed, with its middle steps at their earliest.
- A percentile is a time that some account took, so the median of two is the shorter. Step 1, and a step that nobody reached, have no times.
- Names are compared byte for byte, so a byte order mark from the top of a file makes a different account. An event's name can't begin with `!` or contain `|`.
- A funnel may name an event that nobody has had, which matches and forbids nothing. So a misspelled name isn't an error.
- A group that's fed into a funnel brings its accounts' whole histories, and not just what came after they dropped out.
- Funnels and groups share one set of names, and never change once they're saved, even under a newer snapshot.
- The connection is closed after a malformed `LOAD` line or a line that's too long. It's also closed after a line that isn't a command, unless a snapshot is open.
- A session ends after an hour of silence, or if a request, such as a whole batch, takes over a minute to arrive, or if the client leaves a reply waiting to be sent for a minute. It gets no message.
- A client may send requests ahead. Each is answered in order, without waiting for those after it.
- All sessions share the server's memory, so while some hold many large results or are sending large batches, others can get `ERR full`, even for a page or a repeated batch. A smaller page may still fit.
- A shutdown gives requests about three seconds to finish. A funnel that's still running then gets `ERR down`.
