# Notes

## Open questions
- **Is an account whose time limit hasn't run out yet a dropout?** It's counted as one, since the spec has only those who continued and those who dropped out. So recent signups make a funnel look worse than it will end up.
- **Which comes first, of two events at the same instant?** The one that was loaded first.
- **Whose time is reported, when an account has several attempts that got equally far?** That of the attempt that got there first.
- **Who may connect?** The spec has no users, so there's no sign-in, and the server listens only on this machine.
- **Can events be removed?** The spec doesn't say so, and they can't be, even if they were loaded by mistake.

## Rules that must always hold
1. Each account counts once, at the furthest step that any of its attempts reached.
2. An account only gets credit for steps that it took in order, within the time limit and with no forbidden event between them. One event never counts as two steps.
3. Those who continued and those who dropped out add up exactly to the previous step's count.
4. A group has exactly the accounts that I asked for, and paging through it shows each of them once.
5. My snapshot's answers don't change while others load events.
6. A batch of events is saved whole or not at all. Once it's confirmed it's never lost, and sending it again doesn't count it twice.
