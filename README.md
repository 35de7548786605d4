# Signup Funnel Explorer

This server shows a product team where trial accounts give up. You load timestamped events and define a funnel, which is a list of steps that must happen in order within a time limit. You get back how many accounts reached each step, and how long they took.

Any step's survivors or dropouts can become a named group, which you can intersect, page through or feed into another funnel. A funnel can also be kept to a period of signups and shown as it stood on a date, with the trials that were still running told apart from those that were lost.

## Running your first funnel
Build the server, and start it:

    stet build
    tmp/main --port 7000 --data data

It speaks lines of text over TCP, and keeps the events in the folder `data`. There's no sign-in, so it listens only on 127.0.0.1, and whoever can connect from this machine may do everything.

Leave it running, and paste this into bash in another terminal. It loads ten events of four accounts, and opens a snapshot of them. Then it asks who signed up, went on to invite or import, and paid without canceling after that, all within 14 days.

```bash
exec 3<>/dev/tcp/127.0.0.1/7000
cat >&3 <<END
LOAD january 10
ann 2027-01-01T09:00:00Z signup
ann 2027-01-01T09:10:00Z invite
ann 2027-01-03T09:00:00Z pay
bo 2027-01-01T10:00:00Z signup
bo 2027-01-01T10:30:00Z import
bo 2027-01-02T10:00:00Z cancel
bo 2027-01-04T10:00:00Z pay
cy 2027-01-02T08:00:00Z signup
cy 2027-01-02T09:00:00Z invite
di 2027-01-02T12:00:00Z signup
SNAPSHOT
FUNNEL trial WITHIN 14d STEPS signup invite|import !cancel pay
QUIT
END
cat <&3
```

```text
OK loaded=10
OK events=10 accounts=4
OK lines=3 accounts=4
step=1 event=signup reached=4 dropped=0
step=2 event=invite|import reached=3 dropped=1 from_previous=10m0s/30m0s/1h0m0s/1h0m0s from_start=10m0s/30m0s/1h0m0s/1h0m0s
step=3 event=pay reached=1 dropped=2 from_previous=47h50m0s/47h50m0s/47h50m0s/47h50m0s from_start=48h0m0s/48h0m0s/48h0m0s/48h0m0s
OK
```

The first two lines answer `LOAD` and `SNAPSHOT`, and the last answers `QUIT`. The rest is the funnel's reply:
- `lines=3 accounts=4` says that three lines follow, one for each step, and that the funnel looked at four accounts.
- `reached` counts the accounts that took the step, and `dropped` counts those that took the step before it and got no further. All four signed up, and Di stopped there. Bo and Cy dropped out at step 3, since Bo canceled before he paid and Cy never paid. Only Ann got through.
- `from_previous` is how long the step took after the one before it, and `from_start` is how long it took after step 1. Each gives the shortest, median, 90th-percentile and longest times of the accounts that reached the step. So step 2 took between ten minutes and an hour, and its median was 30 minutes.

The events stay on the server, so running this again gets `OK repeated=10` and adds nothing. The other examples use these same events.

## Looking into a drop-off
Snapshots, funnels and groups belong to one connection, called a session, and end with it. So each example opens its own snapshot. This one saves the accounts that dropped out at step 3, and finds which of them had sent an invitation, which is only Cy.

```bash
exec 3<>/dev/tcp/127.0.0.1/7000
cat >&3 <<END
SNAPSHOT
FUNNEL trial WITHIN 14d STEPS signup invite|import !cancel pay
SAVE unpaid DROPOUTS trial 3
FUNNEL invites AMONG unpaid WITHIN 1d STEPS invite
SAVE inviters SURVIVORS invites 1
SAVE both INTERSECT unpaid inviters
PAGE both 0 100
QUIT
END
cat <&3
```

```text
OK events=10 accounts=4
OK lines=3 accounts=4
step=1 event=signup reached=4 dropped=0
step=2 event=invite|import reached=3 dropped=1 from_previous=10m0s/30m0s/1h0m0s/1h0m0s from_start=10m0s/30m0s/1h0m0s/1h0m0s
step=3 event=pay reached=1 dropped=2 from_previous=47h50m0s/47h50m0s/47h50m0s/47h50m0s from_start=48h0m0s/48h0m0s/48h0m0s/48h0m0s
OK accounts=2
OK lines=1 accounts=2
step=1 event=invite reached=1 dropped=1
OK accounts=1
OK accounts=1
OK lines=1 accounts=1 next=end
cy
OK
```

## Commands
A reply is `OK …` or `ERR CODE MESSAGE`. One that begins `OK lines=N` has N more lines.

| Command | What it does |
|-|-|
| `LOAD BATCH COUNT` | Saves the next COUNT lines, each `ACCOUNT TIME EVENT` with an RFC 3339 time, or none of them if one is malformed. They can be in any order, but events at the same instant count in the order they were loaded. Sending the same events under the same BATCH name again adds nothing, and gets `OK repeated=COUNT`. |
| `SNAPSHOT` | Fixes the events that this session's next funnels see. Send it again to see newer ones. |
| `FUNNEL NAME [AMONG GROUP] [FROM TIME] [UNTIL TIME] [ASOF TIME\|LATEST] WITHIN LIMIT STEPS STEP...` | Runs a funnel over the snapshot's accounts, or just a group's, and keeps the result. The clauses come in this order, and times are written as in `LOAD`. |
| `SAVE NAME SURVIVORS FUNNEL STEP` | Makes a group of the accounts that reached that step. Steps are numbered from 1. |
| `SAVE NAME DROPOUTS FUNNEL STEP` | Makes a group of those that reached the step before it, and got no further. For step 1, that's those who never began. |
| `SAVE NAME PENDING FUNNEL STEP` | Makes a group of the step's dropouts that could still reach it. The funnel needs `ASOF`, and the step can't be the first. |
| `SAVE NAME LOST FUNNEL STEP` | Makes a group of the step's other dropouts, and needs the same. |
| `SAVE NAME INTERSECT GROUP GROUP` | Makes a group of the accounts that are in both. |
| `PAGE GROUP OFFSET LIMIT` | Lists a group's accounts, in the order they were first loaded. Start at 0, and go on from `next` until it's `end`. |
| `LIST` | Lists the session's funnels and groups, and how many more it has room for. |
| `FORGET NAME` | Removes a funnel or a group, and frees its name. |
| `QUIT` | Ends the session. |

The codes are `unknown` (not a command), `bad` (a malformed argument or event), `missing` (no snapshot, no such name, or no event for `LATEST`), `exists` (the name is taken), `full` (no room), `down` (try again later) and `unsure` (a batch may not have been saved, so send it again). Only after `unsure` can anything have changed.

A line holds up to 8,192 bytes and a name up to 256, with no spaces. A batch or a page has up to 2,500 lines, a funnel up to 32 steps and 128 event names, and a session up to 100 funnels and groups. A line that's too long, or a malformed `LOAD` line, ends the session, with its funnels and groups.

## Loading
Events can't be removed, even if they were loaded by mistake, so check four things before you load:
- **Exports mustn't overlap.** Identical lines are two events, whether they're in one batch or in two with different names.
- **The count has to be right.** A batch ends by its count alone. If that's too small, the batch is saved without its last lines, and sending it again with the right count gets `ERR exists`.
- **The last line needs its newline.** Without the newline, whatever you send next becomes part of the last event, as in `paySNAPSHOT`.
- **Events at the same instant have to be in order.** If times are in whole seconds and an export isn't in order, an account that took two steps in one second can count as a dropout.

Many exports begin with a byte order mark (the bytes EF BB BF). One at the very start of any event's line is ignored, also in telling whether a batch is a repeat. One anywhere else in the line gets the batch `ERR bad`. In a command or a batch's name, it's a character like any other.

## Funnels
- A step is an event's name, or several, as in `invite|import`. `!cancel` forbids an event between the two steps that it's written between.
- Clauses go before `STEPS`. After it, a word that's exactly `AMONG`, `FROM`, `UNTIL`, `ASOF` or `WITHIN` gets `ERR bad`. Events may still have those names, and such a step is written `FROM|FROM`.
- The limit, such as `14d` or `1h30m`, runs from the first step. A step that comes exactly at the limit counts.
- Every event that satisfies the first step begins an attempt, unless it's outside the period. An account counts once, at the furthest step of any attempt, and one event never satisfies two steps of an attempt.
- `reached` and `dropped` add up to the previous step's `reached`, or for step 1 to `accounts`.

**Look for `unseen=` in the reply's first line, which may mean a misspelled name.** It lists the funnel's names, whether steps, alternatives or forbidden, that no event in your snapshot has. Such a name matches and forbids nothing, and the funnel still runs. Here `cancel` is misspelled, so Bo counts as having paid:

```bash
exec 3<>/dev/tcp/127.0.0.1/7000
cat >&3 <<END
SNAPSHOT
FUNNEL typo WITHIN 14d STEPS signup !cancle pay
QUIT
END
cat <&3
```

```text
OK events=10 accounts=4
OK lines=2 accounts=4 unseen=cancle
step=1 event=signup reached=4 dropped=0
step=2 event=pay reached=2 dropped=2 from_previous=48h0m0s/48h0m0s/72h0m0s/72h0m0s from_start=48h0m0s/48h0m0s/72h0m0s/72h0m0s
OK
```

- The names come once each, in the order first written, joined by `|`. They're right after `accounts`, and before any `asof=`. If there are none, `unseen=` is left out.
- All of the snapshot's events count, whatever `AMONG`, `FROM`, `UNTIL` and `ASOF` say. Those loaded since don't.

NOTES.md has the finer rules.

## Periods, dates and running trials
- Only an event at or after `FROM`, and before `UNTIL`, begins an attempt. Either can be left out, and `FROM` has to be before `UNTIL`. An event after the period can still satisfy a later step, or be forbidden.
- With `ASOF`, events after that time are ignored, and those exactly at it count.
- `accounts` is still the size of the snapshot or group. An account that begins no attempt is a dropout of step 1.
- With `ASOF`, each step from the second on has `pending=P lost=L` right after `dropped`. A dropout is pending if some events after `ASOF` could still take one of its attempts, begun by then, to that step. Otherwise it's lost. `DROPOUTS` has both kinds.
- Any attempt will do, even one that's behind the account's furthest, or that has to repeat a step after a forbidden event. One whose limit ends exactly at `ASOF` has no time left.

**For a rate that won't change later, end the period one limit before `ASOF`.** Every attempt has then run its course, so nobody is pending, and any later `ASOF` gives the same reply. Here the limit is 14 days:

```bash
exec 3<>/dev/tcp/127.0.0.1/7000
cat >&3 <<END
SNAPSHOT
FUNNEL settled UNTIL 2027-01-02T00:00:00Z ASOF 2027-01-16T00:00:00Z WITHIN 14d STEPS signup !cancel pay
QUIT
END
cat <&3
```

```text
OK events=10 accounts=4
OK lines=2 accounts=4
step=1 event=signup reached=2 dropped=2
step=2 event=pay reached=1 dropped=1 pending=0 lost=1 from_previous=48h0m0s/48h0m0s/48h0m0s/48h0m0s from_start=48h0m0s/48h0m0s/48h0m0s/48h0m0s
OK
```

So one of the two who signed up in the period paid. Divide by step 1's `reached`, and not by `accounts`, which grows as others sign up. Choose an `ASOF` that your export is complete up to, since events from before it that are loaded late can still change the rate.

## Letting the server find the date
`ASOF LATEST` uses the time of the newest event in your snapshot, and adds it to the reply's first line. It's in UTC, with three digits after the second, or six if it needs them.

```bash
exec 3<>/dev/tcp/127.0.0.1/7000
cat >&3 <<END
SNAPSHOT
FUNNEL today ASOF LATEST WITHIN 14d STEPS signup !cancel pay
QUIT
END
cat <&3
```

```text
OK events=10 accounts=4
OK lines=2 accounts=4 asof=2027-01-04T10:00:00.000Z
step=1 event=signup reached=4 dropped=0
step=2 event=pay reached=1 dropped=3 pending=2 lost=1 from_previous=48h0m0s/48h0m0s/48h0m0s/48h0m0s from_start=48h0m0s/48h0m0s/48h0m0s/48h0m0s
OK
```

- The rest of the reply, and what `SAVE` makes of the funnel, are as if that time had been written out.
- Newest goes by the events' own times, and not by the order of loading. Every account's events count, whatever their names, so `AMONG`, `FROM`, `UNTIL` and the steps make no difference. Send `SNAPSHOT` again to take in events that were loaded since.
- If the snapshot has no events, the funnel gets `ERR missing`.
- The word is in capitals, and is only a time after `ASOF`. It can still name an account, an event, a funnel or a group.

**One event that's dated far ahead by mistake sets `LATEST`,** since it isn't compared with the clock. Trials that still have time then count as lost, and the event can't be removed. So look at `asof=`, and if it's wrong, write the time out instead.

## Stopping the server, and keeping its data
SIGTERM stops the server cleanly. It exits with one of these codes:

| Code | Meaning |
|-|-|
| 0 | It stopped cleanly. |
| 1 | It failed for a reason that has no code of its own, such as a port that's taken. |
| 2 | An option is wrong. |
| 3 | Another server is using the data folder. |
| 4 | The data folder is damaged. |

The server won't start if its data is damaged, with one exception. **Data that's cut short may lose confirmed batches with no sign,** not even a line in the log. Unless the server had stopped cleanly, a file that's cut short, as by an unfinished copy, can't be told from one whose writing a crash interrupted. So copy the folder only after a clean stop. Sending every batch again under its old name restores what's missing, and adds nothing twice. Keep to the old order, which decides between events at the same instant.

## Memory and speed
All events are held in memory. On a four-core machine, ten million events of a million accounts took 290 MB, a minute to load and 3 s to restart. A three-step funnel over them took 1.4 s, and a 32-step one 3 s. `ASOF LATEST` reads every event to find its date, even for a small group, which added about 0.8 s. To save that on later funnels, write out the time that it reported. A saved funnel takes 9 bytes for each account, and a group 4. Set `STET_MEMORY` to a number of bytes to limit the server's memory.

**Loads may fill memory, and leave none for funnels.** With 100 MB and six events for each account, a three-step funnel was refused from 2.1 million events on, and loads only at 3 million. Events can't be removed, so then only a restart with more memory helps.

**A session with about 100 of the longest names might be lost when memory is nearly full.** A request that there's no memory for is meant to be refused, and to leave its session as it was. But that many funnels and groups, with names of 256 bytes, make the session itself large enough to be stopped. This known gap has only been seen in a build that was altered to hold its memory at 88%.

## What's proved
The rules below are proved of what the server works out, between reading a request and writing its reply. The proofs don't rule out a panic or running out of memory. They trust Stet's store to hold the events correctly and to keep what it has confirmed, and they take it that the data read at startup is as this program saved it.

**Loading**
- A batch with a new name adds each of its events once, under its own account, time and event name, and adds no other event or account.
- A batch whose name has been used adds nothing. It's confirmed as a repeat if its events have the same checksum as before, and otherwise refused.
- A batch is only confirmed after the store has saved it.
- Saved events, and the names of accounts, events and batches, are never altered or removed. Events are only added under a new batch name. Both are also checked before each save.
- No new account or event name has a byte order mark.

**Snapshots**
- A snapshot has all of the events and accounts that there were when it was opened. An account's history has each of its events from that snapshot once, in order of time and then of loading, and no others.
- Whatever is loaded later, the same funnel over the same accounts gets the same result and the same reply from that snapshot, even with `ASOF LATEST`.

**Funnels**
- A funnel keeps its limit, its period, its date and its steps, and each step takes and forbids just the events that it names.
- Its unseen names are exactly those of its names that no event had when the snapshot was opened, each once, whatever has been loaded since.
- Every account that it's run over counts once, at the furthest step of any of its attempts.
- That attempt begins in the period. Its events are in order, within the limit and no later than `ASOF`, and have no forbidden event between them. No event satisfies two of its steps.
- Those who continued and those who dropped out add up exactly to the previous step's count. Each survivor of the previous step is in just one of the two groups, and the counts are those groups' sizes.
- After step 1, a dropout is lost exactly when no events after `ASOF` could take any attempt that it has begun to that step. That includes events whose names nobody has had yet, and takes it that there's time after any `ASOF`.
- Pending and lost add up exactly to dropped. Each dropout is in just one of the two groups, and the counts are their sizes.
- Each step after the first has one `from_previous` and one `from_start` time for each account that reached it, taken from that same attempt. The four figures are the shortest, median, 90th percentile and longest of them. They're in order, and between zero and the limit.

**`ASOF LATEST`**
- Its date is the time of one of the snapshot's events, and none of them is later.
- It has the same steps' lines, and the same result to save groups from, as the funnel with that time written out. Its first line differs only by ending with that time, after `asof=`.
- It hides nothing. Each step's `reached` and `dropped`, and the accounts' times, are those of the same funnel with no `ASOF`.

**Commands**
- `FUNNEL` runs on the session's own snapshot, over just the named group or else all of the snapshot's accounts, and keeps the result that it reports.
- `SAVE` keeps exactly the survivors, dropouts, pending accounts, lost accounts or intersection that was asked for, and replies with its size.
- `PAGE` has just the named group's accounts from its offset up to its limit, by their own names, and the next page begins where it ends.
- Only `SNAPSHOT` changes a session's snapshot.
- `FORGET` frees the name that it's given. No command changes any other funnel or group than the one that it makes or forgets.
- A well-formed command that's refused leaves the session as it was.
- A command is always refused if its snapshot, funnel, group or step is missing, its new name is taken, or the session has no room for it. So is `LATEST` with no events, and `PENDING` or `LOST` at step 1 or with no `ASOF`.
- Any other well-formed command can only be refused as `full` or `down`.

Two more rules are checked as the server runs: a history is in order of time, and no group has an account twice.

## What's only tested
Everything in this section is tested, and not proved. The tests are in src/tests/ by subject, and beside the modules that they try. Random sessions are compared with a slow model in src/model.tests, and the scripts in test/ try the built server at its limits. `stet prove` checks the proofs, and `stet test --scripts` runs the tests.

**Requests and replies**
- A request is read correctly, and bad times and clauses are refused.
- A reply is written correctly, with each count and time on the right step's line and under the right label.
- A well-formed command is normally accepted, and a refusal gets the right code.
- `LIST` shows the session's funnels and groups, and accounts are listed in the order they were first loaded.

**Loading**
- Different events get different checksums, so a changed batch isn't taken for a repeat.
- A byte order mark is ignored at the start of an event's line, and refused elsewhere in it.
- A refused batch saves nothing, unless it gets `unsure`.
- Batches survive crashes, full disks, races and retries, and sending them again restores data that was cut short.

**Funnels**
- Of several attempts that got equally far, the one that NOTES.md describes is timed.
- Unseen names come in the order that they were first written.
- A rate is settled one limit after its period ends.
- The text after `asof=` can be sent back as a time.

**Sessions and the server**
- Each connection has its own session, and sees the latest saved events.
- The limits and timeouts are kept.
- A session survives a shortage of memory, even if its requests pause, apart from the known gap above.
- The exit codes are as described, and the examples on this page get the replies that are shown.

One thing is neither proved nor tested, which is the reply to a computation or a load that a shutdown stops partway.
