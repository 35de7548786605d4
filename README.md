# Signup Funnel Explorer

A server that shows where trial accounts give up. Load timestamped events, open a snapshot, and define a funnel: steps that must happen in order within a time limit. You get back how many accounts reached each step and how long they took. Any step's survivors or dropouts can become a named group, to intersect, page through or feed into another funnel.

    stet build
    tmp/main --port 7000 --data data

It speaks lines of text over TCP. There's no sign-in, so it listens only on 127.0.0.1. Events are kept in the data folder. The server won't start if that's damaged, except that a file that's cut short after a crash looks like an unfinished write, and its end is dropped with a line in the log. Funnels and groups belong to one connection, called a session, and end with it.

## An example
With the server running, paste this into bash:

```bash
exec 3<>/dev/tcp/127.0.0.1/7000
cat >&3 <<END
LOAD january 10
ann 2027-01-01T09:00:00Z signup
ann 2027-01-01T09:10:00Z invite
ann 2027-01-03T09:00:00Z pay
bo 2027-01-01T10:00:00Z signup
bo 2027-01-01T10:30:00Z import
bo 2027-01-02T10:00:00Z cancel
bo 2027-01-04T10:00:00Z pay
cy 2027-01-02T08:00:00Z signup
cy 2027-01-02T09:00:00Z invite
di 2027-01-02T12:00:00Z signup
SNAPSHOT
FUNNEL trial WITHIN 14d STEPS signup invite|import !cancel pay
SAVE unpaid DROPOUTS trial 3
FUNNEL invites AMONG unpaid WITHIN 1d STEPS invite
SAVE inviters SURVIVORS invites 1
SAVE both INTERSECT unpaid inviters
PAGE both 0 100
QUIT
END
cat <&3
```

```text
OK loaded=10
OK events=10 accounts=4
OK lines=3 accounts=4
step=1 event=signup reached=4 dropped=0
step=2 event=invite|import reached=3 dropped=1 from_previous=10m0s/30m0s/1h0m0s/1h0m0s from_start=10m0s/30m0s/1h0m0s/1h0m0s
step=3 event=pay reached=1 dropped=2 from_previous=47h50m0s/47h50m0s/47h50m0s/47h50m0s from_start=48h0m0s/48h0m0s/48h0m0s/48h0m0s
OK accounts=2
OK lines=1 accounts=2
step=1 event=invite reached=1 dropped=1
OK accounts=1
OK accounts=1
OK lines=1 accounts=1 next=end
cy
OK
```

## Commands
A reply is `OK …` or `ERR CODE MESSAGE`. One that begins `OK lines=N` has N more lines.

| Command | What it does |
|-|-|
| `LOAD BATCH COUNT` | Saves the next COUNT lines, each `ACCOUNT TIME EVENT` with an RFC 3339 time, or none of them if one is malformed. They can be in any order, but events at the same instant count in the order they were loaded. Sending the same events under the same BATCH name again adds nothing, and gets `OK repeated=COUNT`. |
| `SNAPSHOT` | Fixes the events that this session's next funnels see. Send it again to see newer ones. |
| `FUNNEL NAME [AMONG GROUP] WITHIN LIMIT STEPS STEP...` | Runs a funnel over the snapshot's accounts, or just a group's, and keeps the result. |
| `SAVE NAME SURVIVORS FUNNEL STEP` | Makes a group of the accounts that reached that step. Steps are numbered from 1. |
| `SAVE NAME DROPOUTS FUNNEL STEP` | Makes a group of those that reached the step before it, and got no further. For step 1, that's those who never began. |
| `SAVE NAME INTERSECT GROUP GROUP` | Makes a group of the accounts that are in both. |
| `PAGE GROUP OFFSET LIMIT` | Lists a group's accounts, in the order they were first loaded. Start at 0, and go on from `next` until it's `end`. |
| `LIST` | Lists the session's funnels and groups, and how many more it has room for. |
| `FORGET NAME` | Removes a funnel or a group, and frees its name. |
| `QUIT` | Ends the session. |

The codes are `unknown` (not a command), `bad` (a malformed argument or event), `missing` (no snapshot, or no such name), `exists` (the name is taken), `full` (no room), `down` (try again later) and `unsure` (a batch may not have been saved, so send it again). Only after `unsure` can anything have changed.

A line holds up to 8,192 bytes and a name up to 256, with no spaces. A batch or a page has up to 2,500 lines, a funnel up to 32 steps and 128 event names, and a session up to 100 funnels and groups.

## Funnels
- A step is an event's name, or several, as in `invite|import`. `!cancel` forbids an event between the two steps that it's written between.
- The limit, such as `14d` or `1h30m`, runs from the first step. A step that comes exactly at the limit counts.
- Every event that satisfies the first step begins an attempt. An account counts once, at the furthest step of any attempt, and one event never satisfies two steps of an attempt.
- `reached` and `dropped` add up to the previous step's `reached`, or for step 1 to `accounts`.
- `from_previous` and `from_start` are the shortest, median, 90th-percentile and longest times of the accounts that reached the step.

NOTES.md has the finer rules and the open questions.

## Size
All events are held in memory. On a four-core machine, ten million events of a million accounts took 290 MB, a minute to load and 3 s to restart. A three-step funnel over them took 1.4 s, and a 32-step one 3 s. A saved funnel takes 16 bytes for each account, and a group 4. Set `STET_MEMORY` to a number of bytes to limit the server's memory.

## What's proved, and what isn't
The proofs start from a parsed request, and stop where a reply's numbers and names are written as text. They cover the calls that return, so they don't rule out a panic or running out of memory. They take the store's word for what its tables do, and that it keeps what it has confirmed.

**Loading**
- A batch with a new name adds each of its events once, under its own account, time and event name, and adds no other event or account.
- A batch whose name has been used adds nothing. It's confirmed as a repeat if it has the same fingerprint, and otherwise refused. That different events get different fingerprints is only tested.
- A batch is only confirmed after the store has saved the change that loaded it.
- No change, including any that's added to the program later, alters or removes an event, renumbers an account or an event's name, forgets or replaces a batch's name, or adds events without a new batch name. These are also checked before each save.

**Snapshots**
- A snapshot has all of the events and accounts that there were when it was opened. An account's history has each of its events from that snapshot once, in order of time and then of loading, and no others.
- Whatever is loaded later, the same funnel over the same accounts gets the same result and the same reply from that snapshot.
- Both rest on how events and names are numbered. That's proved of an empty store and of every change, but isn't checked of the data that's read at startup.

**Funnels**
- A funnel keeps its limit and its steps, and each step takes and forbids just the events that it names.
- Every account that it's run over counts once, at the furthest step of any of its attempts.
- That attempt's events are in order, within the limit, and have no forbidden event between them. No event satisfies two of its steps.
- Those who continued and those who dropped out add up exactly to the previous step's count. Each survivor of the previous step is in just one of the two groups, and the counts are those groups' sizes.
- Each step after the first has one `from_previous` and one `from_start` time for each account that reached it, taken from that same attempt. The four figures are the shortest, median, 90th percentile and longest of them. They're in order, and between zero and the limit. Which of several equally far attempts is timed is only tested.

**Commands**
- `FUNNEL` runs on the session's own snapshot, over just the named group or else all of the snapshot's accounts, and keeps the result that it reports.
- `SAVE` keeps exactly the survivors, dropouts or intersection that was asked for, and replies with its size.
- `PAGE` has just the named group's accounts from its offset up to its limit, by their own names, and the next page begins where it ends.
- Only `SNAPSHOT` changes a session's snapshot, `FORGET` frees its name, and no command changes what's saved under another name.
- A refused command leaves the session as it was. One that lacks a snapshot, a name, a step or room in the session, or whose name is taken, is always refused, and any other can only get `full` or `down`. That it's normally accepted is only tested.

**Checked at run time:** a history is in order of time, and no group has an account twice.

**Only tested:** parsing, the text of replies, which code a refusal gets, `LIST`, the order in which accounts are listed, the limits and timeouts, that a session survives a shortage of memory, that each connection has its own session and sees the latest saved events, and that batches survive crashes, full disks, races and retries. Random sessions are compared with a slow model in src/model.tests, and the scripts in test/ try the built server at its limits.

**Neither proved nor tested:** the reply to a computation or a load that a shutdown stops partway.
