# Reviews

## 2027-01-07, at 38f5316
**No bug was found** in the answers, the saving of batches or the sessions. Some known gaps can hurt a user, and they're listed below.

### What was tried
All of it was on the built server, over TCP.
- **Answers.** 9,600 random funnels matched a new model that tries every attempt. They had many ties, alternatives, forbidden events, periods, dates, `LATEST` and groups, with loads after the snapshot. Their saved groups, intersections and pages matched too.
- **Edges.** The years 0 and 9999, leap seconds, zones, odd limits, huge offsets and steps, keywords and odd Unicode as names, CRLF, the longest line, a half-closed connection and an HTTP request.
- **Restarts.** Over 14 kills and shutdowns while 30 clients loaded, no confirmed batch was lost, and no retry counted twice. A funnel that a shutdown stopped got `ERR down`.
- **The data folder.** Each file was cut short, emptied, removed and altered, and the two logs again after a rewrite. The folder was replaced and removed while in use, opened twice through a link, and kept from growing. The server kept its events, refused the load or refused to start, except in the first case below.
- **Memory.** A server that loads had filled restarted under the same limit. With 23 to 60 clients competing for memory, none lost its session, and no refused batch was saved.
- **Size.** On ten million events, half of them one account's, a three-step funnel took 2 s and a 32-step one 8 s. Other sessions were served while 20 funnels ran.

### For the owner to decide
README.md or NOTES.md names each of these. They're in order of harm.

1. **A data file that's cut short after a crash loses confirmed batches, and the server still starts.** I loaded 20 batches of 500 events, killed the server and cut `state.1` in half, as an unfinished copy might. `SNAPSHOT` showed 5,000 events, and only the log told of it. If the cut falls exactly between two batches, even the log line that README.md promises is missing. After a clean stop, such a folder is refused. Should clients be warned, or a copy be checked some other way?
2. **A misspelled forbidden event raises the rate with no sign.** With ann's `signup`, `cancel` and `pay`, `STEPS signup !cancle pay` counts her as having paid. A misspelled step at least shows `reached=0`, but the reply doesn't show forbidden names at all. Should it point out a name that no event has?
3. **Overlapping exports count an event twice.** After `ann 2027-01-01T00:00:00Z view` is loaded under two batch names, `STEPS view view` has her reach step 2. The copy can't be removed. Should an identical line be taken for the same event?
4. **A byte order mark splits an account in two.** With one before `ann … signup`, and a plain `ann … pay` after it, there are two accounts and nobody paid. The two names look the same, and can't be mended. Should such a line be refused?
5. **A clause that's written after `STEPS` becomes steps.** `STEPS signup pay UNTIL 2026-01-01T00:00:00Z` gets `OK`, with no period and two extra steps that nobody reached. Should a step that's a time be refused?

The owner has already accepted these, which behave as described:
- `pay` loaded before `signup` at the same instant makes a dropout.
- One event that's misdated 2072 sets `LATEST`, and a running trial then counts as lost.
- `LOAD x 2501` ends the session, with its funnels and groups.
- With 100 MB, loads go on to 3 million events, where even a two-step funnel is refused.

## 2027-01-07, at bcb9258
A second review, which looked where the first didn't. **One bug was found.**

### Bug: when memory is short, a client whose batch arrives slowly loses its session
**Input.**
1. Start an empty server with `STET_MEMORY=100000000`, and load `ann 2027-01-01T00:00:00Z signup`.
2. Two clients each send `SNAPSHOT`, `FUNNEL f WITHIN 1d STEPS signup` and `SAVE g SURVIVORS f 1`.
3. A third loads batches of 2,500 signups, each for a new account with a 32-digit name, until one is refused. That takes about 1.75 million events.
4. At the same time, each of the two sends a `LOAD` of 2,500 lines like `00000000000000000000000000000007 2027-01-01T00:00:00Z view`, under a batch name of its own. It writes the request in pieces of 65,536 bytes, a second apart, as a pipe from a slow export would. So the pieces end partway through a line, and the last is sent after two seconds.
5. Each reads its reply, and sends `LIST`.

**The right answer.** Each batch is loaded, or gets `ERR full the server has no room for more events`, and both clients still have `f` and `g`. Rule 7 of NOTES.md says "If there's no memory for my request, it's refused, and I keep my session", and NOTES.md gives a batch a minute to arrive.

**What the program did.** In four runs of four, one of the two got `ERR full the server has no room for this session`, and its connection was closed, so its funnel and group were gone. In three of those runs, the other client's batch was loaded. No confirmed event was lost. The log said `listener: memory is short, so sessions whose requests have stopped arriving are failing with :full`.

- With pieces of 4,096 bytes, a tenth of a second apart, one of two clients lost its session, and five of ten.
- The server needn't be full. With 1.05 million events, and ten clients that paused for 3 s, one to five lost their sessions, and all the other batches were loaded.
- The batch needn't be large. On a full server with 400 MB, ten clients each paused for 8 s inside a batch of one event, and five lost their sessions.
- It didn't happen with these batches sent in one write, with pauses only between lines, or with a single slow client.

The log line is the server library's. I count it as a bug anyway, since it ends sessions that were already admitted and had saved work, which rule 7 rules out.

### What else was tried
All of it was on the built server, and nothing else went wrong.
- **A failing disk.** With syncs, writes, truncations and opens made to fail while three clients loaded, every confirmed batch survived a kill, no batch that got `full` or `down` was saved, and retries left one copy.
- **The data folder.** One that was written by f343da7, before dates were added, gave the same answers and the right `LATEST`, and knew a repeated batch. Other files in the folder were left alone.
- **Memory.** Servers were filled with one account's events, with accounts of one event, with the longest names and with event names that all differ. Each restarted under the same limit. Eighteen clients that raced for million-account results kept their sessions, and so did clients that left pages unread. Memory came back when sessions ended.
- **Crowds.** 500 funnels at once while others loaded and paged, 200 clients that hung up on their funnels, a limit of 64 open files, 100,000 batches of one event, and a server that was suspended for 70 s.
- **Text.** Batch names that look like paths and URLs, events that look like commands or HTTP, and some 45 ways to write a limit. `LATEST` could be sent back as a time, even from before 1970 or at either end of the calendar.

### For the owner to decide
These are in addition to the first review's five.

6. **A slip in framing a batch is saved for good.** If an export has no final newline, and `SNAPSHOT` is sent right after it, the last event is saved as `paySNAPSHOT`, with `OK loaded=2`, and ann is a dropout. If the count is one too small, the batch is saved without its last line, which gets `ERR unknown`. Sending it again with the right count then gets `ERR exists`, and under a new name the other events would count twice. Should a batch end with a line of its own?
