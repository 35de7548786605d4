# Reviews

## 2027-01-07, at 38f5316
**No bug was found** in the answers, the saving of batches or the sessions. Some known gaps can hurt a user, and they're listed below.

### What was tried
All of it was on the built server, over TCP.
- **Answers.** 9,600 random funnels matched a new model that tries every attempt. They had many ties, alternatives, forbidden events, periods, dates, `LATEST` and groups, with loads after the snapshot. Their saved groups, intersections and pages matched too.
- **Edges.** The years 0 and 9999, leap seconds, zones, odd limits, huge offsets and steps, keywords and odd Unicode as names, CRLF, the longest line, a half-closed connection and an HTTP request.
- **Restarts.** Over 14 kills and shutdowns while 30 clients loaded, no confirmed batch was lost, and no retry counted twice. A funnel that a shutdown stopped got `ERR down`.
- **The data folder.** Each file was cut short, emptied, removed and altered, and the two logs again after a rewrite. The folder was replaced and removed while in use, opened twice through a link, and kept from growing. The server kept its events, refused the load or refused to start, except in the first case below.
- **Memory.** A server that loads had filled restarted under the same limit. With 23 to 60 clients competing for memory, none lost its session, and no refused batch was saved.
- **Size.** On ten million events, half of them one account's, a three-step funnel took 2 s and a 32-step one 8 s. Other sessions were served while 20 funnels ran.

### For the owner to decide
README.md or NOTES.md names each of these. They're in order of harm.

1. **A data file that's cut short after a crash loses confirmed batches, and the server still starts.** I loaded 20 batches of 500 events, killed the server and cut `state.1` in half, as an unfinished copy might. `SNAPSHOT` showed 5,000 events, and only the log told of it. If the cut falls exactly between two batches, even the log line that README.md promises is missing. After a clean stop, such a folder is refused. Should clients be warned, or a copy be checked some other way?
2. **A misspelled forbidden event raises the rate with no sign.** With ann's `signup`, `cancel` and `pay`, `STEPS signup !cancle pay` counts her as having paid. A misspelled step at least shows `reached=0`, but the reply doesn't show forbidden names at all. Should it point out a name that no event has?
3. **Overlapping exports count an event twice.** After `ann 2027-01-01T00:00:00Z view` is loaded under two batch names, `STEPS view view` has her reach step 2. The copy can't be removed. Should an identical line be taken for the same event?
4. **A byte order mark splits an account in two.** With one before `ann … signup`, and a plain `ann … pay` after it, there are two accounts and nobody paid. The two names look the same, and can't be mended. Should such a line be refused?
5. **A clause that's written after `STEPS` becomes steps.** `STEPS signup pay UNTIL 2026-01-01T00:00:00Z` gets `OK`, with no period and two extra steps that nobody reached. Should a step that's a time be refused?

The owner has already accepted these, which behave as described:
- `pay` loaded before `signup` at the same instant makes a dropout.
- One event that's misdated 2072 sets `LATEST`, and a running trial then counts as lost.
- `LOAD x 2501` ends the session, with its funnels and groups.
- With 100 MB, loads go on to 3 million events, where even a two-step funnel is refused.
