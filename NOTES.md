# Notes

## Open questions about the spec
- **How can a range be exact for samples that were never seen?** An overwritten sample takes its timestamp with it, and a dead logger says nothing at all. So the logger interface ties numbers to time: sample n is taken n periods after the Unix epoch, as on loggers that share a GPS clock. Loggers that count from their own start would need an adapter.
- **Is a sample "overwritten" if its logger is silent?** It may be, but the worker can't know. It says "overwritten" only on the logger's word, and "unfetched" otherwise.
- **What if the triggers never pause?** The spec makes overlapping triggers one event and sets no longest event. So an event stays in memory, and grows, until there's a pause or the worker is stopped. If it outgrows the memory, the worker crashes, and every open event is lost with no report. A longest event would prevent that, but would split triggers that overlap.
- **How far back should a start look?** It collects every trip that the loggers still list, since it can't tell which it missed. So an event whose file was moved away comes back under the same name, with its samples called overwritten, and moving that to the same place would replace the good file. A record of how far the last run got, or a limit on a trip's age, would prevent that.
- **May a logger list any number of trips?** They come in one reply, which `--batch` doesn't shorten. If that takes longer than `--timeout`, or is over 16 MiB (1.2 million trips), the logger fails every request and counts as silent. Sending them in pages would mend that, but changes what a logger has to do.
- **Should a stop give up on a disk that hangs?** It waits for as long as the disk takes, so a second Ctrl-C or a kill then loses the events with no report. A time limit would get them reported, but could abandon a slow save that would have worked.

## Rules that must always hold
1. Every sample in an event's window is either saved or reported missing, by logger and exact range, and never both.
2. That's so even when the worker is told to stop.
3. A sample is only called overwritten if its logger no longer has it. Any other missing sample is called unfetched.
4. Triggers whose windows overlap end up in one event, however late they're heard of, and no sample is stored twice.
5. Each logger is asked first for the wanted sample that it will overwrite first.
6. A silent logger never delays fetching from the others, and can't keep an event from being saved.
7. A sample that has been saved is never lost by a later save.

## Other rules
- A window includes both of its ends, so two that share only an instant overlap.
- An event is saved once every logger has sent its samples and has answered from `--before` past the window's end, when no new trigger can overlap it.
- Otherwise it's saved `--patience` after that should have happened, counting `--after` and `--before` from when its latest trigger was heard of. A logger that's still sending samples gets `--patience` from its latest ones.
- A logger is only given up on once a request that was sent during that wait has failed or brought nothing. So a long `--poll` or `--timeout`, or a suspended worker, makes the wait longer.
- A failed request is tried again after 0.1 s, and the pause doubles up to 2 s. The worker never stops trying a logger.
- An event that was saved with unfetched samples is fetched again only if a later trigger overlaps it, or the worker restarts.
- At each start, the worker collects every trip that the loggers still list, adds what it gets to the files that are there, and reports those events again.
- A kill or a power cut loses the open events without a report, until the next start hears of their trips again.
- Samples that a logger lost by restarting count as overwritten, since they're before its `oldest`.
- If a sample is fetched twice with different readings, the first is kept.
- If a logger's period changes between runs, an event that spans both lists it once for each period.
- An event that can't be saved is kept in memory and tried again every 5 s. If it still can't be at a stop, it's printed as NOT SAVED, with the ranges of all its samples that aren't in a readable file. An earlier run, or a save that failed late, may have left some or all of them there.
- A damaged event file that's in the way of a save is renamed to end in `.damaged-` and the time. One that lists a logger twice, or has a field added, counts as damaged.
- A report that nobody reads within 5 s is dropped, perhaps in the middle of a line, and the work goes on. The events are saved even if the exit code is then 101.
- A NOT SAVED report that can't be printed goes to the log.
- A log line is dropped if standard error is full, and the work goes on.
- If the folder is moved or removed, saves fail until it's made again.
- Only one worker can use a folder at a time.
