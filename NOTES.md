# Notes

## Open questions about the spec
- **How can a range be exact for samples that were never seen?** An overwritten sample takes its timestamp with it, and a dead logger says nothing at all. So the logger interface ties numbers to time: sample n is taken n periods after the Unix epoch, as on loggers that share a GPS clock. Loggers that count from their own start would need an adapter.
- **Is a sample "overwritten" if its logger is silent?** It may be, but the worker can't know. It says "overwritten" only on the logger's word, and "unfetched" otherwise.
- **What if the triggers never pause?** The spec makes overlapping triggers one event and sets no longest event. So an event stays in memory, and grows, until there's a pause or the worker is stopped.

## Rules that must always hold
1. Every sample in an event's window is either saved or reported missing, by logger and exact range, and never both.
2. That's so even when the worker is told to stop.
3. A sample is only called overwritten if its logger no longer has it. Any other missing sample is called unfetched.
4. Triggers whose windows overlap end up in one event, however late they're heard of, and no sample is stored twice.
5. Each logger is asked first for the wanted sample that it will overwrite first.
6. A silent logger never delays fetching from the others, and can't keep an event from being saved.
7. A sample that has been saved is never lost by a later save.

## Other rules
- A window includes both of its ends, so two that share only an instant overlap.
- An event is saved once every logger has sent its samples and has answered from `--before` past the window's end, when no new trigger can overlap it.
- Otherwise it's saved `--patience` after that should have happened, counting `--after` and `--before` from when its latest trigger was heard of. A logger that's still sending samples gets `--patience` from its latest ones.
- A logger is only given up on once a request that was sent during that wait has failed or brought nothing. So a long `--poll` or `--timeout`, or a suspended worker, makes the wait longer.
- A failed request is tried again after 0.1 s, and the pause doubles up to 2 s. The worker never stops trying a logger.
- An event that was saved with unfetched samples is fetched again only if a later trigger overlaps it, or the worker restarts.
- At each start, the worker collects every trip that the loggers still list, adds what it gets to the files that are there, and reports those events again. So an event whose file was moved away comes back.
- A kill or a power cut loses the open events without a report, until the next start hears of their trips again.
- Samples that a logger lost by restarting count as overwritten, since they're before its `oldest`.
- If a sample is fetched twice with different readings, the first is kept.
- If a logger's period changes between runs, an event that spans both lists it once for each period.
- An event that can't be saved is kept in memory and tried again every 5 s. If it still can't be at a stop, it's printed as NOT SAVED, with the ranges of all its samples that aren't in a readable file. An earlier run, or a save that failed late, may have left some or all of them there.
- A damaged event file that's in the way of a save is renamed to end in `.damaged-` and the time. One that lists a logger twice counts as damaged.
- A report that nobody reads within 5 s is dropped, and the work goes on. The events are saved even if the exit code is then 101.
- A NOT SAVED report that can't be printed goes to the log.
- A log line is dropped if standard error is full, and the work goes on.
- Only one worker can use a folder at a time.
