# Notes

## Open questions about the spec
None.

## Rules that must always hold
Today's program breaks some of these in the cases that README.md lists under [Limits](README.md#limits), so each is only promised outside those.

1. Every sample in an event's window is either saved or reported missing, by logger and exact range, and never both. So after a stop, every open event is in a file, archived or reported, if the log is being read. An event that was saved and moved away isn't accounted for again.
2. A sample is only called overwritten if its logger has said that it no longer has it. Any other missing sample is called unfetched.
3. Triggers whose windows overlap end up in one event, however late they're heard of, and no sample is stored twice in the folder.
4. Each logger is asked first for the wanted sample that it will overwrite first, whether an open event or a file lacks it, and no sample that it would send stays unfetched while the worker runs. Only samples whose requests keep failing lose their place, and they never keep that logger's trips from being heard for more than a round, or its other samples from being fetched. A failed request that would succeed if it were just tried again costs no sample, and isn't logged as "keeps failing".
5. Neither a logger that's silent or catching up, nor the search for unfetched ranges, delays the fetching from the others or for a new truck. A silent logger can't keep an event from being saved, and a file that's waiting for one doesn't keep its samples in memory.
6. No later save or fill loses a saved sample. A fill never changes a saved reading or brings back a moved file, even after a failed write, a kill or a power cut.
7. Moving files into one archive, however often, never replaces a file there with one that the worker made anew, even after a damaged copy was put back. A name only gets a number if a file that had it was moved, deleted, joined into a longer one or set aside as damaged.
8. An event is only skipped if all of its triggers were saved and its file has been moved or deleted, even after a failed save, a kill or a power cut.
9. With `--grace`, a stop ends within a second of that time, however many files are waiting to be filled. A file that's left for lack of time is just as it was, and a later run fills it. The stop only runs later to keep a NOT SAVED report true or to get it whole into a log that's being read, and never to save an open event.

## Other rules

### Events
- Two windows that share only an instant overlap. A window that would begin before the epoch begins at it.
- An event is saved once every logger has sent its samples and has answered from `--before` past the window's end, when no new trigger can overlap it.
- Otherwise it's saved `--patience` after that should have happened, counting `--after` and `--before` from when its latest trigger was heard of. A logger that's still sending samples, for any event or file, gets `--patience` from its latest ones, unless all that the event still needs from it keeps failing.
- A logger is only given up on after a request that was sent during that wait, so a long `--poll` or `--timeout`, or a suspended worker, makes the wait longer.
- At each start, the worker collects every trip that the loggers still list, and adds what it gets to the files that are there. An archived event that overlaps none of them is skipped, even if it had unfetched samples, or `--before` or `--after` has changed.
- The `long event` line gives the window's start and the logger with the most triggers, each counted once. It's logged once in each run, after the reply that takes the event past ten minutes.
- Samples that a logger lost by restarting count as overwritten, since they're before its `oldest`.
- If a logger's period changes between runs, an event that spans both lists it once for each period.

### Failed requests
- A failed request is tried again after 0.1 s, and the pause doubles up to 2 s. The request for trips that follows a round is sent at once, and its pauses begin again at 0.1 s. The worker never stops trying a logger.
- A failed request for a file's range, or for one that keeps failing, isn't logged as an outage, and doesn't count toward giving up on the logger.
- While a logger has a range that keeps failing, its rounds are three tries, unless its link has needed more. A file's other ranges are then repeated with no pause, until a request for no samples fails.
- One `--batch` of samples loses its place at a time, or twice as many as the range before if that keeps failing too. Samples that are yet to be taken never do.
- A range that keeps failing is halved whenever its logger has nothing else to send, and otherwise every 2 s, or less often if a round of tries takes longer. The oldest goes first, and its ends before its middle.
- Once there's nothing left to halve, the unreadable ranges take turns at that slower pace, a sample at a time. When one is sent, the rest of its range gets its place back.

### Filling
- A start gives the search for ranges 0.1 s before it asks the loggers, and goes on while it fetches, beginning with the files whose samples a logger still has. A range that hasn't been found yet can be passed by a later sample.
- A file that can't be read in that search is tried again every 5 s, and only the first such failure is logged.
- A range that's only known to be partly overwritten counts as a part that has arrived. The part before a range that keeps failing is written after `--patience`, even while the logger sends other samples.
- Samples that have arrived for a file are written before an event that lacks them is joined to it, so a `filled` report may come just before the `saved` one.
- A file in which nothing but `oldest` would change is neither rewritten nor reported, unless its save failed and is being tried again. So a restart with nothing new prints nothing.

### The folder
- An event or a fill that can't be written is kept in memory, and tried again every 5 s.
- A file keeps its name while it stays in the folder and its window is unchanged. If one is put back beside a later one with the same window, they're joined under the later one's name.
- A damaged event file that's in the way of a save is renamed to end in `.damaged-` and the time. One that lists a logger twice, or has a field added, counts as damaged. The triggers in its window then count as never saved.
- A `.ledger` that can't be read at all is renamed in the same way. A line of it that was cut short is logged as damage.
- A save that needs a new name or has a new trigger fails if `.ledger` can't be written first. A failure to update it afterward is only logged, and is tried again after the next save and at a stop.
- While the folder is missing, even an event that would have been skipped fails to be saved.

### A stop with `--grace`
- A fill that's under way when the stop begins is put off if there are events to save, and begun again after them. Neither waits for the reader of the reports.
- Once the time has run out, no fill is begun except ahead of an event. A write that's under way gets 0.3 s more, and so do the open events.
- A fill that has replaced its file by then is reported as filled, even if there's no time to sync the folder, which is logged. One that hangs while it replaces the file has failed.
- The files left to fill don't include those that have been moved away, or whose fill has failed. If the folder can't be listed in 0.2 s once the time has run out, a file that was moved since the last listing still counts.
- A failed fill whose file there's no time to read only lists the samples that were fetched for it. An event's files are still read, but one that takes over 0.1 s counts as unreadable, and so do those after it. That's logged.
- Any report that's still unread 0.7 s after the time has run out is dropped, with exit code 101, or 1 if something wasn't saved.

### Reports and the log
- A NOT SAVED report leaves out the samples that are in a readable file, which may be all of them. Lost events and fills that overlap share one report.
- If the NOT SAVED reports can't all be printed, or nobody reads them in time, they all go to the log, after a blank line. With `--grace`, that's 0.3 s after the time has run out, or 0.15 s after they're ready if that's later. Any other report that's unread by then is dropped.
- A full log counts as unread if it takes none of them within 5 s, or by 0.8 s after the time has run out, though it always gets 0.15 s. Once it has taken some, its reader may pause for up to 5 s.
- Any other log line is dropped if standard error is full, and the work goes on.
