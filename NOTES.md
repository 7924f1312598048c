# Notes

## Open questions about the spec
None.

## Rules that must always hold
They hold within the limits that README.md gives.

1. Every sample in an event's window is either saved or reported missing, by logger and exact range, and never both. So after a stop, every open event is in a file, archived or reported, if the log is being read. An event that was saved and moved away isn't accounted for again.
2. A sample is only called overwritten if its logger has said that it no longer has it. Any other missing sample is called unfetched.
3. Triggers whose windows overlap end up in one event, however late they're heard of, and no sample is stored twice in the folder.
4. Each logger is asked first for the wanted sample that it will overwrite first, whether an open event or a file lacks it, and no sample that it would send stays unfetched while the worker runs. Only samples whose requests keep failing lose their place, and they never keep that logger's trips from being heard or its other samples from being fetched. A failed request that would succeed if it were just tried again costs no sample, and isn't logged as "keeps failing".
5. Neither a logger that's silent or catching up, nor the search for unfetched ranges, delays the fetching from the others or for a new truck. A silent logger can't keep an event from being saved, and a file that's waiting for one doesn't keep its samples in memory.
6. No later save or fill loses a saved sample. A fill never changes a saved reading or brings back a moved file, even after a failed write, a kill or a power cut.
7. Moving files into one archive, however often, never replaces a file there with one that the worker made anew, even after a damaged copy was put back. A name only gets a number if a file that had it was moved, deleted, joined into a longer one or set aside as damaged.
8. An event is only skipped if all of its triggers were saved and its file has been moved or deleted, even after a failed save, a kill or a power cut.
9. With `--grace`, a stop ends within a second of that time, however many files are waiting to be filled. A file that's left for lack of time is just as it was, and a later run fills it. The stop only runs later to keep a NOT SAVED report true or to get it whole into a log that's being read, and never to save an open event.

## Other rules
- A window includes both of its ends, so two that share only an instant overlap.
- An event is saved once every logger has sent its samples and has answered from `--before` past the window's end, when no new trigger can overlap it.
- Otherwise it's saved `--patience` after that should have happened, counting `--after` and `--before` from when its latest trigger was heard of. A logger that's still sending samples, for any event or file, gets `--patience` from its latest ones, unless all that the event still needs from it keeps failing.
- A logger is only given up on once a request that was sent during that wait has failed or brought nothing, or the samples that are left keep failing. So a long `--poll` or `--timeout`, or a suspended worker, makes the wait longer.
- A failed request is tried again after 0.1 s, and the pause doubles up to 2 s. The request for trips that follows a round is sent at once, and its pauses begin again at 0.1 s. The worker never stops trying a logger. A failed request for a file's range, or for one that keeps failing, isn't logged as an outage, and doesn't count toward giving up on the logger.
- A file's unfetched range is wanted if a listed logger has that name and period, whichever run saved it, and even if no logger lists its trip.
- A file is filled once one logger's ranges in it are all fetched or overwritten. A part is written when that logger has sent no more for `--patience`, or at a stop.
- A range that's only known to be partly overwritten counts as a part that has arrived. The part before a range that keeps failing is written after `--patience`, even while the logger sends other samples.
- While a logger has a range that keeps failing, its rounds are three tries, unless its link has needed more. A file's other ranges are then repeated with no pause, until a request for no samples fails.
- One `--batch` of samples loses its place at a time, or twice as many as the range before if that keeps failing too. Samples that are yet to be taken never do.
- A range that keeps failing is halved whenever its logger has nothing else to send, and otherwise every 2 s, or less often if a round of tries takes longer. The oldest goes first, and its ends before its middle.
- Once there's nothing left to halve, the unreadable ranges take turns at that slower pace, a sample at a time. When one is sent, the rest of its range gets its place back.
- A start gives the search for ranges 0.1 s before it asks the loggers. In a large folder, a range that hasn't been found yet can be passed by a later sample.
- A file that can't be read in that search is tried again every 5 s, and only the first such failure is logged.
- Files that gain samples are filled before those that only turn overwritten, at a stop too. A stop saves the open events before either.
- Once `--grace` has run out, no fill is begun except ahead of an event. The files left to fill don't include those that have been moved away, or whose fill has failed. If the folder can't be listed in 0.2 s by then, a file that was moved since the last listing still counts.
- A write that's under way when `--grace` runs out gets 0.3 s more, and so do the open events. A fill that has replaced its file by then is reported as filled, even if there's no time to sync the folder, which is logged. One that hangs while it replaces the file has failed.
- With `--grace`, a fill that's under way when the stop begins is put off if there are events to save, and begun again after them.
- Samples that have arrived for a file are written before an event that lacks them is joined to it, so a `filled` report may come just before the `saved` one.
- A file that's moved away or damaged isn't filled or reported. One that's put back is filled from the next start at the latest.
- A fill that can't be written is tried again, and reported at a stop, like an event that can't be saved.
- A file in which nothing but `oldest` would change is neither rewritten nor reported, unless its save failed and is being tried again.
- At each start, the worker collects every trip that the loggers still list, and adds what it gets to the files that are there. It skips those that were saved and moved away, even if the file had unfetched samples, or `--before` or `--after` has changed.
- A trigger is known by its time and its logger's name.
- A long event is logged after the reply that takes it past ten minutes, and its triggers so far are each counted once. The next run logs it again, if the loggers still list its trips.
- A kill or a power cut loses the open events without a report, until the next start hears of their trips again.
- Samples that a logger lost by restarting count as overwritten, since they're before its `oldest`.
- If a sample is fetched twice with different readings, the first is kept.
- If a logger's period changes between runs, an event that spans both lists it once for each period.
- An event that can't be saved is kept in memory and tried again every 5 s. If it still can't be at a stop, it's printed as NOT SAVED, with the ranges of all its samples that aren't in a readable file. An earlier run, or a save that failed late, may have left some or all of them there.
- Once `--grace` has run out, a failed fill whose file there's no time to read only lists the samples that were fetched for it. An event's files are still read, but one that takes over 0.1 s counts as unreadable, and so do those after it. That's logged.
- A damaged event file that's in the way of a save is renamed to end in `.damaged-` and the time. One that lists a logger twice, or has a field added, counts as damaged. The triggers in its window then count as never saved.
- A save that needs a new name or has a new trigger fails if `.ledger` can't be written first. A failure to update it afterward is only logged, and is tried again after the next save and at a stop.
- A `.ledger` that can't be read at all is renamed like a damaged event file.
- If a file is put back beside a later one with the same window, they're joined under the later one's name.
- A report that nobody reads within 5 s is dropped, perhaps in the middle of a line, and the work goes on. One that's dropped whole doesn't change the exit code. The events are saved even if the exit code is 101.
- Once a stop with `--grace` has begun, saving and filling don't wait for the reader. Any report that's still unread 0.7 s after the time has run out is dropped, with exit code 101, or 1 if something wasn't saved.
- If the NOT SAVED reports can't all be printed, or nobody reads them in time, they all go to the log, after a blank line. With `--grace`, that's 0.3 s after the time has run out, or 0.15 s after they're ready if that's later. Any other report that's unread by then is dropped.
- Any other log line is dropped if standard error is full, and the work goes on.
- If the folder is moved or removed, saves fail until it's made again, even of events that would have been skipped.
- Only one worker can use a folder at a time.
