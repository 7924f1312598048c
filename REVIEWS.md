# Reviews

## 2027-01-07, of aebb147
I ran the built program against pretend loggers on real sockets. Unless a case says otherwise, they're north and south, each with a period of 10,000 µs.

### Bugs, worst first
1. **After a restart, a stop with `--grace` loses the one new event, and calls saved ones NOT SAVED.**
   - Input: 20,000 files of 15 s each, with north whole and south unfetched. North still lists their trips, which cover a week, and south is silent. Start with `--before 0s --after 15s --grace 3s`. North trips after 2 s, and SIGTERM comes 17 s later.
   - Right: the new event is saved, with exit code 0, within 4 s. It's the only file to write. The ticket says that a stop ends on time, and README.md that it saves the open events first.
   - Got: no new file, exit code 1 after 11.3 s, and `couldn't save 14489 of the events`. All but one of those were in the folder already, with nothing to add. With 5,000 files and `--grace 1s`, the new event was lost too, after 2.7 s. Without `--grace` it's saved.
   - README.md warns that such a stop can run late, but not that events which were saved long ago use up a new one's time.
2. **A late trigger brings back an archived event's window, and calls its saved samples overwritten.**
   - Input: `--before 1s --after 2s --patience 1s --timeout 500ms`. North keeps 4 s of samples, and trips at sample t. South is silent, and trips at t + 250. Once north's event is saved, with 301 of 301 from north, run `mv events/*.json archive/`. South answers 2 s later, in the same run.
   - Right: a file for south's trigger alone, from t + 150 to t + 450. README.md says that only the files still in the folder are joined to it, and rule 1 in NOTES.md that a moved event isn't accounted for again.
   - Got: a file from t − 100 to t + 450, whose only trigger is south's. So it begins 3.5 s before that trigger. It and its report call north's t − 100 to t + 149 overwritten, though the archive has them and they're in no window of this file's trigger.
3. **With eight unreadable samples, none of the good ones around them is ever fetched.**
   - Input: 8 files, each with all 301 of south's samples unfetched. South has them all, but any reply that would include a file's middle sample fails. Run for four minutes, and stop.
   - Right: 300 of 301 in each file, as happens with 1 or 4 such files. README.md says that a failing range is tried "in smaller pieces, to get the samples around the bad one", and gives no limit. Rule 11 excuses a request that fails for another sample's sake, but here no smaller one is tried.
   - Got: 0 of 301 in every file, with 8 files or 10. The last tries still asked for all 301. With 7 files, most stopped at 226. The rest are lost once south overwrites them.
4. **One slow rename stops the fetching from every logger.**
   - Input: `--before 1s --after 2s`, and loggers that keep 5 s. Delay one save's rename by 10 s, with `strace -f -p PID -e trace=renameat2,renameat,rename -e inject=renameat2,renameat,rename:delay_enter=10000000:when=1`. North trips, and trips again 5 s later.
   - Right: both events are whole, as they are when an fsync is delayed instead. README.md says that a hung disk holds up no fetching, and names a hung rename only as making a stop late.
   - Got: north wasn't asked for 10.2 s, and the second event had 0 of 301 from each logger, all overwritten.
5. **Putting archived files back can keep a start from watching for minutes.**
   - Input: `--before 1s --after 2s --patience 3s`, and loggers that keep 30 s. North lists 5,000 old trips, 10 s apart, while south is silent. Archive the 5,000 files. South comes back with a trip 50 ms after each, which makes 5,000 more. Stop, put the archived files back to be filled, and start again just as a truck trips north.
   - Right: the loggers are asked within seconds, and the truck's event is whole. With 10,000 files that don't overlap, the first request takes 0.4 s.
   - Got: no request and no log line for 110 s, and the truck's event had 0 of 301 from each logger. With just 500 overlaps among 10,500 files, it took 21 s.
6. **A very long event makes a stop miss `--grace` by a little.**
   - Input: four hours of unbroken triggers on four 1 kHz loggers, all fetched, with an empty folder and `--grace 1s`. Send SIGTERM.
   - Right: an exit within 2 s, by rule 14. None of README.md's limits applies.
   - Got: 2.3 s. Three hours took 2.1 s, and one hour 1.7 s. Each was run once.

### Gaps that could hurt, for the owner to decide
I saw each of these. README.md or NOTES.md names the first five.
- **`--grace` can lose all of a long event.** With `--grace 1s`, an hour on four 1 kHz loggers was NOT SAVED. Without it, the stop saved it in 2.5 s.
- **A loss can leave no record.** With the reports and the log on one full pipe, and the folder gone, a stop exited with 1, and its NOT SAVED report went nowhere.
- **A longer `--grace` hides a dropped report.** With a full pipe, `--grace 3s` exits with 101, but `--grace 20s` drops the report after 5 s and exits with 0.
- **A kill loses the open events** with no report, until a logger lists their trips again.
- **Without `.ledger`, an archived event comes back** empty under its old name, with no warning. The next `mv` would replace the good file.
- **A link in the folder to an archived file** can't be read. While a logger lists its trip, each run fails to save that event, prints it as NOT SAVED and exits with 1.
- **If the folder is moved and made again** under a running worker, a second worker can use it too, though NOTES.md says that only one can.

### Tried, and found sound
- 24 random runs of 50 s with four loggers, odd names and periods, outages, bad and short replies, the three signals, kills and restarts. Every window, trigger and reading was right at the end, and nothing stayed unfetched.
- The ticket's backlog with slow syncs, renames and removals. The stop was on time, and the files that changed, the reports and the count of files left agreed.
- Stops at ten points while a 410 MB file was read and filled.
- Output to a paused or closed terminal, a full socket, a file and a full disk, with and without `--grace`.
- 200 silent loggers beside a good one, extreme values of the options, a folder reached through a link, a second worker, and `nohup`.

## 2027-01-07, second review, of ee0ece2
The code is the same as above, and those six bugs aren't repeated here. I ran the built program against pretend loggers on real sockets. Unless a case says otherwise, they're north and south, each with a period of 10,000 µs, and the options are the defaults.

### Bugs, worst first
1. **Putting back a damaged copy of an archived file leads to the good one being replaced by an empty event.**
   - Input: `--before 1s --after 2s`, loggers that keep 20 s, the clock at 110 s, and a trip at north's 10000. Save the event, stop, and run `mv events/*.json archive/`. Copy the file back, but cut short at 8,192 bytes, as an interrupted copy leaves it. Run again at 200 s, with the trip still listed. Stop, and run the same `mv`.
   - Right: the archive still has 301 of 301 from each logger, by rule 8. README.md says that a new file never takes a name that has been used. Its one limit about damaged files needs a kill, and there was none.
   - Got: the copy was set aside, and an event with 0 of 301 from each was saved under the archived file's name, with no `-2`. The `mv` replaced the only whole file with it. The same happened when the copy was whole, but had a `"note"` field added.
   - NOTES.md says that a damaged file's name "is then free again", which here breaks its own rule 8.
2. **After a restart, an archived event with one unreadable sample loses a new truck.**
   - Input: north keeps 20 s and south 10 minutes. North trips, and one of south's readings in that window is `null`. Wait until the file has south's other 1,500 samples. Stop, archive the file, and start again, with the trip still listed. South trips 2 s later.
   - Right: the new event is whole, as it is if the file is left in the folder. The old event is skipped, so none of its samples is wanted. Even a wanted range that keeps failing mustn't keep a logger's trips from being heard, by rule 5.
   - Got: south was asked for the archived event's samples, and logged as failed. Its trip was heard so late that the new event had 0 of 1,501 from north, all overwritten. Both of two runs did this.
3. **On a link that fails some requests, a fill loses samples that an open event gets.**
   - Input: 1 kHz loggers that keep 60 s, and a 30 s file that began 45 s ago, with all of south's samples unfetched. South answers every second request with status 503, whatever it asks for.
   - Right: 30,001 of 30,001, by rule 11, since south would send them all and none is unreadable. An open event with the same window and link gets them all.
   - Got: 1,000 of 30,001, and the rest overwritten. With half of the requests failing at random, it got 24,444, and the open event again got all.
   - It's the same with a logger that's busy for 50 ms after each reply. South came back 45 s after a trip, and in 23 s the fill got 10,636 of 15,001, logging "keeps failing" ten times. Back at 40 s, with the event still open, it sent them all in 1.6 s.
4. **While an event waits for the disk, a logger that comes back isn't asked for its samples.**
   - Input: `--before 1s --after 2s --patience 3s`, and loggers that keep 20 s. North trips while south is silent, and south answers 10 s later. Delay the save's first fsync by 30 s, with `strace -f -p PID -e trace=fsync,fdatasync -e inject=fsync,fdatasync:delay_enter=30000000:when=1`.
   - Right: 301 of 301 from south, as on a sound disk. README.md says that a hung disk holds up no fetching, apart from a rename.
   - Got: none of the 83 requests that south answered in the next 22 s asked for a sample. The file ended with 0 of 301 from south, all overwritten. The same happened with the disk full for that long (`error=ENOSPC`), and with the folder moved away.
5. **A long list of archived trips on two loggers stops all the watching for minutes at a start.**
   - Input: loggers that keep 30 s, and that each list 200,000 old trips, a minute apart, with south's 50 ms after north's. The folder has no event file, and its `.ledger` has them all as saved (I generated it). North trips 2 s after the start.
   - Right: the truck's event is whole. Each list is under a sixth of the 16 MiB that README.md allows. When only north lists the 200,000, the longest pause is 0.4 s.
   - Got: neither logger was asked for 167 s, nothing was logged about it, and the truck's event had 0 of 1,501 from each. With 100,000 trips it was 38 s and 352 of 1,501, and with 50,000 it was 8 s.
   - README.md only warns that 30,000 open events held up the requests for 2 s.
6. **An event that joins many files takes minutes to save, and new events wait behind it.**
   - Input: 1 kHz loggers, and 2,000 files of 15 s each, 30 s apart, with north whole and south unfetched. South comes back with a stuck gauge, listing a trip every 10 s across them all. North trips 3 s later, outside that window.
   - Right: both events are saved within seconds of closing. Joining a trigger to the same samples in one 2 GB file takes 9 s.
   - Got: the truck's event was saved after 287 s. The join took about 73 s with 1,000 files, and 22 s with 500. With 1,000 files and `--grace 20s`, a stop 20 s after the truck lost its event as NOT SAVED, though all of it had been fetched.
7. **A longer `--after` brings an archived event back, and calls its saved samples overwritten.**
   - Input: `--before 1s --after 2s`, loggers that keep 20 s, the clock at 110 s, and trips at north's 10000 and 10400. Save both, stop, and archive only the first. Run again at 200 s with `--after 4s`.
   - Right: the first event is skipped. NOTES.md says that's so even if `--after` has changed, and rule 1 that it isn't accounted for again. No trigger is new.
   - Got: the second file was replaced by one from 99 s to 108 s, with both triggers. It and its report call 9900 to 10299 overwritten, though the archive has 9900 to 10200.

### Gaps that could hurt, for the owner to decide
I saw each of these. README.md or NOTES.md names the rule behind each.
- **One unreadable sample in an open event keeps that logger's trips from being heard** until the event is saved. South tripped 18 s after such an event's trigger, and north, which keeps 20 s, gave that truck 80 of 1,501.
- **One reply with a wrong clock ends a fill for good.** South's first reply after an outage was 1,024 weeks ahead, as in a GPS rollover. Its range became overwritten, and wasn't fetched though every later reply showed that south had it.
- **A slow logger that's catching up keeps new events off the disk.** With 40 files to fill at 500 samples a second, a new event was saved after 122 s, and not 15 s. A kill in that time would lose the other loggers' samples too.
- **Renaming a logger brings its archived events back empty,** under `-2` names, even if only a capital changes.
- **If the folder is away for a few seconds while a fill arrives,** the samples are dropped with no log line. They weren't asked for again when it was back, and the stop exited with 0.
- **A link to an archived file keeps the worker from starting,** if its name overlaps another file's. It exits with 1 before it asks any logger.

### Tried, and found sound
- Replies that are chunked, HTTP/1.0, closed without notice, dripped, endless, deeply nested, redirected, or 503 with an hour's `Retry-After`. Also extra fields, a byte-order mark, extreme readings, and a logger's name that looks like a part of the file.
- URLs with a query, a final slash or a host's name, and `http_proxy` set.
- Standard output and error closed, or sharing one file, and a log whose reader has gone.
- Adding a logger between runs, a restart on a link slower than its logger, and reading back and extending a 2 GB event.
- 88,000 polls beside a logger that always times out, with no growth in memory or open files.
