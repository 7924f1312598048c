# Reviews

## 2027-01-07, of aebb147
I ran the built program against pretend loggers on real sockets. Unless a case says otherwise, they're north and south, each with a period of 10,000 µs.

### Bugs, worst first
1. **After a restart, a stop with `--grace` loses the one new event, and calls saved ones NOT SAVED.**
   - Input: 20,000 files of 15 s each, with north whole and south unfetched. North still lists their trips, which cover a week, and south is silent. Start with `--before 0s --after 15s --grace 3s`. North trips after 2 s, and SIGTERM comes 17 s later.
   - Right: the new event is saved, with exit code 0, within 4 s. It's the only file to write. The ticket says that a stop ends on time, and README.md that it saves the open events first.
   - Got: no new file, exit code 1 after 11.3 s, and `couldn't save 14489 of the events`. All but one of those were in the folder already, with nothing to add. With 5,000 files and `--grace 1s`, the new event was lost too, after 2.7 s. Without `--grace` it's saved.
   - README.md warns that such a stop can run late, but not that events which were saved long ago use up a new one's time.
2. **A late trigger brings back an archived event's window, and calls its saved samples overwritten.**
   - Input: `--before 1s --after 2s --patience 1s --timeout 500ms`. North keeps 4 s of samples, and trips at sample t. South is silent, and trips at t + 250. Once north's event is saved, with 301 of 301 from north, run `mv events/*.json archive/`. South answers 2 s later, in the same run.
   - Right: a file for south's trigger alone, from t + 150 to t + 450. README.md says that only the files still in the folder are joined to it, and rule 1 in NOTES.md that a moved event isn't accounted for again.
   - Got: a file from t − 100 to t + 450, whose only trigger is south's. So it begins 3.5 s before that trigger. It and its report call north's t − 100 to t + 149 overwritten, though the archive has them and they're in no window of this file's trigger.
3. **With eight unreadable samples, none of the good ones around them is ever fetched.**
   - Input: 8 files, each with all 301 of south's samples unfetched. South has them all, but any reply that would include a file's middle sample fails. Run for four minutes, and stop.
   - Right: 300 of 301 in each file, as happens with 1 or 4 such files. README.md says that a failing range is tried "in smaller pieces, to get the samples around the bad one", and gives no limit. Rule 11 excuses a request that fails for another sample's sake, but here no smaller one is tried.
   - Got: 0 of 301 in every file, with 8 files or 10. The last tries still asked for all 301. With 7 files, most stopped at 226. The rest are lost once south overwrites them.
4. **One slow rename stops the fetching from every logger.**
   - Input: `--before 1s --after 2s`, and loggers that keep 5 s. Delay one save's rename by 10 s, with `strace -f -p PID -e trace=renameat2,renameat,rename -e inject=renameat2,renameat,rename:delay_enter=10000000:when=1`. North trips, and trips again 5 s later.
   - Right: both events are whole, as they are when an fsync is delayed instead. README.md says that a hung disk holds up no fetching, and names a hung rename only as making a stop late.
   - Got: north wasn't asked for 10.2 s, and the second event had 0 of 301 from each logger, all overwritten.
5. **Putting archived files back can keep a start from watching for minutes.**
   - Input: `--before 1s --after 2s --patience 3s`, and loggers that keep 30 s. North lists 5,000 old trips, 10 s apart, while south is silent. Archive the 5,000 files. South comes back with a trip 50 ms after each, which makes 5,000 more. Stop, put the archived files back to be filled, and start again just as a truck trips north.
   - Right: the loggers are asked within seconds, and the truck's event is whole. With 10,000 files that don't overlap, the first request takes 0.4 s.
   - Got: no request and no log line for 110 s, and the truck's event had 0 of 301 from each logger. With just 500 overlaps among 10,500 files, it took 21 s.
6. **A very long event makes a stop miss `--grace` by a little.**
   - Input: four hours of unbroken triggers on four 1 kHz loggers, all fetched, with an empty folder and `--grace 1s`. Send SIGTERM.
   - Right: an exit within 2 s, by rule 14. None of README.md's limits applies.
   - Got: 2.3 s. Three hours took 2.1 s, and one hour 1.7 s. Each was run once.

### Gaps that could hurt, for the owner to decide
I saw each of these. README.md or NOTES.md names the first five.
- **`--grace` can lose all of a long event.** With `--grace 1s`, an hour on four 1 kHz loggers was NOT SAVED. Without it, the stop saved it in 2.5 s.
- **A loss can leave no record.** With the reports and the log on one full pipe, and the folder gone, a stop exited with 1, and its NOT SAVED report went nowhere.
- **A longer `--grace` hides a dropped report.** With a full pipe, `--grace 3s` exits with 101, but `--grace 20s` drops the report after 5 s and exits with 0.
- **A kill loses the open events** with no report, until a logger lists their trips again.
- **Without `.ledger`, an archived event comes back** empty under its old name, with no warning. The next `mv` would replace the good file.
- **A link in the folder to an archived file** can't be read. While a logger lists its trip, each run fails to save that event, prints it as NOT SAVED and exits with 1.
- **If the folder is moved and made again** under a running worker, a second worker can use it too, though NOTES.md says that only one can.

### Tried, and found sound
- 24 random runs of 50 s with four loggers, odd names and periods, outages, bad and short replies, the three signals, kills and restarts. Every window, trigger and reading was right at the end, and nothing stayed unfetched.
- The ticket's backlog with slow syncs, renames and removals. The stop was on time, and the files that changed, the reports and the count of files left agreed.
- Stops at ten points while a 410 MB file was read and filled.
- Output to a paused or closed terminal, a full socket, a file and a full disk, with and without `--grace`.
- 200 silent loggers beside a good one, extreme values of the options, a folder reached through a link, a second worker, and `nohup`.
