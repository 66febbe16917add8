# Reviews

## 2027-01-07, at 1d132a3
Tried on the built program:
- About 1,000 runs with numbered readings, each stopped or killed at random, under several `--max-size`s and beside a `collect --remove` that was killed too. No covered time had a hole. Each confirmed fault was in FOLDER, DEST or `list --deleted`, unless that had forgotten it (question 1 below), and no incident was in both lists.
- 300 `fault`s at once, odd and 130 KB messages, the options at their limits, and `export` piped into `record`.
- Segments, logs, deleted.jsonl and run.json that were cut short, links into and out of FOLDER and DEST, and 9,000 incidents.

Full disks, power cuts, FAT and a change of the date were only read in the code. For another machine, I changed `boot_id` in run.json.

### Bugs, worst first
**1. Running the recorder on another machine's disk dates that FOLDER in the future.** README.md tells you to do this for a dead robot.
- Input: record a fault in `box`, and kill the recorder. Change `boot_id` in box/run.json, as if the disk had moved to this machine. Then run `sleep 1 | moments record box --max-size 1000G --min-size 999G`, and export the incident. The system's date is right throughout.
- Right: the restart is dated now. NOTES.md says that the recorder takes the system's date when it starts, and goes by the uptime only "if the date has gone back".
- Seen: at 21:56:41, on a machine that had been up for 1,062 s, it saved `unclean stop; the recorder restarted at 2027-01-07T22:14:22.323Z`, with no warning. That's the crash's time plus the machine's whole uptime, which in an office may be months. Later runs keep the error, so a disk that goes back in a robot has wrong names and times from then on. After a second change of `boot_id`, a fault at 21:56:42 was named `20270107T223206.789Z`, with a `clock` line that put the system's date 2,124 s behind.

**2. A FAULT line that starts with white space is silently no fault.**
- Input: `printf ' FAULT critical bumper hit\n' | moments record box`, and then `moments list box`. A tab does the same, and so does the CR that a device leaves in front if it ends its lines with LF CR.
- Right: a `critical` incident. README.md says that "a line whose first word is `FAULT` is also a fault".
- Seen: exit code 0, nothing in the log and no incident, so nothing keeps those readings.

**3. Deleting for space follows a link, and empties a kept incident.**
- Input: take three finished incidents of a few KB, and in box/incidents run `mv NAME NAME.keep; ln -s NAME.keep NAME`, which lets `export` read the kept one. Then record with a `--max-size` that has no room for it (I used 70K).
- Right: NAME.keep is untouched. NOTES.md says that it's "never deleted", and that "a link to somewhere else is reported and left alone".
- Seen: `deleted warning incident NAME for space`. NAME.keep lost every segment and its faults.jsonl, and has only a `deleted-….jsonl`. A link that leaves FOLDER is left alone, as it should be.

**4. `collect --remove` can destroy the only text of a damaged fault.**
- Input: with `--before 5s --after 200ms`, record `FAULT info first` and collect it. Record `FAULT critical bumper hit` at once, which reopens the incident, and let it finish. Change the first byte of the second line of its faults.jsonl. Run `collect box dest --remove`.
- Right: the damaged line is copied, as a first copy would have it, or else the incident stays. By rule 8, "`--remove` takes an incident only when DEST has all of it".
- Seen: `NAME  info  updated removed` and exit code 0, with `has a fault that can't be read` on standard error. A person could still read that line, but now "bumper hit" is in no faults.jsonl, and the copy is an `info` with one fault.

**5. One plain file that's named like an incident keeps the recorder from starting.**
- Input: after `collect box dest --remove`, put the readings back with `moments export dest NAME > box/incidents/NAME`.
- Right: it's reported and passed over, like an incident whose faults can't be read, and recording goes on.
- Seen: `record`, `list` and `list --deleted` all exit with 1 and `it isn't a folder`, until the file is moved.

**6. An `export` whose incident goes meanwhile is cut short, and exits with 0.**
- Input: an incident with 1,200,000 readings. Run `moments export box NAME | (sleep 2; cat > out)`, and in those two seconds `moments collect box dest --remove`.
- Right: all the readings, or an error and exit code 1. By rule 3, an incident says exactly which times it lacks, and this one never lacked these.
- Seen: 300,000 readings, exit code 0 and nothing on standard error. The last lines call the rest `missing`, just as if it had never been recorded, though DEST has it.

### For the owner to decide
1. Should `list --deleted` say when it has forgotten deletions? With `--max-size` at 400K or less it kept the last 113, and gave no sign of the earlier ones. An engineer would take such an incident for collected, which is the doubt that the ticket is meant to end. See open question 1 in NOTES.md.
2. Should `--remove` spare other files in an incident's folder? A notes.txt beside a copy on the stick was deleted by `collect stick archive --remove`, without being copied or mentioned.
3. Should `collect` fail if run.json is damaged? With an empty one, it called three finished incidents `waiting`, copied nothing and exited with 0, though it did report the damage.
4. How should a crash be dated if run.json is damaged and there are no readings or incidents? It became the incident `19700101T000000.000Z`.
5. Is `collect --remove` fast enough beside a running recorder? For 9,000 small incidents, which about fill the default `--max-size`, it took 213 s, against 59 s with the recorder stopped. Each removal is slower the more incidents there are.

## 2027-01-07, a second review, at 5db3456
The code hasn't changed since the review above, so its bugs and questions stand. Tried on the built program:
- Full disks under FOLDER and DEST, a boot in 1970 and a correction of the date, slow syncs, and disks that refuse links or a deletion. I stood in for these by changing the answers to its system calls with ptrace.
- 300,000 numbered readings each from a terminal, two kinds of socket and a non-blocking pipe, through 16 stops and some 2,600 `fault`s each, and from a file in one run. Every byte and fault was kept.
- Incidents that were put back, folders that were moved while recording, a long `--silence`, damage that leaves a log readable, odd file names, closed or full outputs, and 2,000,000 faults in one incident.

Power cuts and a real FAT stick are still untried.

### Bugs, worst first
**1. A running recorder ignores an incident that's put back, so it loses readings, or a more severe one is deleted in its place.** NOTES.md allows both renaming an incident to NAME.keep and putting one back, and `export` can read it only under its own name.
- Input: record 50 readings a second with `--before 1s --after 5s --segment 200ms`, and report a `critical` fault. In box/incidents, run `sleep 0.5; mv NAME NAME.keep; sleep 0.5; mv NAME.keep NAME`. Record for six more seconds.
- Right: the whole window is covered, by rule 1. When it came back, all its readings so far were still on the disk, and `list` showed it as `waiting`, with nothing missing.
- Seen: it finished with 68 readings, against 299 without the renames, and the log had no warning. Of its 6 s, 4.6 s were `missing`, including a second that `list` had called `covered` after its return.
- Input: take a finished `info` incident and a finished `critical` one. While recording, rename the `info` one away and back in the same way. Then report `critical` faults until `--max-size` is reached (I used 200K).
- Right: the `info` one goes first, by SPEC.md and rule 4.
- Seen: `deleted critical incident NAME for space`, while `list` still showed the `info` one as `finished`.

**2. With a long `--silence`, a crash during a pause in the readings is dated at the start of the pause.**
- Input: with `--before 2s --after 2s --silence 1h`, send a second of readings and `FAULT critical bump`, and leave the input open. Kill the recorder 11 s later, and run it again.
- Right: the crash is dated within one `--segment` (5 s) of the kill, and is an incident of its own. NOTES.md dates it by the last reading "or a heartbeat that's saved once a segment". (src/model.tests allows a `--silence` more than NOTES.md does.)
- Seen: a kill at 22:12:02.5 was dated 22:11:51.637, which is 1 ms after the bump, and joined the bump's incident. So the bump seems to have killed the recorder, and the real crash is in no incident's window.

**3. On a full disk, a clean stop becomes a crash, and a kill can become none.** Rule 5 says the opposite of both, with no exception for a full disk.
- Input: record with the default options, and fill the disk so that every write to a new block fails. Send SIGTERM, make room, and record again.
- Right: no incident.
- Seen: an `error` incident, `unclean stop; the recorder restarted at …`, which outranks real `warning`s when space is short. The stop itself had exited with 1 and `the latest work wasn't saved`.
- Input: after a clean stop, start the recorder on such a disk, and kill it after a second. Make room, and record again.
- Right: one fault for the crash, or else a word in NOTES.md that it can be lost.
- Seen: no fault, and no mention of the kill in the next run's log.

**4. A FOLDER with no ring folder can't be listed, exported or collected.** The ring is empty once a robot has been idle, so any copy that leaves out empty folders is like this.
- Input: with `--before 1s --after 1s --segment 200ms`, record a fault and then five seconds of silence. In box, run `mkdir ../copy; cp --parents run.json incidents/*/* ../copy`. Then run `list`, `export` and `collect` on copy.
- Right: they work. The incident is whole, and by NOTES.md a folder that has "`incidents`, and `ring` or `run.json`, is a recorder's".
- Seen: each exits with 1 and `ring": no such file or folder`, and `collect` calls the incident `failed`. After `mkdir copy/ring`, it's copied.

### For the owner to decide
1. Should `record` refuse a `--max-size` that can't hold any reading? `--max-size 500`, a slip for `500M`, deleted every incident as it started, including a `critical` one. It then dropped all the readings, and exited with 0.
2. Should damage to faults.jsonl be noticed when the line can still be read? One changed digit in a copy's window made `export` print 17 of its 27 readings, and `list` showed nothing missing. One in a fault's year dated that FOLDER's next incident in 2037. One changed letter in a copy's message makes `collect` fail that incident, though README.md says that a damaged copy is mended.
3. Should one incident that can't be deleted stop all recording? When the least severe one's folder refused changes, as it would after a `sudo cp`, each of three runs exited with 1 as soon as it needed space, though other incidents could have gone. NOTES.md does say that such an error ends the run.
4. Should `record` check for hard links when it starts? Without them it seems well until the first fault. Then it exits with 1, and so does the next run.
5. Should `collect` report a copy that has lost its faults.jsonl? `collect stick archive --remove` passed silently over a `critical` one whose segments were all there, and exited with 0, so the stick seems safe to wipe.
6. Should an incident finish when its window ends, even in a pause shorter than `--silence`? In bug 2, 9 s after the window's end, it was still `waiting`, `export` had no readings and `collect` copied nothing. So a robot that halts at a fault can't be collected until `--silence` has passed.
7. Should `list --deleted` show an incident that was deleted for space, put back, and then taken by `collect --remove`? It does, though the ticket says that one taken that way isn't shown.
8. Is the recorder fast enough on a slow card while a fault repeats? With syncs of 30 ms, 1 MB a second and 20 faults a second, it held up the program that fed it, so 10 s of readings took 14.4 s. It kept up with a single fault, or with syncs of 10 ms.
