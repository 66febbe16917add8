# Reviews

## 2027-01-07, at 1d132a3
Tried on the built program:
- About 1,000 runs with numbered readings, each stopped or killed at random, under several `--max-size`s and beside a `collect --remove` that was killed too. No covered time had a hole. Each confirmed fault was in FOLDER, DEST or `list --deleted`, unless that had forgotten it (question 1 below), and no incident was in both lists.
- 300 `fault`s at once, odd and 130 KB messages, the options at their limits, and `export` piped into `record`.
- Segments, logs, deleted.jsonl and run.json that were cut short, links into and out of FOLDER and DEST, and 9,000 incidents.

Full disks, power cuts, FAT and a change of the date were only read in the code. For another machine, I changed `boot_id` in run.json.

### Bugs, worst first
**1. Running the recorder on another machine's disk dates that FOLDER in the future.** README.md tells you to do this for a dead robot.
- Input: record a fault in `box`, and kill the recorder. Change `boot_id` in box/run.json, as if the disk had moved to this machine. Then run `sleep 1 | moments record box --max-size 1000G --min-size 999G`, and export the incident. The system's date is right throughout.
- Right: the restart is dated now. NOTES.md says that the recorder takes the system's date when it starts, and goes by the uptime only "if the date has gone back".
- Seen: at 21:56:41, on a machine that had been up for 1,062 s, it saved `unclean stop; the recorder restarted at 2027-01-07T22:14:22.323Z`, with no warning. That's the crash's time plus the machine's whole uptime, which in an office may be months. Later runs keep the error, so a disk that goes back in a robot has wrong names and times from then on. After a second change of `boot_id`, a fault at 21:56:42 was named `20270107T223206.789Z`, with a `clock` line that put the system's date 2,124 s behind.

**2. A FAULT line that starts with white space is silently no fault.**
- Input: `printf ' FAULT critical bumper hit\n' | moments record box`, and then `moments list box`. A tab does the same, and so does the CR that a device leaves in front if it ends its lines with LF CR.
- Right: a `critical` incident. README.md says that "a line whose first word is `FAULT` is also a fault".
- Seen: exit code 0, nothing in the log and no incident, so nothing keeps those readings.

**3. Deleting for space follows a link, and empties a kept incident.**
- Input: take three finished incidents of a few KB, and in box/incidents run `mv NAME NAME.keep; ln -s NAME.keep NAME`, which lets `export` read the kept one. Then record with a `--max-size` that has no room for it (I used 70K).
- Right: NAME.keep is untouched. NOTES.md says that it's "never deleted", and that "a link to somewhere else is reported and left alone".
- Seen: `deleted warning incident NAME for space`. NAME.keep lost every segment and its faults.jsonl, and has only a `deleted-….jsonl`. A link that leaves FOLDER is left alone, as it should be.

**4. `collect --remove` can destroy the only text of a damaged fault.**
- Input: with `--before 5s --after 200ms`, record `FAULT info first` and collect it. Record `FAULT critical bumper hit` at once, which reopens the incident, and let it finish. Change the first byte of the second line of its faults.jsonl. Run `collect box dest --remove`.
- Right: the damaged line is copied, as a first copy would have it, or else the incident stays. By rule 8, "`--remove` takes an incident only when DEST has all of it".
- Seen: `NAME  info  updated removed` and exit code 0, with `has a fault that can't be read` on standard error. A person could still read that line, but now "bumper hit" is in no faults.jsonl, and the copy is an `info` with one fault.

**5. One plain file that's named like an incident keeps the recorder from starting.**
- Input: after `collect box dest --remove`, put the readings back with `moments export dest NAME > box/incidents/NAME`.
- Right: it's reported and passed over, like an incident whose faults can't be read, and recording goes on.
- Seen: `record`, `list` and `list --deleted` all exit with 1 and `it isn't a folder`, until the file is moved.

**6. An `export` whose incident goes meanwhile is cut short, and exits with 0.**
- Input: an incident with 1,200,000 readings. Run `moments export box NAME | (sleep 2; cat > out)`, and in those two seconds `moments collect box dest --remove`.
- Right: all the readings, or an error and exit code 1. By rule 3, an incident says exactly which times it lacks, and this one never lacked these.
- Seen: 300,000 readings, exit code 0 and nothing on standard error. The last lines call the rest `missing`, just as if it had never been recorded, though DEST has it.

### For the owner to decide
1. Should `list --deleted` say when it has forgotten deletions? With `--max-size` at 400K or less it kept the last 113, and gave no sign of the earlier ones. An engineer would take such an incident for collected, which is the doubt that the ticket is meant to end. See open question 1 in NOTES.md.
2. Should `--remove` spare other files in an incident's folder? A notes.txt beside a copy on the stick was deleted by `collect stick archive --remove`, without being copied or mentioned.
3. Should `collect` fail if run.json is damaged? With an empty one, it called three finished incidents `waiting`, copied nothing and exited with 0, though it did report the damage.
4. How should a crash be dated if run.json is damaged and there are no readings or incidents? It became the incident `19700101T000000.000Z`.
5. Is `collect --remove` fast enough beside a running recorder? For 9,000 small incidents, which about fill the default `--max-size`, it took 213 s, against 59 s with the recorder stopped. Each removal is slower the more incidents there are.
