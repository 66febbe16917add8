# Notes

## Open questions
None.

## Rules that must always hold
1. The readings around a recorded fault are never cleaned up: their segments are pinned first, so long as its incident is in place.
2. A fault extends the newest incident that its window overlaps, unless it comes `--longest` or more after that one's first fault, and otherwise opens a new one. Either way, its incident has its whole window and is at least as severe. Incidents are never joined or split, so they may overlap, and a name that `fault` printed stays good.
3. An incident says exactly which times it lacks. If it calls a time covered, it has every reading from that time.
4. When space runs out, the least severe finished incident goes first. One that's still waiting never goes, and none goes for a short or full disk while the recorder's files take `--min-size` or less.
5. A kill or a power cut loses no recorded fault, and becomes exactly one fault itself. A clean stop becomes none. But on a disk too full to save run.json, a clean stop counts as a crash, and the kill of a run that never saved it may count as none.
6. Old readings that no fault needs are deleted, so the recorder can run forever.
7. A stop never cuts a line whose rest arrives within a second, and leaves the later lines in the pipe for the next run. (A line of over 1 MiB may be stored as several, with or without a stop.)
8. Collecting never costs a fault or a reading: `--remove` takes an incident only when DEST has all of it on the disk. That leaves out a fault's line that can't be read, and any other file that was put in its folder.
9. Every incident that DEST lists is a whole copy, which appears or changes all at once, and collecting never makes it worse.
10. However slow or stuck DEST is, recording and faults carry on.
11. `list --deleted` shows only incidents that were deleted for space, each once, and none that `list` still shows.
12. A kill or a power cut in the middle of a deletion leaves the incident in one of the two lists, unless the disk was too full to keep either its line or its renamed log. It stays in `list --deleted` until that forgets it for room.
13. No command changes a kept incident through a link.
14. An `export` that exits with 0 has every reading that its incident had when it began, unless a file is damaged or unreadable.
15. An incident that's put back loses no reading that was still in FOLDER, and no more severe one is deleted in its place. A cleanup or a deletion that had already begun still goes ahead.

## Other rules
**Readings**
- A reading's time is when the recorder read it, to the millisecond, in UTC. A span includes its start and not its end.
- A last line with no line break is kept.
- Only a signal in the middle of a line delays a stop, and a line whose rest comes too late is cut in two. The rest is read a byte at a time, so a line near 1 MiB can take a second or two more, while one that has passed 1 MiB gets just the second. Meanwhile `fault` gets no answer, and exits with 1.
- Readings are synced about once a second, and at once on a fault. Those that a power cut loses are missing.
- If nobody reads the recorder's log, its lines are dropped and recording goes on.

**The clock**
- The recorder sets its clock when it starts, and ignores later changes to the system's date. An incident says how far apart the two were at its worst fault, if by a second or more, and if that fault isn't a crash.
- Without a reboot, a restart carries on with the last run's clock. It moves forward to the system's date only if the recorder was down for `--before` plus `--after`, and every incident's window ended at least `--before` ago.
- After a reboot or on another machine, it starts at the system's date if that's later than every reading, fault, heartbeat and deletion in FOLDER, so a stale date can understate the gap. The end of a waiting incident's window doesn't count. Otherwise it assumes that it was down for as long as the machine has been up, or for no time if it can't tell whether there was a reboot.
- Times never go back between runs, not even past a deletion. If the recorder is once started with a date in the future, that FOLDER's incidents are all dated from then on, and the cure is a new FOLDER.

**Faults and crashes**
- A FAULT line with no known severity is an `error`.
- Spaces, tabs and CRs before a line's first word are passed over, and the reading keeps them. `FAULT: x` is only a reading, since its first word isn't `FAULT`.
- A fault is recorded once the log or the `fault` command says so. On a full disk it's held in memory, with its segments, until there's room, and there's no limit on how many are held. If it extends a saved incident, and that's deleted for space first, it goes too.
- A fault can reopen a finished incident. Windows that only touch don't overlap.
- A fault keeps the window that it was given, whatever a later run's options are. After `--before` is raised, it also pins what older incidents still have from its window.
- The running recorder's `--longest` applies, to a crash too, and also to incidents from earlier runs.
- Incidents that overlap both have the readings that they share. Each has its own severity, and finishes and is deleted on its own.
- After a stop, an incident stays `waiting` until a later run passes the end of its window. If its window ends in a pause, it waits until the readings resume or `--silence` has passed.
- A crash is dated at the last sign of life: the last reading that was kept, or a heartbeat that's saved once a segment. Heartbeats don't count during a pause shorter than `--silence`, so under a long one a crash is dated at the start of the pause, or at a later fault, and may join an unrelated incident.
- A crash that would get the name of a deleted or unreadable incident, of a link, or of one that's kept as NAME.SOMETHING, is dated a millisecond later.
- A disk error other than a lack of space or an unreadable file ends the run, which counts as a crash. So does a damaged run.json, and if there are no readings or incidents, that crash is dated in 1970.

**`list` and `export`**
- They leave out the segment that's still open, whose times are `pending`. After a kill, its readings show once the recorder has restarted. It then doesn't count as covering its last millisecond, though it keeps the readings from it.
- They check every segment's checksums, and a damaged one counts only up to the damage. One that can't be read is reported and counts as missing, and if it was interrupted, the recorder tries it again at each start. `list` exits with 0 even if it passed over a file.
- An incident has gone as soon as its log or any segment that they found has, even if it comes back. `list` then leaves it out, and `export` stops with `incident NAME was removed during the export` and no coverage. They find its segments once they've read its faults, and one that was removed by hand before then counts as missing.

**Space**
- When no finished incident is left to delete, the oldest unpinned segments go, and after that new readings are dropped.
- `--min-size` is judged before each deletion, so the last one may leave less than that. The files count as for `--max-size`, with the ring and the open segment. Within it, the recorder acts as if no finished incident were left, but `--max-size` still deletes incidents.
- Files and incidents' folders count in blocks of 4 KiB, and a segment counts once however many links it has. A fault takes some 200 bytes more than its message, and each read of the input up to 30 bytes more than its readings.
- Readings leave 4 MiB of the disk free. Faults may use that, and may pass `--max-size`.
- For a minute after the disk's free space ran short, the recorder may use as much as it could then, whatever the disk now says. Some file systems are slow to show what a deletion frees.
- A segment is sealed early at 16 MiB, or at an eighth of `--max-size`.

**Changes made by hand in FOLDER/incidents**
- An incident may be removed or renamed while the recorder runs. A fault that hadn't yet been saved to it opens a new incident, and never joins a later one.
- An incident that's renamed into place is pinned for, extended and deleted like any other, even if it was away when the run started, or takes the place of another version of itself. The recorder looks for one once a segment, and before each fault, cleanup, deletion for space or removal for `collect`. It then gives it the readings from its window that the ring or any other incident still has, but not those in another renamed folder, and the rest are missing. If the disk refuses the link from another incident, that's reported, and tried again at the next start.
- An incident's name that's a symbolic link counts as taken away, wherever it points, in a FOLDER or a DEST. The commands say `incident NAME is a link`, which a running recorder does once, when it finds it. `list` passes over it, while `export` and `collect` exit with 1, and an incident whose copy is a link stays in FOLDER. A fault that would open an incident under that name is dated a millisecond earlier.
- A folder that's named like an incident and has no faults.jsonl is removed at the next start, unless it stands for a deletion. One whose faults can't be read is reported and left alone.
- A plain file that's named like an incident makes `list`, its own `export` or collection, and the start of `record` exit with 1 until it's moved.

**The record of deletions**
- `list --deleted` gives the incidents in the order in which they went, and none for a DEST. With `--json`, each line has `name`, `severity`, `message`, `faults` and `window` as in `list --json`, and the time as `deleted`. An `export` of one fails, and gives that time.
- A deleted incident that's put back isn't shown while it's there. If it's then collected or removed by hand, its deletion shows again. If it's deleted for space again, only that deletion is shown.
- The record's room is a sixteenth of `--max-size`, but at least 32 KiB and at most 4 MiB. A line takes some 200 bytes more than its message, so with the defaults and short messages, that's the latest 15,000 or more. When the record outgrows its room, as it may when a run starts with a smaller `--max-size`, the newest lines that fit in three quarters of that stay, and nothing shows that any were forgotten. The very newest always stays, however long it is. The record counts toward `--max-size` and `--min-size`, apart from its first 32 KiB, anything past its room, and 8 KiB that are held for a line on a full disk.
- A full disk doesn't hold up a deletion. The incident's folder stays, uncounted and with just its renamed log, and stands for the deletion until there's room for its line. In two cases the line is only in memory until then, and a kill loses it: the disk refuses even the rename, or the line needs more than the incident's segments free and those 8 KiB, if they're held.
- A fault that was only held in memory counts in its incident's line, as it did in choosing the incident. It shows once the disk has room for the line, and not if the run ends before that.
- A line that can't be read is reported and passed over. If deleted.jsonl can't be added to, for a bad sector or its permissions, it's replaced by what the recorder could read of it when it started.

**Collecting**
- A folder that has `moments-copies` in it is a DEST, and `collect` touches nothing else there. Any other that has `incidents`, and `ring` or `run.json`, is a recorder's. Without its `ring` folder, even an empty one, `list`, `export` and `collect` fail there.
- DEST can't be FOLDER, inside it or another recorder's folder, and `record` refuses a DEST. If FOLDER is named by a symbolic link that's inside DEST, it's refused, so give its real path.
- The most severe incidents go first, and of equals the oldest. The incidents, their order and what `--at-least` passes over are settled when `collect` starts. Whether each has finished is judged at its turn, as `list` would, except that the incident fails if run.json can't be read for a disk error. If run.json is damaged, they all count as `waiting`.
- A link, a plain file or an incident whose faults can't be read prints `NAME  unknown  failed`, last and whatever `--at-least` is. So every `collect` exits with 1 until that's mended, renamed or removed.
- If a copy and its incident have different readings for the same time, or each has a fault that the other lacks, the incident fails and neither changes.
- A copy keeps whatever its incident has lost. If the incident only lacks some of the copy's faults, that's no failure, and it can be removed.
- A damaged segment is copied as it is, and that's no failure. A damaged copy is mended from FOLDER, and if the two are damaged in different places, each supplies what the other lacks.
- A copy's segment that can't be read is replaced only by an undamaged one. Otherwise the incident fails, as it does if the copy's faults can't be read for a disk error or their permissions.
- An interrupted segment that the recorder couldn't read counts as an unreadable segment of each finished incident that it may have readings for.
- A copy that has lost its faults.jsonl is no incident, so `list` and a `collect` from that DEST pass silently over it.
- An update needs room in DEST only for the files that it adds or replaces.
- An incident that a fault joins after it was copied stays in FOLDER. That's no failure, and nor is one that's deleted for space by then, but neither is called `removed`.
- `--remove` asks a running recorder by its socket. If there's no socket, or no answer within 30 seconds, the incident stays and fails. A recorder that starts during a removal waits for that one removal, and a removal waits up to 5 seconds for a recorder that's starting.
- Without `--remove`, a `collect` isn't changing FOLDER, so it keeps no other out of it.

**Limits**
- On a slow card, a fault that repeats quickly can hold up the program that feeds the recorder.
- The options' lengths are whole milliseconds, from 1 ms to a year.
- If the socket can't be made, as when FOLDER's path is over about 100 bytes, the recorder says so and takes faults only from its input.
- faults.jsonl has no checksums, so damage that leaves a line readable goes unnoticed. In a copy, such damage isn't mended, and makes that incident fail.
- The read-back of a copy may be answered from the system's cache, so it can't catch a stick that lies about its writes. FAT has no journal, so a power cut can damage that file system itself.
- On NFS or SMB, one `collect` may not notice another on a different machine.
