# Notes

## Open questions
- **Can a fault that never stops push out everything else?** As SPEC.md has it, yes. Overlapping faults extend one incident, and only a finished incident is deleted. So a warning that repeats all day makes one waiting incident, which in the end displaces even critical ones, and after that new readings are dropped. A longest length for an incident would prevent that, but SPEC.md gives none.
- **How severe is a crash?** SPEC.md doesn't say. It's an `error`, so that a recorder that keeps crashing can't displace a `critical` incident before its own.

## Rules that must always hold
1. The readings around a recorded fault are never cleaned up: their segments are pinned first.
2. Faults whose windows overlap are in one incident, which has all of their windows and is as severe as the worst of them.
3. An incident says exactly which times it lacks. If it calls a time covered, it has every reading from that time.
4. When space runs out, the least severe finished incident goes first. One that's still waiting never goes.
5. A kill or a power cut loses no recorded fault, and becomes exactly one fault itself. A clean stop becomes none.
6. Old readings that no fault needs are deleted, so the recorder can run forever.
