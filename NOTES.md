# Notes

## Open questions about the spec

- **Do the 10 minutes for a client that reads nothing have to hold on the slowest sites?** The server only
  sees what a client's system takes in. If splits come slowly, Linux keeps growing its buffer for them,
  and such a client looks just like one that's reading. So the time is counted from when the buffers are
  full. To count it from the last line read, clients would have to acknowledge their splits.

## Rules that must always hold

1. A home's verdict is calculated at its own position, and never read from a square of a map.
2. Adding a source never lowers a predicted level, even if it brings a screen.
3. At every stage, the current squares cover the map exactly once.
4. A finished map never hides a place near the limit inside a coarse square.
5. A schedule that I'm given meets the limit at every home that I listed, and keeps each machine
   between its minimum hours and the hours that I asked for. No machine that it cut has room for its
   next step.
6. I'm only told that no schedule exists if none does.
7. A home's answer doesn't wait for a map to finish, whether the map is mine or someone else's. But
   replies stay in order, so it does wait behind my own connection's schedule, raise or coarse squares,
   and behind any splits that are already on their way.
8. A map that's short of memory is refused or ended in so many words, and the squares that I have of it
   still cover it exactly once. I keep my connection and my site.
9. Adding a wall, or making one taller, never raises a level.
10. A height that I'm given meets the limit at every home that I listed, and no lower one in my range
    does. I only get `no_raise` if none does.
11. Every point of a square, at the map's height, is between its `low` and `high`, behind a screen too.
12. Giving a machine a screen, or making its screen taller, never raises a level.
13. With `path`, adding the same amount to the height of every source, listener and listed barrier
    changes no level.
14. Blank lines between calls change no reply.
15. A client that's let in is never reset for lack of memory, whatever calls it and the others send.

## Other rules

- The ground itself screens nothing, and there are no frequency bands, reflections or weather.
- Working hours are durations within one period, and not times of day, and there is one limit. A site
  with a separate night limit is sent again with its night hours.
- Every sound counts, however faint. Levels are rounded up, so at a home that's exactly at the limit,
  any other machine tips it over, and a schedule may shut that machine down.
- A barrier is in the way when the straight line from source to listener crosses it in plan, which
  includes its ends. A source or a listener that stands exactly on a barrier's line isn't screened by it.
- For its own machine, a screen is one more barrier, which comes after those that are listed.
- A screen's offsets may be as large as it takes, so long as its ends are in the range of coordinates.
- An empty `path` list is the same as none. A `height`, an `above`, a `screen` or a barrier's `name`
  that's null is left out.
- Path differences are compared once they're rounded down, so of two barriers in the same millimeter,
  the first listed counts.
- Barriers that share a name are one wall, whether or not they touch. A source may have that name too.
- A raise whose `barrier` is empty or over 100 bytes is out of range, so it closes the connection.
- A site is refused if two sources share a name, if one runs longer than the period or for less than
  its minimum, if a barrier or a screen has no length or height, or if it has either and no losses for
  them. A top at height 0 is refused with `path` too.
- In a list of losses, `m` has to rise from row to row, and `db` may never fall.
- A schedule may cut a machine to 0 hours, which shuts it down. Spare time goes back to sources in the
  order listed.
- A map keeps the site that it began with, even if another is sent while it streams.
- Room for maps goes to whichever asks first. No map waits for room or is ended for another's sake, so
  a small map can be refused or ended while large ones hold it all.
- A client that's told that the server is full has half a second to send before it's closed.
- A client keeps its place on a full server even if it has sent nothing, until it times out.
- A square's range may be wider than its true levels, so some squares beside the margin are split too.
- On the largest sites, a schedule, a raise or a map's coarse squares take longer than README.md says
  if many clients ask at once.
- A client that closes only its sending side still gets the rest of its map, and keeps its place on
  the server until its system has it all. Its last call needs no newline, and one that's cut short is
  refused like any malformed line.
- A connection is closed after 30 minutes of silence with no map streaming, if one line takes over a
  minute to arrive, or if it reads nothing of what's waiting for 9 minutes. A blank line isn't silence.
- A shutdown sends each client an error, which ends any map with no `map_end`. A schedule, a raise or a
  coarse map has about 3 s to finish first. A client that has stopped reading, or that has seconds of
  calls still queued, may be reset without it.
