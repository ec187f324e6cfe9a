# Notes

## Rules that must always hold

1. A home's verdict is calculated at its own position, and never read from a square of a map.
2. Adding a source never lowers a predicted level, even if it brings a screen.
3. Adding a wall or a machine's screen, or making either one taller, never raises a level.
4. With `path`, adding the same amount to the height of every source, listener and listed barrier
   changes no level.
5. At every stage, the current squares cover the map exactly once, however the map ends.
6. Every point of a square, at the map's height, is between its `low` and `high`, behind a screen too.
7. A finished map never hides a place near the limit inside a coarse square.
8. A schedule that I'm given meets the limit at every home that I listed, and keeps each machine
   between its minimum hours and the hours that I asked for. No machine that it cut has room for its
   next step. I'm only told that no schedule exists if none does.
9. A height that I'm given meets the limit at every home that I listed, and no lower one in my range
   does. I only get `no_raise` if none does.
10. A home's answer doesn't wait for a map to finish, whether the map is mine or someone else's. But
    replies stay in order, so it does wait behind my own connection's schedule, raise or coarse squares,
    and behind any splits that are already on their way.
11. Once I'm let in, I'm never reset for lack of memory, whatever calls I and the others send. A map
    that's short of memory is refused or ended in so many words, and I keep my connection and my site.
12. Blank lines between calls change no reply.

## Other rules

### Levels

- The ground itself screens nothing, and there are no frequency bands, reflections or weather.
- Working hours are durations within one period, and not times of day, and there is one limit. A site
  with a separate night limit is sent again with its night hours.
- Every sound counts, however faint. At a home that's exactly at the limit, any other machine tips it
  over, and a schedule may shut that machine down.
- A barrier is in the way when the straight line from source to listener crosses it in plan, which
  includes its ends. A source or a listener that stands exactly on a barrier's line isn't screened by it.

### Calls

- An empty `path` list is the same as none. A `height`, an `above`, a `screen` or a barrier's `name`
  that's null is left out.
- An empty name is out of range, and that includes a raise's `barrier`.
- A site is refused if two sources share a name, if one runs longer than the period or for less than
  its minimum, or if it has a barrier with no length, no height or no rows of losses for it.
- In a list of losses, `m` has to rise from row to row, and `db` may never fall.
- The pieces of a wall needn't touch, and a source may have the same name as a wall.
- A schedule gives spare time back to sources in the order that they're listed.
- A square's range may be wider than its true levels, so some squares beside the margin are split too.

### Connections

- Room for maps goes to whichever asks first. No map waits for room or is ended for another's sake, so
  a small map can be refused or ended while large ones hold it all.
- On a full server, a client keeps its place until it times out, even if it has sent nothing. One that's
  told that the server is full has half a second to send before it's closed.
- On the largest sites, a schedule, a raise or a map's coarse squares take longer than README.md says
  if many clients ask at once.
- A client that closes only its sending side still gets the rest of its map, and keeps its place on
  the server until its system has it all. Its last call needs no newline, and one that's cut short is
  refused like any malformed line.
- A connection is closed after 30 minutes of silence with no map streaming, or if one line takes over a
  minute to arrive. A blank line isn't silence.
- A shutdown ends any map with no `map_end`. A schedule, a raise or a coarse map has about 3 s to finish
  first. A client that has stopped reading may be reset without the shutdown's `error`.
