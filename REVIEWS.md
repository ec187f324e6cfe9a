# Reviews

## 2027-01-08, at d8a9498

Two small bugs. Neither makes a home read too quiet.

### What I tried, on the built server

- 20,000 random sites with both kinds of table and screens, on a grid and off it, from centimeters to
  thousands of kilometers across. Levels and contributions matched an independent model in exact
  arithmetic. Schedules, raises and squares' ranges matched home calls.
- 820 paths whose difference is a whole number of meters (bug 2).
- About 90 odd lines: spellings of numbers, names, repeated fields, deep nesting, the edges of ranges
  and of a line's size, and the server's own replies.
- While a map streamed: 300,000 pipelined homes, over two minutes of schedules, lines in pieces, a
  half-close, 500 stops and restarts, and a shutdown. Also a home after a map that took over 30 minutes.
- 400 clients at once, a small map beside eight of the slowest schedules, the slowest sites with screens,
  and full servers with 16 to 128 MB (bug 1).

### Bugs

**1. On a small, full server, a client that sends a new site while its map streams can be reset.**

Start with `STET_MEMORY=16M`, which admits 8 clients. The names here are from test/clients.py.

1. One client sends `site(3, 8)` and `grid(32, 1024, 1, margin=160, max_squares=64000)`. It reads 16,000
   splits, and then a line every 5 ms, so its map keeps its room.
2. Seven more, at once, each send `with_screens(by_path(site(200, 500)))`, then
   `grid(4, 64, 1, height=1.5, max_squares=100, margin=160)`, and then the same site with a `limit` of 54.
   Each closes its sending side, and reads to the end.

Each should get its map, or be told that memory is short, and keep its connection. That's rule 8 in
NOTES.md. Its exception is for schedules and raises, and nobody asked for either.

In 5 runs of 6, one of the seven got its `map` reply and then a reset, with no `error` or `map_end`. The
server logged `task stopped: Memory`. With the largest raise after the second site, 2 of 15 such clients
were also reset with 32 MB, on a full server. I saw no such reset with 64 or 128 MB.

**2. A path difference that's exactly a whole number of millimeters can read a millimeter short.**

    {"call":"site","limit":60.8,"period":10,"sources":[{"name":"crusher","at":{"x":0,"y":0},"height":8,"power":116,"hours":10}],"barriers":[{"name":"w","from":{"x":7,"y":9},"to":{"x":9,"y":7},"height":12}],"losses":{"distance":[{"m":10,"db":28},{"m":100,"db":48}],"path":[{"m":0,"db":5},{"m":0.1,"db":10},{"m":0.5,"db":15},{"m":2,"db":20}]}}
    {"call":"home","name":"h","at":{"x":30,"y":30},"height":1}
    {"call":"raise","barrier":"w","max_height":12,"homes":[{"name":"h","at":{"x":30,"y":30},"height":1}]}

The path crosses at (8, 8). Its legs are exactly 12 m and 33 m, and the direct length is exactly 43 m. So
by README.md the `path_difference` is 2.000, the `barrier_loss` is 20.00, and the home reads 60.80 and
`meets`. The raise should give 12.00.

The program gives 1.999, 19.99, 60.81 and `exceeds`, and then `no_raise`. It was wrong on 140 of the 820
paths, and on none of the random sites.

### For the owner to decide

These are known gaps, and I tried each. Unless it says otherwise, the site is README.md's crusher with
a screen, and its farm, with one more distance row, of 1000 m and 68 dB. The limit is 45.

These can say `meets` when the home doesn't:

- **A screen's top stays put when its machine moves downhill.** Put the farm at height 21.5, and the
  crusher on a bench at 22.5 with its screen's top at 23. The farm reads 49.70. Move the crusher to the
  floor, at 2.5, and forget the screen's `height`: it's now over 20 m tall, and the farm reads 36.00. With
  the screen lowered too, it's 50.70. That's the kind of forgetting that screens were meant to end.
  Should a screen's height be measured from its machine?
- **With `barrier` rows, a wall's height isn't above a datum.** It's looked up in the table as it stands.
  With rows of 2 m 5 dB and 6 m 15 dB, a 3 m screen gives 48.50. Add 100 m to every height, as a site for
  `path` may have, and it gives 41.00. Should a wall far above the last row be refused?
- **A screen that's 1 cm long gives its whole loss:** 44.43, against 56.00 without it. And with `barrier`
  rows, a home 500 m up gets the whole loss of a 6 m screen.

These can cost hours or walls that aren't needed:

- **A screen only shelters its own machine** (the open question in NOTES.md). Add a 106 dB loader at
  (2, 0), behind the crusher's screen. The farm reads 48.30, and a schedule cuts 10.5 of the 20 hours.
  With the screen listed as a barrier, it reads 44.85 and nothing is cut. The ticket says that a screen
  acts "as a barrier in that place would".
- **A home exactly on a wall's line isn't screened.** With no screen and a 4 m wall at y = 400, the farm
  reads 56.00. With the wall 1 cm nearer, it reads 36.00.
- **Loss stops at the last row.** With no screen, a home 9 km away reads 48.00, as one at 1 km does.
- **An inaudible machine can be shut down.** At a home that's exactly at the limit, a schedule cut a
  10 dB machine to 0 hours.

And **schedules don't ask for room.** With 16 MB, 4 of 8 clients that asked for the largest schedule at
once were reset with no reply. With 32 MB and a large map streaming, 7 of 15 were.

## 2027-01-08, at cac4eed

No new bug. The code hasn't changed since the review above, so its two bugs are still open.

### What I tried, on the built server

- 54,000 runs of the samples with one line mutated. Each ended in an `error` or a `map_end`.
- 21,000 sites made of the extremes of each range, with maps up to the whole world. Nothing panicked,
  ranges held, and reordering sources and walls, or swapping a wall's ends, changed no level.
- 30,000 pipelines of maps, stops, homes, schedules and sites, sent in random pieces by 8 clients at once.
  Every call got its one reply, in order. So did 5,000 homes ahead of a bad line, when read 5 s late.
- The build from before screens (670aca3). On 1,000 sites without screens, its replies were the same,
  byte for byte. On the largest sites, the median times were within 7%.
- Quarries in pits up to 90 m deep, inside a jagged bund. Every map was complete in about a second or less,
  and at least 87% of its finest squares had centers within 3 dB of the limit.
- Homes beside floods of the slowest homes, sites, schedules and maps, on four cores and on one. None took
  over 20 ms. Also 3,000 clients at once, who each got a whole map or "the server is full".
- 1,050 maps abandoned in seven ways, with 60 MB. No room or memory leaked.
- Clients that read 1 to 200 lines a second, and shutdowns with calls queued (both below).

### For the owner to decide

None of these gives a wrong `meets`. In the first two, NOTES.md promises more than happens. I don't count
them as bugs, since they're the server library's ways of holding off callers and of stopping.

- **A client that reads steadily but slowly is reset.** On samples/quarry.jsonl's map, clients that read
  1 to 5 lines a second were reset after about 320 lines, with no `error` or `map_end`. At 6 a second they
  were served. NOTES.md only says that this happens if a client "reads nothing" for a minute.
- **A shutdown can reset a client that's still reading.** Send `by_path(slowest_site())`, from
  test/clients.py, and 2,000 homes at (1, 1000), and then SIGTERM a second later. In 6 runs of 6, about 350
  to 550 were answered, and then came a reset. NOTES.md says that each such client is sent an error.
- **A slow reader's home waits behind about 1,100 splits** that are already on their way. That took 6 s
  at 200 lines a second, and 108 s at 10. README.md's advice to use a second connection doesn't mention it.
- **One slow reader can keep everyone else from a map.** With 60 MB, one client asked for the largest map,
  read 50,000 splits, and went on at 20 lines a second. The sample's map was refused for memory throughout
  the two minutes that I tried. At that pace, the large one had another 25 minutes to go.
- **A blank line ends a streaming map.** Send samples/quarry.jsonl with one more newline, and the map gets
  "must be JSON, but is empty" and a closed connection. Should blank lines be skipped?
- **A sparse table can cut hours for nothing.** Take the distance rows under "site" in README.md, a limit of
  55, a 116 dB crusher for all 10 hours, and a home 500 m away. It reads 59.12, and a schedule cuts 6.25 hours.
  With the true row added, of 500 m and 61.98 dB, it reads 54.02 and meets.
- **A schedule can cost more hours than it has to.** With the same rows and a limit of 58, put a 110 dB
  crusher and four 100 dB trucks 100 m from a home, for 10 hours each. It keeps 33 of the 50 hours. Giving
  the crusher half an hour less than that schedule does would keep 37.5.
