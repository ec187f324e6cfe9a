# Notes

## Open questions about the spec

- **What is in the "simple table of sound losses"?** We take it to be two lists that the consultant
  supplies: loss by distance, and loss by a barrier's height. The site is flat, and there are no
  frequency bands, reflections or weather.
- **What are "working hours"?** We take them to be how long each machine runs within one assessment
  period, over which the level is averaged. So a schedule gives durations, and not times of day,
  and there is one limit. A site with a separate night limit is sent again with its night hours.

## Rules that must always hold

1. A home's verdict is calculated at its own position, and never read from a square of a map.
2. Adding a source never lowers a predicted level.
3. At every stage, the current squares cover the map exactly once.
4. A finished map never hides a place near the limit inside a coarse square.
5. A schedule that I'm given meets the limit at every home that I listed, and keeps each machine
   between its minimum hours and the hours that I asked for.
6. I'm only told that no schedule exists if none does.
7. A home's answer doesn't wait for a map to finish, whether the map is mine or someone else's.
