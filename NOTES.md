# Notes

## Open questions about the spec
- **Can one resident share several suppers in a night?** The spec scores "every supper shared", so
  yes: every pair of friends within walking distance counts once.
- **Whose slippers set the walking distance?** One of the two has to make the walk, so the sturdier
  pair does.
- **Is the ground the same in every match?** The spec asks that of the two sides of a match. Each
  pairing gets its own ground and weather, or a habit would score the same against everybody.

## Rules that must always hold
1. Both sides of a match get the same ground, weather and friendships.
2. A supper counts when two friends end the day within walking distance, and only then.
3. A town that runs out of grazing never wins, and a town that stands still always runs out.
4. Every margin note describes something that happened, in that town, on that day.
5. Every pair of habits plays once, and the match that's replayed is the closest.
6. The picture shows the match that was played: houses stop where they stopped, and there's one
   lantern trail for each supper.
