# Notes

## Open questions
- SPEC.md says that the aid uses "only bearings the player has collected". That's read strictly. A
  bearing is collected only from the moment its streak is marked, and the aid knows nothing else,
  not even how fast a whale can swim. So it may offer a track at 30 knots, which the player has to
  rule out.

## What must always hold
1. Every streak on my display comes from something in the water that was making a sound just then.
2. What I hear agrees with the temperature profile on my screen, and running fast drowns it.
3. The fitting aid uses only bearings that I collected. Nothing gives away a true path until the
   trip is over.
4. When several distances fit my bearings equally well, I'm shown all of them.
5. A better track never earns less, disturbing a whale never earns more, and drifting never
   disturbs one.
6. I'm paid once for each expedition, and I can't spend money that I don't have.
7. Quitting, a crash or a second copy of the game never loses my season.
