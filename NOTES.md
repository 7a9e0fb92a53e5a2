# Notes

## Open questions
- SPEC.md says that the aid uses "only bearings the player has collected". That's read strictly. A
  bearing is collected only from the moment its streak is marked, and the aid knows nothing else,
  not even how fast a whale can swim. So it may offer a track at 30 knots, which the player has to
  rule out.

## What must always hold
1. Every streak on my display comes from something in the water that was making a sound just then.
2. What I hear agrees with the temperature profile on my screen, and running fast drowns it.
3. The fitting aid uses only bearings that I collected. Nothing gives away a true path until the
   trip is over.
4. When several distances fit my bearings equally well, I'm shown all of them.
5. A better track never earns less, disturbing a whale never earns more, and drifting never
   disturbs one.
6. I'm paid once for each expedition, and I can't spend money that I don't have.
7. Quitting, a crash or a second copy of the game never loses my season.

## Other rules
- Every source has its own voice, which tells its species. So a marked contact is picked up again
  after any silence, and is never confused with another.
- The display has no false dots. The boat's own propeller shows as a gray wash behind them.
- Nothing is heard from 20 km or more. The aid tries distances from 150 m to 22 km, and shows "+" when
  the farthest still fits.
- The aid needs six bearings, and uses the last 40 minutes of a contact's. So a fit goes uncertain
  again after a long straight run. Dropping old bearings keeps the last four minutes.
- The aid assumes a straight, steady track. From the fourth site on, each whale may turn once, and a
  fit can be wrong for a while before it's flagged as poor.
- A track's error is the average of its miss when it was logged and its miss ten minutes on, had the
  whale held its course. Its pay falls evenly from 150 m to 1.5 km. Only the last one logged counts.
- A recording's 600 m includes depth, and its two minutes of calls needn't be in one stretch. Its
  progress is shown, which does tell the player that the whale is close.
- A whale is disturbed after 40 seconds of a loud propeller, or of a boat under power within 150 m. It
  cries out, and flees in silence for 15 minutes. If the cry isn't heard, the player learns of it only
  in the replay. A recording that was made before doesn't pay either.
- The clock stops for the help page, for the question before surfacing, and in a terminal that's too
  small.
- A trip's pay is collected on leaving its replay. A crash loses at most the last two seconds of play.
- A resumed trip is paused, with its first voice picked. It's rebuilt from its orders, so a change to
  the simulation changes a trip that was saved under way.
- `--seed` is ignored if the folder already has a season. Each later season uses the next seed, and
  starts with no funds or equipment.
- A save that can't be read is left alone, and the game doesn't start.
