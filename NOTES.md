# Notes

## Open questions
- Should the replay's ◆ turn red in red water? It's taken to be a mark on the picture, and not its water,
  since a red character always has a dot. So it stays green, and hides the one character under it.

## What must always hold
1. Every streak on my display comes from something in the water that was making a sound just then.
2. What I hear agrees with the temperature profile on my screen, and running fast drowns it.
3. The fitting aid uses only bearings that I collected. Nothing gives away a true path until the
   trip is over.
4. When several distances fit my bearings equally well, I'm shown all of them, however near the whale
   is.
5. A better track never earns less, disturbing a whale never earns more, and drifting never
   disturbs one.
6. I'm paid once for each expedition, and I can't spend money that I don't have.
7. Quitting, a crash or a second copy of the game never loses my season.
8. I'm never told that no straight track fits my bearings when one does, at any distance.
9. Until the distance is pinned down, I'm never offered a track over 20 knots where one at less than
   half its speed fits at the same distance.
10. A position that fits is on my chart, or the chart tells me that something is off it.
11. `q` never loses play without asking me first.
12. A distance that's over three minutes old is always shown with its age.
13. Once I've seen a trip's replay, no key or crash lets me play that trip again, unless I was told "Not
    saved".
14. A trip under way is never restarted or dropped, and its first replay is left only by collecting its
    pay.
15. Until the trip is over, DEPTHS shows only what I heard and did, and the water. It never reveals where
    a source is, or whether an unheard one was calling.
16. DEPTHS' picture for a depth agrees with what I'd hear and disturb there.
17. Looking at DEPTHS changes nothing about the trip. Only Enter gives an order.
18. What I watch again is the very replay that I saw when that trip ended.
19. My propeller never disturbs a whale in water that the picture shows as anything but red.
20. The advice never tells me to log a misfit, or that I'm done while my last logged track was uncertain or
    a misfit.
21. `q` quits without asking only if the file then holds my season.

## Other rules
- Every source has its own voice, which tells its species. So a marked contact is picked up again
  after any silence, and is never confused with another.
- The display has no false dots. The boat's own propeller shows as a gray wash behind them. Each row
  shows the loudest that it was in the two minutes that the row's dots cover.
- A streak's brightness shows its strength. That and a recording's progress may hint at distance.
- Nothing is heard from 20 km or more.
- In WATER and DEPTHS, red wins over blue, and a red character is always a whole ⢕. One whose water falls
  short of disturbing a whale by under 0.1 dB may be red too.
- A bearing is collected only from the moment its streak is marked, so a voice that's marked while it's
  silent starts with none. The aid knows nothing else, not even how fast a whale can swim, so a distance
  where only a track at 60 knots fits is still offered.
- A distance's best track is offered if it's at 20 knots or less. Otherwise a slower one that fits is
  sought, under 5 knots and then under limits that rise by half. The bar's height still goes by the
  best. Where nothing fits, a guess is the best track at any speed, and is marked "misfit". A speed over
  9,999 knots is shown as "9999+".
- The aid tries distances from a centimeter up. Its range is rounded outward, starts at 0.0 km when the
  nearest still fits, and ends in "23+" when 22 km or more does.
- When the distances that fit are within a factor of 1.6, the guess is the best track, and it's firm if
  they're all under 22 km. Otherwise the guess is a middle one.
- The bars, and the keys that move the guess, go from 150 m to 22 km in steps of 5%. A step stands for
  the distances closest to it, so the first offers a nearer track when that's what fits.
- A number under the bars that the ▲ would cover, even in part, is left out whole.
- A position that fits is where a step's offered track would be by now, if that track fits. So the chart
  can widen while a contact is silent, and close in again as its positions pass 30 km.
- A chart's bottom row holds only its legend, in the replay too. Its grid's steps are 0.5, 1, 2, 5, 10,
  20, 50 and 100 km, and then powers of ten.
- The replay's map takes in the boat's and the whales' paths, and each contact's last logged place if
  that's within 30 km of the truth. It says "off chart" when a place that's been logged is out of view.
- The aid needs six bearings, and uses the last 40 minutes of a contact's. So a fit goes uncertain
  again after a long straight run. Dropping old bearings keeps the last four minutes.
- The aid assumes a straight, steady track. From the fourth site on, each whale may turn once, and a
  fit can be wrong for a while before it's flagged as poor.
- A fit is poor when the best track's squared errors, each in its bearing's own spread, add up to more
  than four standard deviations above what noise alone gives. So very unlucky noise can flag a straight
  whale, which the owner prefers to a turn that's flagged late.
- A track's error is the average of its miss when it was logged and its miss ten minutes on, had the
  whale held its course. Its pay falls evenly from 150 m to 1.5 km. Only the last one logged counts.
- A recording's 600 m includes depth, and its two minutes of calls needn't be in one stretch. Its
  progress is shown.
- A whale is disturbed after 40 seconds of a loud propeller, or of a boat under power within 150 m. It
  cries out, and flees in silence for 15 minutes. If the cry isn't heard, the player learns of it only
  in the replay. A recording that was made before doesn't pay either.
- On DEPTHS, the three minutes for a "–" run from when the boat was first drifting on that row, or from
  the voice's last calm call there if that's later. A cry doesn't restart them. They count even before
  the voice was first heard. A "–" starts to age only when the boat leaves the row or goes over 2 knots.
- A dimmed cell can have the ★. A cell's loudness is its newest call's, so a ★ can move or be lost.
- The advice counts a whale as logged only if, at its last log, the aid said "firm" and the guess wasn't a
  "misfit". Otherwise it says what it would with nothing logged, after three minutes of "Track logged". A
  track in a save from before this was noted doesn't count. CONTACTS' "log" and the pay go by any track.
- While the guess is a "misfit", the advice says to press `f` in place of "The distance is firm" and "Get
  ahead of it", and of nothing else. The guess stays where it was put, and `l` still logs it.
- A faded voice's advice names its ★'s depth, unless it has none or that's the boat's row.
- On DEPTHS the boat counts as on the row at or just above it, and the cursor starts at the ordered depth,
  or in the replay on the boat's row. Tab there picks the voice for the station too.
- A row of DEPTHS' picture is the water within 10 m of its depth, so the picture runs from 10 to 430 m.
  The ◆ is on the nearest row, which for a freighter is the top one. Its distance is over the ground.
- In the replay, DEPTHS' ordered speed includes any order that was given at that very time. "Drowned"
  goes by the noise at 0 knots, with that trip's propeller. Closing the page leaves the replay paused.
- The clock stops for the help page and DEPTHS, for the questions before surfacing and quitting, and in
  a terminal that's too small.
- "Not saved. Quit anyway?" stays until it's answered, even if an autosave works meanwhile. `q` doesn't
  ask if the file already has all the play. A failed save's warning moves up a row for a question.
- A trip's pay is collected on leaving its first replay, and that's when it becomes the last replay. A
  crash loses at most the last two seconds of play.
- Watching the last replay again pays nothing, so its Enter says "return to port", without "collect". A
  game that's quit during it opens in port.
- A resumed trip is paused, with its first voice picked. It's rebuilt from its orders, and so is the last
  replay, with the equipment that its trip had. So a change to the simulation changes a trip that was
  saved under way, and a saved last replay, though not what that paid.
- `--seed` is ignored if the folder already has a season, even one with no dive yet. Each later season
  uses the next seed, and starts with no funds or equipment.
- The save file counts as changed unless it has the very bytes that this game last read or wrote, so an
  older copy of the same season does too. A missing folder isn't made again while the game runs.
- A save that can't be read is left alone, and the game doesn't start. Nothing stops a player from
  copying a save, or editing it into another that can be read.
