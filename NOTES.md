# Notes

## What must always hold
1. Every streak on my display comes from something in the water that was making a sound just then.
2. What I hear and disturb agrees with the temperature profile and the pictures on my screen, at my own
   depth and at any that I look from on DEPTHS. Running fast drowns what I hear, and my propeller never
   disturbs a whale in water that a picture shows as anything but red.
3. Until the trip is over, I'm shown only the water and what I heard and did. The aid uses only bearings
   that I collected, and nothing gives away where a source is, or whether an unheard one was calling.
4. When several distances fit my bearings equally well, I'm shown all of them, and I'm never told that no
   straight track fits when one does, however near or far the whale is.
5. Until the distance is pinned down, I'm never offered a track over 20 knots where one at less than
   half its speed fits at the same distance.
6. A position that fits is on my chart, or the chart tells me that something is off it.
7. A distance that's over three minutes old is always shown with its age.
8. The advice never tells me to log a misfit, or that I'm done while my last logged track was uncertain or
   a misfit.
9. Looking at DEPTHS changes nothing about the trip. Only Enter gives an order.
10. A better track never earns less, disturbing a whale never earns more, and drifting never disturbs one.
11. I'm paid once for each expedition, and I can't spend money that I don't have.
12. I play each trip once. One that's under way is never restarted or dropped, and its first replay is left
    only by collecting its pay. Once I've seen that replay, no key or crash lets me play the trip again,
    unless I was told "Not saved".
13. What I watch again is the very replay that I saw when that trip ended.
14. Quitting, a crash or a second copy of the game never loses my season. `q` quits without asking only if
    the file then holds all my play.

## Other rules

### Listening and the water
- Every source has its own voice, which tells its species. So a marked contact is picked up again
  after any silence, and is never confused with another.
- The boat's own propeller shows as a gray wash behind the display's dots. Each row shows the loudest
  that it was in the two minutes that the row's dots cover.
- A streak's brightness shows its strength. That and a recording's progress may hint at distance.
- Nothing is heard from 20 km or more.
- In WATER and DEPTHS, red wins over blue, and a red character is always a whole ⢕. One whose water falls
  short of disturbing a whale by under 0.1 dB may be red too.
- With no voice picked, the pictures show where a humpback would be heard.

### The aid
- A voice that's marked while it's silent starts with no bearings, and the aid needs six. Dropping old
  bearings keeps the last four minutes. A fit goes uncertain again after a long straight run.
- The aid tries distances from a centimeter up. Its range is rounded outward, starts at 0.0 km when the
  nearest still fits, and ends in "23+" when 22 km or more does.
- The distance is pinned down when those that fit are within a factor of 1.6. The guess is then the best
  track, whatever its speed, and otherwise it's a middle one.
- The aid says "POOR FIT" for a poor fit, whatever the range. Otherwise it says "firm" if the distance is
  pinned down under 22 km, and "UNCERTAIN" if it isn't.
- Very unlucky noise can make a straight whale a poor fit, which the owner prefers to a turn that's flagged
  late. From the fourth site on, each whale may turn once.
- The bars, and the keys that move the guess, go from 150 m to 22 km in steps of 5%. A step stands for
  the distances closest to it, so the first offers a nearer track when that's what fits. A bar's height
  goes by its best track.
- A distance's best track is offered if it's at 20 knots or less. Otherwise a slower one that fits is
  sought, under 5 knots and then under limits that rise by half. The aid doesn't know how fast a whale can
  swim, so a distance where only a track at 60 knots fits is offered too.
- Where nothing fits, a guess is the best track at any speed, and is marked "misfit". A speed over 9,999
  knots is shown as "9999+".
- A number under the bars that the ▲ would cover, even in part, is left out whole.

### The charts
- A position that fits is where a step's offered track would be by now, if that track fits. So the chart
  can widen while a contact is silent, and close in again as its positions pass 30 km.
- A chart's bottom row holds only its legend, in the replay too. Its grid's steps are 0.5, 1, 2, 5, 10,
  20, 50 and 100 km, and then powers of ten.
- The replay's map takes in the boat's and the whales' paths, and each contact's last logged place if
  that's within 30 km of the truth. It says "off chart" when a place that's been logged is out of view.

### The advice
- A whale counts as logged only if, at its last log, the aid said "firm" and the guess wasn't a "misfit".
  Otherwise the advice is what it would be with nothing logged, after three minutes of "Track logged". A
  track in a save from before this was noted doesn't count.
- While the guess is a "misfit", the advice says to press `f` in place of "The distance is firm" and "Get
  ahead of it".
- The warning that the guess is close needs the distance to be pinned down under 22 km. It's given for a
  POOR FIT too.
- A voice has faded after five minutes unheard. The advice then names its ★'s depth, unless it has none or
  that's the boat's row.

### Whales and pay
- A track's error is the average of its miss when it was logged and its miss ten minutes on, had the
  whale held its course.
- A recording's 600 m includes depth, and its two minutes of calls needn't be in one stretch. Its
  progress is shown.
- A whale is disturbed after 40 seconds of a loud propeller, or of a boat under power within 150 m. It
  cries out, and flees in silence for 15 minutes. If the cry isn't heard, the player learns of it only
  in the replay. A recording that was made before doesn't pay either.
- A finished season ranks "Deckhand", and from $8,000, $18,000, $30,000 and $42,000 earned it ranks "Field
  assistant", "Research fellow", "Chief scientist" and "Whale whisperer".

### DEPTHS
- The three minutes for a "–" run from when the boat was first drifting on that row, or from the voice's
  last calm call there if that's later. A cry doesn't restart them. They count even before the voice was
  first heard. A "–" starts to age only when the boat leaves the row or goes over 2 knots.
- A dimmed cell can have the ★. A cell's loudness is its newest call's, so a ★ can move or be lost.
- The boat counts as on the row at or just above it, and the cursor starts at the ordered depth, or in the
  replay on the boat's row. Tab there picks the voice for the station too.
- A row of the picture is the water within 10 m of its depth, so the picture runs from 10 to 430 m.
- The replay's ◆ is on the nearest row, which for a freighter is the top one. Its distance is over the
  ground. It's a mark on the picture, so it stays green in red water, and hides the character under it.
- In the replay, the ordered speed includes any order that was given at that very time. "Drowned" goes by
  the noise at 0 knots, with that trip's propeller. Closing the page leaves the replay paused.

### The clock, quitting and saving
- The clock stops for the help page, for the questions before surfacing and quitting, and in a terminal
  that's too small.
- "Not saved. Quit anyway?" stays until it's answered, even if an autosave works meanwhile. `q` doesn't
  ask if the file already has all the play. A failed save's warning moves up a row for a question.
- A crash loses at most the last two seconds of play.
- While the last replay is watched again, its Enter says "return to port", without "collect". A game
  that's quit during it opens in port.
- A resumed trip is paused, with its first voice picked. It's rebuilt from its orders, and so is the last
  replay. So a change to the simulation changes a trip that was saved under way, and a saved last replay,
  though not what that paid.
- `--seed` is ignored if the folder already has a season, even one with no dive yet. Each later season
  uses the next seed, and starts with no funds or equipment.
- The save file counts as changed unless it has the very bytes that this game last read or wrote, so an
  older copy of the same season does too. A missing folder isn't made again while the game runs.
- A save that can't be read is left alone, and the game doesn't start. Nothing stops a player from
  copying a save, or editing it into another that can be read.
