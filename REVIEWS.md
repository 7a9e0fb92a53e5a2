# Reviews

## 2027-01-07, at 4da02a9

One bug was found.

### WATER paints water blue where the propeller disturbs a whale

**Input.** Use a color terminal of 80 by 24, and start the game with `--folder` on this season.json. It's
Two Waters with seed 2 and no equipment, 12 minutes after ordering 300°, 8 knots and 100 m at the dive.

    {"season":{"seed":2,"grants":[3000,3000,3000,3000]},"journal":{"tick":72,"entries":[
     {"tick":0,"order":{"steer":{"course":300,"knots":8,"depth":100}}}]}}

Look at WATER, and press Space. Keys alone do it too: without the journal, dive, and at 0:00 press ← four
times, `w` twice and ↓ twice.

**The right answer.** On the boat's row, WATER is red out to about 4.6 km or more, since a whale there is
disturbed. README.md says that it shows "where your propeller would disturb a whale (red)", and the advice
on that very screen says that this speed "disturbs any whale in the red water". In a terminal of 200 by
60, the red at the same moment reaches 4.7 km, and on DEPTHS at 80 by 24 it reaches 4.7 km too.

**What it did.** The red stops at 2.4 km, and the rest of the row is blue, which means only "heard":

    100   ⣖⠋⠁   ►⢕⢕⢕⣕⣝⣽⡿⠿⠷⠶⠖⠂
                 RRRbbbbbbbbb     R is red, and b is blue

Fifty seconds of game time later, with no new order and the same picture, the blue whale cries out and is
"scared". The replay has it "4.6 km, 91 m deep", which is three characters past the last red one. That
costs its $1,500 recording and half of its track's pay.

I ran straight at 6 to 12 knots, over all six sites, three seeds, five depths and twelve courses. Of 1,364
whales that were disturbed, 154 were never in a red character in the 40 seconds that it took, and 28 of
those were at least two characters from any red. In the worst, above, the red had half its true reach.

### For the owner to decide

Each of these was seen. All but the last two are named in README.md or NOTES.md.

- **At full speed, a whale's cry is nearly always unheard.** At 12 knots, 423 of 454 cries went unheard, and
  at 10 knots, 63 of 539. The whale then can't be recorded, and nothing says why until the replay.
- **"firm" after a turn.** Of 1,140 firm fits whose whale had turned or fled, 403 had it outside the range,
  and 210 would have paid nothing. For whales that held their course, that's 13 and 56 of 23,896.
- **A change to the simulation rewrites the last replay, without a word.** In a trial build with faster
  humpbacks, a trip that had paid $1,500 replayed as "no track" and "Funding earned $0". Rule 18 holds only
  while the simulation stays as it is.
- **`q` doesn't write if nothing has changed.** Delete season.json while the game is in port, and press `q`.
  It exits with 0, and the season is gone.
- **A save that's replaced while the game runs is overwritten.** Remove the folder under a running game,
  and restore another season in its place. A second copy then starts, and the first copy's next save
  replaces the restored season, with no warning.
- **Enter twice skips the shop.** A second Enter on leaving a replay dives at once, with no way back to buy
  equipment or press `r` before that expedition is spent.

### What else was tried, with no fault found

- Eighteen trips of random keys and resizes in the built program, at all six sites. After purchases and a
  restart, `r` had the first replay's characters and colors at three times and on DEPTHS. Also `r` with no
  trip, twice, after a trip of 0:00, and in a new season.
- The aid, in 62,000 fits from 360 trips with close passes, stops and dropped bearings. For a straight
  whale it never said POOR FIT, nor left out the true distance while the true track fitted. In 4,100 of the
  fits, a separate search found no straight track behind a POOR FIT, and none that fits outside the range.
- Saving: four signals, Ctrl-C, closing the terminal, and a kill during a trip and in its replay. A file
  that's empty, cut short, doubled or a link. A second copy, through a link to the folder. `n` at "Quit
  anyway?" on the page where it also starts a new season.
- A trip of nearly four hours with 1,000 logged tracks, at 400 by 120. Resuming it and `r` each take 1.4 s.

## 2027-01-07, at a2af9b7

This review looked where the one above didn't. It found one new bug, and that the bug above is on DEPTHS
too. Each save here is a season.json for `--folder`, in a color terminal of 80 by 24.

### WATER and DEPTHS leave water blank where the propeller disturbs a whale

**Input.** This is the Ice Edge with seed 5, nearly 7 minutes after ordering 210°, 10 knots and 320 m.

    {"season":{"seed":5,"grants":[3000,3000]},"journal":{"tick":41,"entries":[
     {"tick":0,"order":{"steer":{"course":210,"knots":10,"depth":320}}}]}}

Look at WATER, press `v` and look at DEPTHS, and then press `v` and Space.

**The right answer.** Both pictures have red at 8.8 km and 232 m, since a whale there is disturbed. Rule 16
says that DEPTHS' picture "agrees with what I'd hear and disturb there", and README.md says that WATER shows
"where your propeller would disturb a whale". At 200 by 60, DEPTHS does have a patch of red there.

**What it did.** Neither picture has a dot of any color beyond 7.3 km, and on the whale's row of DEPTHS the
red stops at 5.3 km:

    240   ⣸⠁   ⢕⢕⢕⢕⢕⢕⢕⠁     X        X marks the whale, and isn't on the screen

Forty seconds of game time later, the blue whale is "scared". The replay has it "8.8 km, 232 m deep", and
"disturbed". Unlike the bug above, no character has the wrong color: nothing is drawn there at all.

I ran straight at 6, 8 and 10 knots, over all six sites, eight seeds, five depths and twelve courses. Of
3,150 whales that were disturbed, 75 were in blank water on DEPTHS, and never in a red character in the 40
seconds that it took. Fifteen of those were at least two characters from any red on their row. All 75 were
at 10 knots, when the advice already warns of the speed, so this is the lesser of the two bugs.

### The bug above is on DEPTHS too

    {"season":{"seed":6,"grants":[3000,3000,3000,3000]},"journal":{"tick":85,"entries":[
     {"tick":0,"order":{"steer":{"course":90,"knots":8,"depth":60}}}]}}

Press `v`. The boat's row is red to 1.3 km, and blue from there to 4.7 km. Forty seconds later the blue whale
is disturbed on that row, at 3.3 km, so by rule 16 it should be red there. In the same sweep, 100 more of
the 3,150 whales were in a blue character and never in a red one, all but one of them at 8 knots.

### For the owner to decide

Each of these was seen at Nursery Bank with seed 3, after marking the first voice and ordering 270° at 0:00.

- **"You're done with this one" can leave $1,500 behind.** Log the guess at 0:05, while it's uncertain, and
  then go and record the whale. The advice says that you're done, though the logged track is 4.0 km off and
  pays nothing. Pressing `l` at that moment logs one that's 9 m off, for $3,000 in place of $1,500.
- **The advice says "Press l" for a guess that's marked "misfit".** Press `]` and `[` at 0:05, which seems to
  change nothing, and turn to 180° at 0:10. At 0:21 the range is "3.7–4.7 km firm", but the guess has stayed
  at 1.9 km. `l` then pays $0, where without those two keys it pays $1,500. Only the help page mentions `f`.

### What else was tried, with no other fault found

- Rule 9, against a separate search, for 50,000 offers of over 20 knots from 240 trips. One broke it, in the
  gap that README.md names: 38.0 knots was offered where 19.0 only just fitted, and it wasn't the guess. No
  firm guess of 4,096 was over 20 knots, and no fit took over 11 ms.
- 400 trips of random commands, with every kit, drawn at every beat and at sizes up to 279 by 93, and then
  their replays. Nothing panicked, and each trip paid the same once it was rebuilt from its saved orders.
- Terminals with 16 and 256 colors, and NO_COLOR: no character had its background's color. Sizes from 1 by 1
  to 3,000 by 1,000, though the clock falls behind at 1,000 by 300.
- Ctrl-Z, SIGSTOP and the help page, after which the clock doesn't jump. Held keys don't hold up the autosave.
- An empty or missing HOME, an empty or relative XDG_STATE_HOME, odd folder names, and a link at each folder
  from HOME down. A season.json that links out of its folder is refused and left alone, though the message
  tells the player to edit package.stet.
