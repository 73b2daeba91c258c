# Notes
README.md explains the words that are used here.

## Rules that must always hold
README.md's limits name the exceptions to rules 2, 3 and 8.
1. A rejected pulse never becomes a gust, or any other part of the wind. A round with no wind, such as one that waits, adds nothing to a gust or a mean. It never counts as calm air or as a direction, so it never makes a lull, a tailwind or a wider range.
2. A timing that's a whole wave late is rejected, as long as one path was heard on time.
3. One path that's blocked or late is left out, and the other two still give the wind. Whatever came before, they give it by their 3,000th round, if they keep giving true timings in steady air. An early path isn't left out, and there's no wind for as long as it's early.
4. With two paths blocked, the wind is reported as unavailable, and never as calm or as the last value.
5. Swapping every pair's travel times reverses the wind components exactly, once delays are removed.
6. A gust, of speed or of crosswind, is never stronger than the strongest reading that was accepted.
7. A calibration at the right temperature never takes a skipped wave for part of a delay.
8. Right after a true wind, two paths that each skip a wave in that air give no wind, if the third is blocked, or late enough to be left out.
9. A runway is never advised if its mean crosswind or tailwind, or that of any span in the last 10 minutes, is over the aircraft's limit. One that rounds to 0 kt is never over a limit.
10. A briefing is unavailable exactly when a summary of the same rounds is, for the same reason.
11. Only staff change the runway in use. No wind, blackout or briefing does.
12. Every round with no wind in the last 10 minutes counts as missed.

## Other rules

### Comparing the paths
- A late pulse is dropped along with its pair, and is never corrected. A late or garbled path counts as a blocked one.
- The fastest path is trusted. Another is on time if its product of travel times is within 1% of the fastest's. When two are on time, a slower third is called late.
- When only the fastest is on time, there's no wind. A path that's over 1.75% slower is called late. One that's 1% to 1.75% slower is called inconsistent, and so is the fastest.
- A round has no wind if three paths are on time, and their winds are out of balance by over 3 m/s.

### Remembering the air
- Two paths are judged from the speed of sound in the last wind. Three are judged from a memory that follows colder air at once, and warmer air by 10 °C a minute, even after a wind that two paths waited for.
- A round has no wind if sound is too much slower than that. The allowance is the largest of these:
  - 2 m/s, which is about 3 °C.
  - A drop that's too small to be a skipped wave. At 10 °C that's about 7 °C in 20 kt, and 4 °C in 90 kt. It shrinks by 1.2 °C for each minute of rejected rounds, in case the air has warmed.
  - 1.2 °C for each minute of blackout, up to twice a wave's allowance: about 14 °C in 20 kt, and 8 °C in 90 kt.
  - For three paths, that limit at once, or 1.2 °C for each minute in which they've agreed on colder air. Rounds with two paths don't count toward that.
- Two paths give no wind, and are called inconsistent, if sound is too much faster. The allowance is the larger of the first two above, or 1.2 °C for each minute that had no wind for some other reason, such as waiting in slower air.
- A round waits if just two paths agree, and it's refused only because sound has changed too much. One with sound outside 300 to 375 m/s doesn't wait. Waiting rounds are counted like this:
  - One whose speed of sound is within 2 m/s of the count's latest round adds one to the count, and becomes its latest. Once the count is 2,400, the next such round gives its wind, and later rounds are judged from it.
  - One that's over 2 m/s slower gives no wind, even if the count is full. It takes 4 off the count, and doesn't become its latest round. If the count is 4 or less, it's the first of a new one.
  - One that's over 2 m/s faster is the first of a new count, even if the old one was full.
  - Any wind ends the count, even a false one. Other rounds neither add to it nor end it.

### Gain, heating and calibration
- A pair that's too weak or too loud is fired again in the same round, at another gain. A bad round raises the gain by a step.
- A path's heater comes on after 2 seconds of bad rounds, and goes off after up to 30 seconds of good ones.
- Calibration is refused if a path's timings span over 2 µs. It leaves the heaters as they are.

### Means, gusts and directions
- Whenever the latest round has no wind, whatever the cause, the message is `wind unavailable: the latest round gave no wind`.
- The mean speed ignores direction. The direction, headwind and crosswind come from the mean vector, so winds that cancel have a speed and no direction.
- The head's north mark is where its first path points. An airfield adds the mark's bearing to the head's directions. North is 360.
- A span belongs to the periods in which it ends, even if it ends in a round with no wind. Its means are over its rounds that had a wind.
- A gust is always reported, however close to the mean, and is never below it. The lull is never above the mean speed, and with no spans it's the mean speed.
- A runway's tailwind gust is the strongest mean tailwind of a span in the gust's period, and is never below zero or the mean tailwind.
- A span's direction is its mean vector's, and it has none if that vector's speed rounds to 0 kt. To put a direction in tens, take the whole degree with the mark added, and then the nearest ten, with 5 going up.
- The range is the shortest clockwise arc that holds every span's direction, in tens, over the mean's period. Of equal arcs it's the one with the lowest start, where north is 360. With no directions there's no range, which counts as 0° wide.
- The rounds missed are those in the gust's period that had no wind, and any that are still to come of the first 2,400.

### The words
- They use speeds to the nearest knot, and three-digit directions in tens. One knot is `1 knot`. The first that fits applies:
  - `calm`, if the mean speed is 0.
  - `variable 12 knots`, if there's no mean direction, or the range is 180° or more, or it's 60° or more and the speed is under 3.
  - `270 degrees 20 knots`. A range of 60° or more adds `, varying between 240 and 310`.
- Any of those adds `, maximum 33, minimum 12` if the rounded gust is 10 or more above the rounded mean speed.

### The advice
- A runway's gusts are compared with the limits in whole millimeters a second, and aren't rounded to knots. But up to 257 mm/s rounds to 0 kt, and is within a limit of 0.
- Headwinds are rounded to the nearest knot before they're compared, both to find the best runway and for the gain of a change. The first listed wins a tie for the best.
- If no runway is within limits, none is advised, and the rest of the briefing is still given.
- Staff can put a runway in use, or none, at any time, even while the wind is unavailable. They name it by its heading, where 0 and 360 are the same. Any other number is refused with an error, even one that's not a bearing.
- A briefing names each runway by its heading in the airfield's list. It names the one in use even if that's over the limits, or no runway is advised.
