# Reviews

## 2027-01-08, at 83830d1
**No bug found.** The gaps below are for the owner to decide.

### What was tried
All of it was run from a separate program that imports the package.
- 5,584 briefings on 400 random airfields, against a model written from NOTES.md and the tickets. They had gaps, calms, repeated runways, 0 and 360, any mark, and good and bad orders from staff. All agreed.
- 531,900 rounds right after a true wind, from -40 °C to 60 °C and up to 75 m/s. They had every mix of up to three skipped waves a pulse on two paths, and up to two on three. No wind was false, and two true paths always gave one.
- 60 hours of random spray, with noise, gusts and working heaters, and one path dead in a third of them. No wind was false, and the longest outage was 54 seconds.
- The largest headings, limits and winds, a calibration stored as JSON, calibrating in a draft and at the wrong temperature, README.md's examples, the demo and the benchmark.

### Gaps that could hurt a user
Each follows from a rule or a limit in NOTES.md or README.md. Unless it says otherwise, the air is at 10 °C, the wind is from 270°, the runways are 250, 070, 290, 110, 330 and 150, and the limits are 25 kt of crosswind and 5 of tailwind. "Unevenly late" means that path 1's back pulse and path 2's out pulse are each a wave late.

1. **A squall that's heard in under half of its rounds can leave no gust.** With 250 in use, record 2 minutes of 250°/15 kt and 12 rounds with no wind. Then, ten times, record 5 rounds of 340°/45 kt and 7 with no wind, and end with 12 of 250°/15 kt. The briefing is `270 degrees 19 knots` and advises 250, though 50 accepted readings had 45 kt straight across it. They never made a span, so rule 11 holds. The same squall inside a 30-second blackout leaves `250 degrees 15 knots`, in the very next round. Should a briefing say how much of its 10 minutes was missed?
2. **One path that's slightly off silences two true ones for good.** After 2 minutes of 20 kt, add 3, 4 or 5 µs to both of path 0's delays, or take off 4. For the whole hour that was run there's no wind, all three heaters are on, and the message is "fewer than two sound paths are working". With 6 µs added, path 0 is left out and the wind is true. A path with a pulse that's a wave early also leaves no wind. NOTES.md's other rules ask for this, but its rule 8 promises the wind from two true paths by their 2,401st round, with no exception. README.md's limits name only the early wave. Which should give way?
3. **A start in spray gives a false wind, and can then lose the true one for 10 minutes.** README.md's limits say "a Sensor's first round", but it's every round until the first wind. In 20 kt, start with all paths soaked, keep path 0 so, and let the heaters dry the others. Rounds 47 to 54 give 17 kt with both paths called good, and the next 2,409 have no wind. In 5 kt, start with a second of two blocked paths, then 3 seconds unevenly late beside a blocked path 0, and then 2 minutes of three dry paths. The briefing is `270 degrees 5 knots, maximum 20, minimum 5`. Should a new Sensor start from a known temperature, or a stored memory?
4. **An aircraft with a tailwind limit of 0 gets no runway in a calm.** Two minutes of still air with the demo's 50 ns of noise give `calm`, and no runway is advised, since a few mm/s count as a tailwind on each. Should there be a small tolerance?
5. **A runway in use that's over the limits is left for any gain.** This is NOTES.md's open question. With 250 in use in 275°/20 kt, 3 seconds of 340°/28 kt make the advice 290, for a knot of headwind. That's against the ticket's words, and looks like the safe reading.

The owner has accepted these already, and they're as README.md says:
- In 5 kt with path 0 blocked, two unevenly late paths are believed after a whole wait, or at once after a 10-minute blackout. The briefing is `270 degrees 20 knots`, their heaters go off, and the true wind then waits 10 minutes. The blackout that's needed falls to under 8 minutes in 60 kt.
- In 5 kt with path 0 blocked, 3 seconds of one early and one late pulse on path 1 give `maximum 35`.
- Three late paths give 18.4 kt for 20 after 19 minutes.
- A sudden drop of 8 °C costs two paths 10 minutes of wind, and one of 16 °C costs three paths 13. If path 0 comes and goes meanwhile, it's 20 minutes, since neither wait counts toward the other.

## 2027-01-08, at 0760370
**No bug found.** This review looked where the one above didn't, and found six more gaps for the owner to decide. The first matters most.

### What was tried
All of it was run from a separate program that imports the package.
- 10,244 reports of a `Summary` against a model in floats, with up to 70% of rounds missing. At each, the briefing was the same with the mark and the wind turned by 90°, and had the same words and figures with the runways listed backward. All agreed.
- 3,542,400 rounds right after a true wind, beside a blocked path, with every mix of up to eight skipped waves a pulse, from -40 °C to 60 °C and up to 145 kt. None gave a wind.
- Four fortnights of changing wind and temperature, three of them with a path dead. No round was lost, and none was over 0.3 kt off.
- 1,200 hours of heavy spray while the air warmed and cooled, half of them with a path dead. Seven rounds were false, all as in gap 9.
- Heads that the simulator doesn't play: random arrival times, a heater that warms its path, one delay that drifts, and noise of up to 2 µs.
- Stored delays that were cut short or out of range, which JSON refuses. A list of unchecked numbers can't be passed to `Runways.of`.
- A round and a briefing in words take 1.3 µs with one runway, and 2 µs with eight.

### Gaps that could hurt a user
They're numbered on from the review above, and have its conditions. Each follows from the rules in NOTES.md. The wind is 20 kt unless it says otherwise, there's 50 ns of noise, and the heaters work.

6. **Light spray can keep two working paths waiting for good.** Keep path 0 blocked, and every 8 minutes set the other two paths' `water` to 30, which makes them late for one round. That's harmless until a wait begins, and then it starts the wait again each time. In 6 hours there was no true wind, though both paths were true in over 99.9% of the rounds, and the message was "fewer than two sound paths are working". Without the splashes, the wind is back in 10 minutes. README.md says that the wait starts again, but not that it may never end, and SPEC.md wants the sensor to keep working with a path blocked. Should one late round cost the whole count? Each of these began such a wait:
   - A start with all paths soaked, as in gap 3, in air that never changes.
   - Air that cools by 4 °C during 4 minutes with `water` held at 50.
   - A sudden drop of 8 °C.
7. **A draft during calibration can get a runway advised over its limit.** Calibrate in 0.85 m/s from 330°, which is accepted. From then on, still air is `150 degrees 2 knots`. With the one runway 240, 330°/26.5 kt is `330 degrees 25 knots`, and 240 is advised. NOTES.md gives about 0.6 m/s for what passes, and README.md says that calibration "fails on a draft". Up to 0.88 m/s passes on the simulator's head, and 1.28 on one whose delays differ by 1.9 µs. Should README.md give the error that this can leave?
8. **Beside a blocked path, errors that aren't whole waves can make a gust.** README.md's false winds are all of whole waves. Should it name these too? Both begin with 2 minutes of true wind, with path 0 blocked.
   - In 10 kt, let path 1 answer for 3 seconds with random times from 0 to 1 ms, at a strength of 150. In 9 of 1,000 tries the gust was 12 kt or more. The worst was `270 degrees 10 knots, varying between 200 and 270, maximum 20, minimum 10`. An hour of such noise gave 11 readings, up to 110 kt off, and no briefing.
   - In still air, make path 1's out pulse and path 2's back pulse 16 µs late for 6 seconds. Every round is accepted, and the gust is 10 kt.
9. **Two paths that are drying are believed if the air warmed during a blackout.** Soak all paths for 15 minutes, warm the air by 10 °C, and let paths 1 and 2 dry. Nine rounds with all four pulses late are accepted, 8% low, and the true wind then waits 10 minutes. At 9 °C all is well. README.md's limits name this for three paths, and for two only with one late pulse each.
10. **A heater that warms its own path by 3 to 4.8 °C never stops cycling.** Soak path 0 once, in 5 kt, on a head that does so. For the 4 hours that were run, one round in five had no wind, and a path that was never wet was heated 80% of the time. In 20 kt, it recovered with 2 °C, and with 6 °C. The simulator's heaters warm nothing, so this is one to check on real hardware.
11. **The advice still changes back and forth if staff don't follow it,** as README.md says. With 250 in use, in a wind that wanders some 8° around 290°, it changed 1,337 times in a day, or 56 an hour. Around 272° it changed 40 times in a day, and only once in either wind if staff followed it. Should a change that's advised stand for a while?

Two smaller things:
- README.md says that two paths wait if the air cools by over 14 °C during a blackout. That's for a long one. After one of 5 minutes, 8 °C is enough, as NOTES.md's rules have it.
- The demo's `describe` says `calm` for any report with no direction, though `Report` warns that winds which cancel have none either. This was only read, since the demo's weather never gets there, but it would mislead someone who copies it.
