# Reviews

## 2027-01-08, at 83830d1
**No bug found.** The gaps below are for the owner to decide.

### What was tried
All of it was run from a separate program that imports the package.
- 5,584 briefings on 400 random airfields, against a model written from NOTES.md and the tickets. They had gaps, calms, repeated runways, 0 and 360, any mark, and good and bad orders from staff. All agreed.
- 531,900 rounds right after a true wind, from -40 °C to 60 °C and up to 75 m/s. They had every mix of up to three skipped waves a pulse on two paths, and up to two on three. No wind was false, and two true paths always gave one.
- 60 hours of random spray, with noise, gusts and working heaters, and one path dead in a third of them. No wind was false, and the longest outage was 54 seconds.
- The largest headings, limits and winds, a calibration stored as JSON, calibrating in a draft and at the wrong temperature, README.md's examples, the demo and the benchmark.

### Gaps that could hurt a user
Each follows from a rule or a limit in NOTES.md or README.md. Unless it says otherwise, the air is at 10 °C, the wind is from 270°, the runways are 250, 070, 290, 110, 330 and 150, and the limits are 25 kt of crosswind and 5 of tailwind. "Unevenly late" means that path 1's back pulse and path 2's out pulse are each a wave late.

1. **A squall that's heard in under half of its rounds can leave no gust.** With 250 in use, record 2 minutes of 250°/15 kt and 12 rounds with no wind. Then, ten times, record 5 rounds of 340°/45 kt and 7 with no wind, and end with 12 of 250°/15 kt. The briefing is `270 degrees 19 knots` and advises 250, though 50 accepted readings had 45 kt straight across it. They never made a span, so rule 11 holds. The same squall inside a 30-second blackout leaves `250 degrees 15 knots`, in the very next round. Should a briefing say how much of its 10 minutes was missed?
2. **One path that's slightly off silences two true ones for good.** After 2 minutes of 20 kt, add 3, 4 or 5 µs to both of path 0's delays, or take off 4. For the whole hour that was run there's no wind, all three heaters are on, and the message is "fewer than two sound paths are working". With 6 µs added, path 0 is left out and the wind is true. A path with a pulse that's a wave early also leaves no wind. NOTES.md's other rules ask for this, but its rule 8 promises the wind from two true paths by their 2,401st round, with no exception. README.md's limits name only the early wave. Which should give way?
3. **A start in spray gives a false wind, and can then lose the true one for 10 minutes.** README.md's limits say "a Sensor's first round", but it's every round until the first wind. In 20 kt, start with all paths soaked, keep path 0 so, and let the heaters dry the others. Rounds 47 to 54 give 17 kt with both paths called good, and the next 2,409 have no wind. In 5 kt, start with a second of two blocked paths, then 3 seconds unevenly late beside a blocked path 0, and then 2 minutes of three dry paths. The briefing is `270 degrees 5 knots, maximum 20, minimum 5`. Should a new Sensor start from a known temperature, or a stored memory?
4. **An aircraft with a tailwind limit of 0 gets no runway in a calm.** Two minutes of still air with the demo's 50 ns of noise give `calm`, and no runway is advised, since a few mm/s count as a tailwind on each. Should there be a small tolerance?
5. **A runway in use that's over the limits is left for any gain.** This is NOTES.md's open question. With 250 in use in 275°/20 kt, 3 seconds of 340°/28 kt make the advice 290, for a knot of headwind. That's against the ticket's words, and looks like the safe reading.

The owner has accepted these already, and they're as README.md says:
- In 5 kt with path 0 blocked, two unevenly late paths are believed after a whole wait, or at once after a 10-minute blackout. The briefing is `270 degrees 20 knots`, their heaters go off, and the true wind then waits 10 minutes. The blackout that's needed falls to under 8 minutes in 60 kt.
- In 5 kt with path 0 blocked, 3 seconds of one early and one late pulse on path 1 give `maximum 35`.
- Three late paths give 18.4 kt for 20 after 19 minutes.
- A sudden drop of 8 °C costs two paths 10 minutes of wind, and one of 16 °C costs three paths 13. If path 0 comes and goes meanwhile, it's 20 minutes, since neither wait counts toward the other.
