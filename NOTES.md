# Notes

## Open questions
- SPEC.md doesn't describe the head. I assumed three level paths of 200 mm, 120° apart, and 40 kHz transducers.

## Rules that must always hold
1. A rejected pulse never becomes a gust, or any other part of the wind.
2. A timing that's a whole wave late is rejected, as long as one path was heard on time.
3. One blocked path is left out, and the other two still give the wind.
4. With two paths blocked, the wind is reported as unavailable, and never as calm or as the last value.
5. Swapping every pair's travel times reverses the wind components exactly, once delays are removed.
6. A gust is never stronger than the strongest reading that was accepted.
7. A calibration never takes a skipped wave for part of a delay.
