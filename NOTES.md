# Notes

## Rules that must always hold
1. An event is recorded only when every required panel has fired within the window and the recorder is free. No trigger is ignored while it's free.
2. Every particle that crosses the required panels is counted exactly once, as recorded or as missed for a stated reason.
3. An event is called real only if one particle fired all of the required panels, and that particle is then the one that's counted as recorded.
4. The counts are those that a real bench would see: they match the known rates of particles, accidents and dead time.
5. The same setup and seed give the same run.
6. A setup that makes no sense is refused with a reason, and never crashes the caller.
7. For every check, each event has exactly one verdict, and has a reading exactly when the panel fired in its gate. It's `seen` exactly when its own particle fired the panel there. The totals match the verdicts and readings.
8. Checks only watch. With any checks or none, a seed gives the same events, other panels' firings, crossings, counts and singles.
9. A run records the first `max_events` of the events that the same setup records without a limit, with the same times, truth and triggering firings. `elapsed` is then the last event's time, but never less than 0 or more than the duration. If there are fewer events, the limit changes no result, and `elapsed` is the duration.
10. A run that stops early costs only the time and memory of the part that it ran, which includes looking ahead by six standard deviations of the largest jitter.
11. A run that's given README.md's allowance for memory returns, with the same results as it has without a memory limit.
12. Every event of the caller's run is in exactly one row of its plot.

## Other rules
**Pulses**
- A panel's output stays high until its last pulse ends, and only the rising edge counts. It can fire again at exactly the pulse width.
- A particle's pulse or a noise pulse has at most one afterpulse, after an exponential wait, even if the run has ended by then. An afterpulse has none.
- Jitter is normal, and cut off at six standard deviations. It can make a time negative at the very start of a run.
- Pulses in the same picosecond are taken one at a time, in an order that the seed fixes.
- A seed gives the same particles while the flux and the panels' sizes and positions stay the same.

**Triggers**
- A rule names the panels that must all fire. It has no vetoes, and no "any two of three".
- The window runs from the first required firing to the last, and includes both ends. The event's time is that of the last, which can be later than the duration.
- A trigger uses up the required panels' firings in its window, even if it's ignored or surplus. The next trigger needs new ones.
- Only a recorded event has gates and starts a dead time, so an ignored or surplus trigger doesn't lengthen it. The recorder is free again at exactly the dead time.

**Accidents and misses**
- An afterpulse isn't its particle's own pulse, so a trigger that needs one is an accident.
- If a stray pulse completes the trigger just before a particle's own pulse does, the event is an accident, and the particle is missed as `preempted`.
- If a particle's pulse in a required panel overlaps a stray one, whose firing then stands in for it, the event is an accident, and the particle is missed as `piled_up`, though a real bench would count it. With 20 ns pulses and a 30 ns window, this and the case above take about 1 particle in 200 at 100,000 noise pulses a second, and fewer in proportion at lower rates.
- If several reasons fit a miss, `no_pulse` comes first, then `out_of_window`, and then whichever happened first.

**Gates**
- Neither the dead time nor the end of the run closes a gate early. Gates may overlap, and a firing counts in every gate that it falls in, even if it's in the same picosecond as the trigger.
- A `seen` event's reading may be an earlier firing than its particle's. Of firings in the same picosecond, the reading is the one that was taken first.

**Refusals**
- Positions are within 1000 meters of the origin on each axis, sides are at most 1000 meters, a noise rate or the flux is at most 1e9, and `max_events` is at least 1.
- A rule that names a panel twice is refused, since it's most likely a slip for another panel.
- A check is refused if its panel doesn't exist or is required, if either end is more than an hour from the event or isn't a number, or if it closes before it opens. The ends are rounded to whole picoseconds first. Any other time is refused if it's negative, however slightly.
- The reason names the first slip, looking at the panels, then the rule, then the other settings, and then the checks. It counts panels and checks from 0.
