# Notes

## Rules that must always hold
1. An event is recorded only when every required panel has fired within the window.
2. Nothing is recorded while the recorder is busy, and no trigger is ignored while it's free.
3. Every particle that crosses the required panels is counted exactly once, as recorded or as missed for a stated reason.
4. An event is called real only if one particle fired all of the required panels, and that particle is then the one that's counted as recorded.
5. The counts are those that a real bench would see: they match the known rates of particles, accidents and dead time.
6. The same setup and seed give the same run.
7. A setup that makes no sense is refused with a reason, and never crashes the caller.
8. For every check, each recorded event has exactly one verdict, and the totals match the verdicts and readings. It's `seen` exactly when its own particle fired the panel in the gate.
9. An event has a reading exactly when the panel fired in its gate.
10. Checks only watch. With any checks or none, a seed gives the same events, other panels' firings, crossings, counts and singles.
11. A run records the first `max_events` of the events that the same setup records without a limit, or all of them if there are fewer. They have the same times, truth and triggering firings.
12. Without a limit, or with one that isn't reached, a run gives the same results, and `elapsed` is the duration. If the limit is reached, `elapsed` is the last event's time, but never less than 0 or more than the duration.
13. A run that stops early costs only the time and memory of the part that it ran, which includes looking ahead by six standard deviations of the largest jitter.
14. Every event of the caller's run is in exactly one row of its plot.
15. A run that's given README.md's allowance for memory returns, with the same results as it has without a memory limit.

## Other rules
- A rule names the panels that must all fire. It has no vetoes, and no "any two of three".
- A panel's output stays high until its last pulse ends, and only the rising edge counts. Pulses have no height.
- Only a recorded event starts the dead time, so an ignored trigger doesn't lengthen it.
- If a stray pulse completes the trigger just before a particle's own pulse does, the event is an accident, and the particle is missed as `preempted`.
- If a particle's pulse in a required panel overlaps a stray one, whose firing then stands in for it, the event is an accident, and the particle is missed as `piled_up`, though a real bench would count it. With 20 ns pulses and a 30 ns window, this and the case above take about 1 particle in 200 at 100,000 noise pulses a second, and fewer in proportion at lower rates.
- A run has no memory limit unless it's given one, so one that's too large can get the caller killed by the system. Giving 30 cm panels as 30 meters is within the limits, and an hour of that needs tens of gigabytes.
- The window runs from the first required firing to the last, and includes both ends. The event's time is that of the last.
- A trigger uses up the required panels' firings in its window, even if the recorder ignores it. The next trigger needs new ones.
- The recorder is free again at exactly the dead time, and a panel at exactly the pulse width.
- If several reasons fit a miss, `no_pulse` comes first, then `out_of_window`, and then whichever happened first.
- An afterpulse isn't its particle's own pulse, so a trigger that needs one is an accident.
- A particle's pulse or a noise pulse has at most one afterpulse, after an exponential wait. An afterpulse has none.
- Jitter is normal, and cut off at six standard deviations. It can make a time negative at the very start of a run.
- Particles and noise stop at the duration, or at the event that reaches `max_events` if that comes first. Pulses that are on their way still arrive, and have their afterpulses. So an event can be later than the duration.
- Pulses in the same picosecond are taken one at a time, in an order that the seed fixes.
- A seed gives the same particles while the flux and the panels' sizes and positions stay the same. The window, the dead time and the pulse widths don't change its pulses.
- A rule that names a panel twice is refused, since it's most likely a slip for another panel.
- Positions are within 1000 meters of the origin on each axis, sides are at most 1000 meters, and a noise rate or the flux is at most 1e9.
- An ignored trigger has no gates. Neither the dead time nor the end of the run closes a gate early, though no new particles or noise come after the end. Gates may overlap, and a firing counts in every gate that it falls in, even if it's in the same picosecond as the trigger.
- A reading is the panel's first firing in the gate, whatever made it. So a `seen` event's reading may be an earlier firing than its particle's. Of firings in the same picosecond, it's the one that was taken first.
- A check is refused if its panel doesn't exist or is required, if either end is more than an hour from the event or isn't a number, or if it closes before it opens. The ends are rounded to whole picoseconds first. Checks are looked at after the rest of the setup, and the reason names the first bad one, counting from 0.
- A `max_events` under 1 is refused.
- A surplus trigger uses up its firings, but has no gates and starts no dead time.
- If jitter has brought a pulse ahead of its particle by the time that `max_events` stops the run, particles go on until the latest such particle has come. That's at most six standard deviations of the largest jitter after the last event. Noise still stops at that event.
