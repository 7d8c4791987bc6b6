# Notes

## Open questions
SPEC.md leaves these open. Each has the answer that the library gives today.

- **Is a particle recorded if a stray pulse completes the trigger just before its own pulse does?** No. The event's time belongs to the stray pulse, so the event is an accident, and the particle is missed as `preempted`.
- **Is a particle recorded if its pulse overlaps a stray one, whose firing then stands in for it?** No. The event is an accident, and the particle is missed as `piled_up`, though a real bench would count it as seen. With 20 ns pulses and a 30 ns window, this and the case above take about 1 particle in 200 at 100,000 noise pulses a second, and fewer in proportion at lower rates.
- **Does an ignored trigger keep the recorder busy for longer?** No. Only a recorded event starts the dead time.
- **What does "steps overlapping pulses" mean for a panel?** Its output stays high until its last pulse ends, and only the rising edge counts. Pulses have no height.
- **Does a rule need vetoes, or "any two of three"?** It has neither. It names the panels that must all fire.
- **Should a run have a memory limit by default?** It has none, so a run that's too large can get the caller killed by the system. Giving 30 cm panels as 30 meters is within the limits, and an hour of that needs tens of gigabytes. A default would also refuse large runs that were meant.

## Rules that must always hold
1. An event is recorded only when every required panel has fired within the window.
2. Nothing is recorded while the recorder is busy, and no trigger is ignored while it's free.
3. Every particle that crosses the required panels is counted exactly once, as recorded or as missed for a stated reason.
4. An event is called real only if one particle fired all of the required panels, and that particle is then the one that's counted as recorded.
5. The counts are those that a real bench would see: they match the known rates of particles, accidents and dead time.
6. The same setup and seed give the same run.
7. A setup that makes no sense is refused with a reason, and never crashes the caller.

## Other rules
- The window runs from the first required firing to the last, and includes both ends. The event's time is that of the last.
- A trigger uses up the required panels' firings in its window, even if the recorder ignores it. The next trigger needs new ones.
- The recorder is free again at exactly the dead time, and a panel at exactly the pulse width.
- If several reasons fit a miss, `no_pulse` comes first, then `out_of_window`, and then whichever happened first.
- An afterpulse isn't its particle's own pulse, so a trigger that needs one is an accident.
- A particle's pulse or a noise pulse has at most one afterpulse, after an exponential wait. An afterpulse has none.
- Jitter is normal, and cut off at six standard deviations. It can make a time negative at the very start of a run.
- Particles and noise stop at the duration, and pulses that are on their way still arrive. So an event can be later than the duration.
- Pulses in the same picosecond are taken one at a time, in an order that the seed fixes.
- A seed gives the same particles while the flux and the panels' sizes and positions stay the same. The window, the dead time and the pulse widths don't change its pulses.
- A rule that names a panel twice is refused, since it's most likely a slip for another panel.
- Positions are within 1000 meters of the origin on each axis, sides are at most 1000 meters, and a noise rate or the flux is at most 1e9.
