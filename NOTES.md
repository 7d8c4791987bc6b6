# Notes

## Open questions
SPEC.md leaves these open. Each has the answer that the library gives today.

- **Is a particle recorded if a stray pulse completes the trigger just before its own pulse does?** No. The event's time belongs to the stray pulse, so the event is an accident, and the particle is missed as `preempted`.
- **Does an ignored trigger keep the recorder busy for longer?** No. Only a recorded event starts the dead time.
- **What does "steps overlapping pulses" mean for a panel?** Its output stays high until its last pulse ends, and only the rising edge counts. Pulses have no height.
- **Does a rule need vetoes, or "any two of three"?** It has neither. It names the panels that must all fire.

## Rules that must always hold
1. An event is recorded only when every required panel has fired within the window.
2. Nothing is recorded while the recorder is busy, and no trigger is ignored while it's free.
3. Every particle that crosses the required panels is counted exactly once, as recorded or as missed for a stated reason.
4. An event is called real only if one particle fired all of the required panels, and that particle is then the one that's counted as recorded.
5. The counts are those that a real bench would see: they match the known rates of particles, accidents and dead time.
6. The same setup and seed give the same run.
7. A setup that makes no sense is refused with a reason, and never crashes the caller.
