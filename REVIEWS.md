# Reviews

## 2027-01-09, at 0f6ded9
I found no wrong event, count or verdict, and no panic. There's one small bug, in the allowance for memory.

### What I tried
All of it went through cosmic.hpp and a release build.
- 30,000 random benches, with delays from a picosecond to 50 minutes and many ties. The singles, the readout and the `out_of_window` misses matched those worked out from the pulses. 137,000 limited runs of them had the right first events, and 14,000 without jitter were also compared with a run of that shorter duration, and matched.
- 150 random layouts against a separate simulation of the sky, and the mean and spread of `elapsed` over 4,000 seeds against the formula.
- The allowance for memory on 1,000 ordinary benches, running out of memory at thousands of points, 16 threads at once, and a caller with other floating-point modes.
- The time taken with up to 1,000 panels or gates, README.md's examples, and odd arguments to the caller.

Below, a plain panel is 1 m by 1 m at the origin, with every other setting left out. The stack is three of them, with panels 0 and 2 required, a 30 ns window and seed 1.

### Bugs
1. **A run can fail within README.md's allowance for memory, if a cable, a window or an afterpulse holds many pulses.** It takes tens of thousands at once, so a bench with nanosecond delays won't see it.
   - Input: two plain panels, both required, a 30 ns window, 5 s and seed 0. Panel 0 has 100,000 noise pulses a second and a 1 s cable. The memory limit is 1,212,316 bytes, which is what README.md allows for this run's 817 crossings, one event and two firings.
   - Right answer: the run returns, since README.md's table is given as all that there is to allow.
   - What it did: threw `std::bad_alloc`. It needs 4.3 MB.
   - With no cable, and an afterpulse chance of 0.5 and delay of 1 s, it needs 2.3 MB and is allowed 1.5. The stack with no flux, that noise on panel 2 and a 1 s window needs 5.3 MB for 5 s, and is allowed one.

### For the owner to decide
1. **Large jitter keeps particles coming after the limit.** README.md and NOTES.md say so, but the ticket says that they stop, and that the run costs only the part that it ran. The stack, with 100 days and a limit of 1000, has 1000 crossings in 5.83 s. With jitter on panel 1, which isn't in the rule, `elapsed` stays the same and the crossings and singles grow: 1006 at 100 ms, 1349 at 1 s, and 2,517,123 at an hour, which took 11 s. Nothing in the results says that the rates are spoiled. At 1 ms there were still 1000.
2. **The last events of a limited run read too little in late gates.** That follows from the ticket, since noise stops at the limit. But README.md says that "the last event has its whole readout and its gates". Give the stack's panel 1 1,000 noise pulses a second and a gate from 100 ms to 200 ms. With a limit of 100, `fired` is 82, while all of the same 100 events have a reading without the limit. With 10,000 noise pulses a second, a 1 ms window and a limit of 1, the event has 17 other firings, and 37 without the limit.
3. **A limit that's never reached runs for the whole duration, and keeps every miss.** README.md says to give 100 days, and its example has no memory limit. The stack with a 100 ns cable on panel 2 and a limit of 1000 loses its particles as `out_of_window`, and filled a memory limit of 1 GB in 4 s. Without one, a slip in a cable can get the caller killed.
4. **Some distant seeds share random numbers.** With seeds of `i * 0x9E3779B97F4A7C15`, which is a common way to spread them, run `i + 4` draws its particles' times from the numbers that run `i` used for its noise. So those runs aren't quite independent. Seeds 0 to 1999 showed no such sharing.

## 2027-01-09, at b2dceb6
I found no wrong event, count or verdict, and no panic. There's one more small bug in the allowance for memory. The code hasn't changed since the review above, so its findings still stand.

### What I tried
I looked where that review didn't, again through cosmic.hpp and a release build.
- 9,700 random benches of up to seven panels, against a separate model written from README.md and NOTES.md. Every event, miss reason, reading and verdict matched. The model took its pulses from runs with one required panel, and I left out 276 more benches that had ties.
- 13,000 limited runs with jitter and afterpulses, but no noise. Each matched the run that lasts until its last event or particle, whichever is later.
- Known answers: 16 tiles against one whole panel, very thin panels at the edge of the allowed space, timing near the end of 100 days, and the mean and variance of 400,000 short runs. NOTES.md's "1 particle in 200" came out as 1 in 205.
- The library inside a host: as a shared object, linked statically, before `main`, with `-ffast-math` or floating-point traps, and with runs freed on other threads. The sanitizers and valgrind found nothing.
- Real memory use: a limit of 500 MB held, 20,000 runs in a row leaked nothing, and a caller carried on after the system refused it memory.
- Grids of up to 10,000 panels, README.md's times for a day and for a hundred gates, and the caller's plot.

The plain panel and the stack are as above. A grid is two plain panels, both required, with a 30 ns window and seed 1, and n by n more panels that tile the same square meter.

### Bugs
1. **A run of more than about 6,000 panels fails within README.md's allowance for memory.** No pulses are being held, so this isn't the bug above. A bench of a few panels won't see it.
   - Input: a 100 by 100 grid with no noise, for 1 s. The memory limit is 1,152,276 bytes, which is what README.md allows for this run's 170 crossings, 170 events and 510 firings.
   - Right answer: the run returns, since nothing limits the number of panels, and README.md's table allows nothing for them.
   - What it did: threw `std::bad_alloc`. It needs 1.8 MB. An 80 by 80 grid fails too, and 76 by 76 fits.

### For the owner to decide
1. **A noise pulse's cost grows in step with the number of panels.** README.md says that many panels are slower, but its figure stops at 100. Share 100,000 noise pulses a second among a grid's tiles, and run it for a minute, which gives 6,031,956 pulses each time. That took 0.15 s with one tile, 1.3 s with 100, 11 s with 1,024 and 106 s with 10,000. It matters if workshops are to model pixel detectors.
2. **The bench is silent before a run starts, so far gates and long cables read low, even with no limit.** NOTES.md says that noise stops at the end, but a real panel is noisy on both sides of a run, and nothing in the results warns of it. It takes a delay that's a fair share of the duration.
   - Give the stack's panel 1 1,000 noise pulses a second, for 10 s. A gate from -1.1 s to -1 s has `fired` 1530, where a real bench would have all 1700. One from 1 s to 1.1 s has 1538.
   - With no flux, 10,000 noise pulses a second on panels 0 and 2 and a 1 µs window, 10 s gives 1996 accidents. A 5 s cable on panel 2 leaves 974, with the same singles. A real bench's accidents don't depend on its cables.
3. **The caller's plot leaves out events without saying so.** Its rows run from -4 ns to 18 ns, while the window allows 30 ns either way. `panel_check 1` has 6323 events, and the rows add up to 6236. So it hides much of the flat floor of accidents.
