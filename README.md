# Cosmic Rays on the Bench
A library that tells the builders of particle detectors what counts to expect. A C++ program gives it panel positions, cable delays, noise rates and a rule for which panels must fire together. It sends random cosmic particles through the panels, runs their pulses through the electronics, and returns the recorded events beside the truth.

## Build it
It needs Stet, a C compiler and a C++20 compiler.

```sh
stet release cosmic.stet --lib c -o dist/c
(cd dist/c && cc -O2 -c cosmic_rt.c cosmic_try.c && ar rs libcosmic.a cosmic_rt.o cosmic_try.o)
g++ -std=c++20 -O2 -Idist/c -Ihosts/cpp hosts/cpp/panel_check.cpp dist/c/libcosmic.a -pthread -o dist/panel_check
dist/panel_check 1
```

That caller predicts an hour's run with a new panel between two trusted ones. It prints the counts, plots the panels' timing across the whole window, and shows how a wider window trades lost particles for accidents. Then it checks the new panel in gates of ±30 ns and ±2 ns, and gives its true efficiency. Build a program of your own the same way.

## Call it
```cpp
#include <iostream>

#include "cosmic.hpp"

using namespace std::chrono_literals;

int main() {
  // Lengths are in meters, with z pointing up, and rates are per second.
  cosmic::Panel bottom = {.width = 0.3, .length = 0.3, .efficiency = 0.95, .noise_rate = 500,
                          .cable_delay = 10ns, .jitter = 1.5ns, .pulse_width = 20ns,
                          .afterpulse_chance = 0.05, .afterpulse_delay = 400ns};
  cosmic::Panel top = bottom;
  top.z = 0.5;

  // This throws std::invalid_argument, with the reason, if the setup makes no sense.
  cosmic::Run run({.panels = {top, bottom},
                   .rule = {.required = {0, 1}, .window = 50ns},
                   .dead_time = 10ms,
                   .duration = 10min,
                   .seed = 1});

  std::cout << run.counts().real << " real, " << run.counts().accidents << " accidents, "
            << run.counts().missed.recorder_busy << " lost to dead time\n";

  for (const cosmic_Event &event : run.events()) {
    if (event.truth.kind != cosmic_Truth_real) continue;
    const cosmic_Track &track = run.crossings()[event.truth.real].track;
    std::cout << event.time << " ps, " << cosmic_Track_zenith_angle(&track) << " radians from vertical\n";
  }
}
```

[cosmic.hpp](hosts/cpp/cosmic.hpp) has the C++ interface, and the generated dist/c/cosmic.h describes every field. The lists point into the `Run`, so give it a name and keep it while you read them. A run gives:

- `events()`, which is what the recorder kept. Each event is real or an accident, and has the firings that triggered it. It also has the other panels' firings within a window on either side. Each firing says what made it.
- `crossings()`, with the track of each particle that crossed all of the required panels, and either its event or why it was missed.
- `counts()`, with the totals, and `panels()`, with each panel's singles.
- `checks()`, with what each of the setup's checks found, as described below.
- `elapsed()`, which is how long the run took, in picoseconds. Divide a count by it to get a rate.

| A particle is missed as | When |
|-|-|
| `no_pulse` | A required panel gave no pulse |
| `out_of_window` | Its pulses arrived more than a window apart |
| `piled_up` | One of its pulses overlapped an earlier one, so that panel didn't fire |
| `preempted` | Another trigger used one of its firings before the rest had come |
| `recorder_busy` | It made a trigger during the dead time |
| `recorder_full` | It made a trigger after the run had `max_events` events, and after the last one's dead time |

## Stop at a number of events
To find how long to book the bench for 10,000 events, give the longest duration and let `max_events` end the run:

```cpp
try {
  const cosmic::Run booking({.panels = {top, bottom},
                             .rule = {.required = {0, 1}, .window = 50ns},
                             .dead_time = 10ms,
                             .duration = 100 * 24h,
                             .max_events = 10'000},
                            100'000'000);  // The memory limit, in bytes.
  std::cout << booking.events().size() << " events take " << cosmic::Time(booking.elapsed()) / 1min << " minutes\n";
} catch (const std::bad_alloc &) {
  std::cerr << "The run exceeded its memory limit. Run the bench for 10 s, and see why particles are missed.\n";
}
```

Always give such a run a memory limit, since there's none by default. A bench that seldom triggers, as when a cable is longer than the window, goes on for the whole 100 days and keeps every particle that it misses. That can take a gigabyte in a few seconds, and get your program killed. With a limit, the run throws `std::bad_alloc` and frees its memory. Then run the same bench for a few seconds, and the reasons in `counts().missed` show what's wrong with it. For that cable, they're all `out_of_window`.

The events are the first of those that the setup would record without a limit. Accidents count toward it, and ignored triggers don't. `elapsed()` is the last event's time, but never less than 0 or more than the duration. If the duration comes first, there are fewer events, and `elapsed()` is the duration.

Particles and noise stop at that last event, and all of the results are those of the shorter run. So the last events' gates and readouts can read low, as [The ends of a run](#the-ends-of-a-run) explains. Pulses that are on their way still arrive, and can make more triggers. One that comes after the last dead time is counted in `counts().surplus_triggers`, and its particle is missed as `recorder_full`.

The run only costs the time and memory of the part that it ran. Jitter can bring a pulse ahead of its particle, so that includes looking ahead by six standard deviations of the largest jitter. If a later particle's pulse has already arrived at the stop, particles go on as far as that one, though noise doesn't. That's next to nothing with nanoseconds of jitter, but spoils the rates if a panel's jitter is anywhere near the length of the run.

## Check a panel
A check names a panel outside the rule, and gives it a gate of its own around each recorded event. The gate's ends are measured from the event's time. Both are included, and either may be negative. A panel may have many checks, so one run can scan its delay:

```cpp
cosmic::Panel candidate = bottom;
candidate.z = 0.25;
candidate.cable_delay = 60ns;

cosmic::Setup setup = {.panels = {top, bottom, candidate},
                       .rule = {.required = {0, 1}, .window = 30ns},
                       .duration = 10min};
for (auto opens = 0ns; opens < 100ns; opens += 10ns) {
  setup.checks.push_back({.panel = 2, .opens = opens, .closes = opens + 10ns});
}

const cosmic::Run scan(setup);
for (const cosmic_CheckResult &check : scan.checks()) {
  std::cout << check.totals.fired << " fired, " << check.totals.out_of_gate << " out of the gate\n";
}
```

The results are in the order of the checks. For event `i`, `cosmic::readings(check)[i]` is what a real bench would see: the panel's first firing in the gate, with its time and what made it, or none. `cosmic::verdicts(check)[i]` is the truth, and is the first of these that fits:

| Verdict | When |
|-|-|
| `accident` | The event is an accident |
| `went_past` | The event's particle didn't cross the panel |
| `no_pulse` | It crossed, and made no pulse there |
| `out_of_gate` | Its own pulse arrived outside the gate. An afterpulse isn't its own |
| `piled_up` | That pulse overlapped an earlier one, so it didn't fire the panel |
| `seen` | That pulse fired the panel |

`totals` has a count for each verdict, `fired` for the events with a reading, and `by_chance` for those with a reading that aren't `seen`.

## The ends of a run
Particles and noise only come from time 0 until `elapsed()`, whether the duration or `max_events` ends the run. A real panel goes on firing on both sides of that. So a gate that reaches outside the time that was run reads low, and so does an event's readout of the other panels. The pulses of the event's own particle always arrive.

To tell which events that touches, take the panel's cable delay off both ends of the gate. The gate is whole if both of these hold, in picoseconds, and may read low otherwise:

- `event.time + opens - cable_delay - 6 * jitter >= 0`
- `event.time + closes - cable_delay + 6 * jitter < elapsed()`

For a panel's readout, `opens` is minus the window and `closes` is the window. At the start, also leave time for a particle to fly down to the panel, and for several of the panel's afterpulse delays.

A check's totals include those events, so count the readings of the others if it matters. With nanosecond gates, that's seldom more than a limited run's last event. But if 100 events take 0.6 s, a gate from 100 ms to 200 ms opens after `elapsed()` for the last 18 or so. They have no reading, however noisy the panel is.

## What it simulates
Panels are thin, level rectangles. Particles come one at a time, in straight lines, at the speed of light, with an intensity that goes as cos² of the angle from the vertical. The flux is one per square centimeter per minute unless you set it. There are no showers, no scattering and no pulse heights. [NOTES.md](NOTES.md) has the finer rules.

Times are whole picoseconds, so a run can last up to 100 days, a delay or a window up to an hour, and a gate's ends can be up to an hour from its event. One core handles about ten million pulses a second, so a day of the caller's bench takes 20 seconds. With many panels each pulse takes longer, by about four times with 100 of them. On the caller's bench, a hundred gates within a microsecond of the event add about a fifth to a run. Gates cost more if the panel fires many times between their openings: a thousand that are spread over two seconds make that run a dozen times as long.

## Memory
A run keeps its results, and the pulses that it can still need. `Run` takes a memory limit as its second argument, and has none unless you give one. A run that fits in its limit gives the same results as it would without one. Allow a megabyte, and:

| For each | Bytes |
|-|-|
| Panel | 300 |
| Layer, which is a panel on the track that crosses the most panels | 20,000 |
| Crossing, recorded or missed | 200 |
| Event | 200, and 70 for each firing that it holds |
| Check | 4,000, and 200 for each event |
| Pulse that's waiting | 100 or 200, as below |

A stack of three panels has three layers, and so does a sheet of 10,000 tiles between two panels.

With nanosecond delays and ordinary rates, next to no pulses are waiting. Otherwise, their number is their rate times their wait. A panel has three kinds of pulse, which come at these rates:

- Noise, at `noise_rate`.
- Particles' pulses, at `flux * width * length * efficiency`.
- Afterpulses, at `afterpulse_chance` times the sum of those two.

For each panel, add up all of these rows. The *lag* is six times the largest `jitter` on the bench, plus 3.4 ns for each meter of the diagonal of a box around all of the panels. Add a picosecond to each wait, and count none as longer than the duration.

| These pulses | Wait for | Bytes each |
|-|-|-|
| Noise | The panel's `cable_delay` | 100 |
| Particles' pulses | Its `cable_delay`, plus the lag | 100 |
| Afterpulses | Its `afterpulse_delay` | 100 |
| All three | The window | 200 |
| All three, if the panel has a check | As long as its earliest gate opens before the event | 100 |
| Particles' pulses, if it has a check | The longest `cable_delay` of a required panel, plus twice the lag | 100 |

A run with `max_events` looks ahead, so also count the crossings that would come in one more lag.

For example, a 1 s cable on a panel with 100,000 noise pulses a second adds 10 megabytes. A gate that opens an hour early, on a panel with 1,000 pulses a second, adds 360.

## What's proved
A setup is refused if it's outside the limits, and for no other reason. The rest holds for every run that returns.

The proofs start from the tracks that a run drew and the pulses that reached its electronics. They take the library's own word for whether a track crosses a panel, and for what made a pulse. It's only tested that those are the right tracks and pulses: that they start and stop when they should, and that no pulse is added or lost on the way.

**Events**
- Each event holds a firing of every required panel, within the window that ends at the event's time.
- No two events are closer than the dead time.
- No trigger is lost or made up. Given the run's pulses, the events' times and firings, the counts of ignored and surplus triggers and each panel's singles are exactly those that [expected.stet](expected.stet) defines. That covers pulses that overlap, the window, the dead time and `max_events`.
- Until the limit is reached, whenever the required panels all fire within a window, there's an event then, or at most a window plus the dead time earlier.
- An event is called real exactly when it holds a firing by the same particle in every required panel.

**Particles**
- Every track that's drawn and crosses all of the required panels is listed once, in order, and no other is. A run that reaches `max_events` may leave out the last ones drawn, but only if they come after its last event and none of their pulses arrived.
- Each count of real events, accidents or misses matches its list. The real events and the misses add up to the number of crossings, and the real events and the accidents to the number of events.
- Each real event has exactly one recorded crossing, and each recorded crossing has exactly one real event.

**Checks**
- Each check has one result, in the order given, with one reading and one verdict for each event.
- An event has a reading exactly when the panel fired in its gate, and the reading is the first such firing.
- An event is `seen` exactly when it's real and its own particle fired the panel in the gate. The other verdicts follow the table too, provided that a particle makes no pulse in a panel that it doesn't cross, which is only tested.
- Each total matches the verdicts and readings, and the six verdicts' totals add up to the number of events.

**The limit**
- A run records the first `max_events` events that its own pulses make, or all of them if there are fewer. That a run without the limit starts with the same events is only tested.
- The limit stops nothing, and there are no surplus triggers, unless the run has `max_events` events.
- If the limit is reached, `elapsed` is the last event's time, but never less than 0 or more than the duration. Otherwise it's the duration.

**Pulses**
- They reach the electronics in order of time.
- The jitter that's drawn for a pulse is never over six standard deviations.
- A run doesn't end while it still holds a pulse that's on its way.
- Changing the window, the dead time, the pulse widths, the checks or `max_events` doesn't change how a seed's pulses are drawn, until a run reaches its limit.

## What's guarded in every run
Some of the proofs rest on these guards, which are tests that the library makes as it runs. One that failed would stop the run with an exception.
- A particle that makes a trigger hasn't been counted already, and none is left uncounted. So "counted exactly once" is partly guarded and partly proved.
- A recorded particle is never among those that a limit leaves out. The pairing of events and crossings rests on this.
- A recorded particle makes at most one pulse in a checked panel. The verdicts rest on this.
- No flight time, wait for an afterpulse, or gap between random times is negative. The order of the pulses rests on this.

## What's only tested
- That tracks come at the right rate, places and angles, and whether a track crosses a panel.
- That each particle, noise pulse and afterpulse sends the right pulses, with the right chances, delays and labels, and that they all arrive.
- That the rates match the formulas for telescopes and accidents, with two panels and with more, and for pile-up and dead time.
- That each miss has the right reason, and that the other panels are read out. These are compared with a slow model.
- That checks change nothing else in a run, which is compared with the same run without them.
- That a run with a limit has the same first events as one without, which is compared with that run, and that its particles and noise stop when they should.
- That the gates and readouts which are called whole above read as they do in a longer run, and hear the noise near a run's start. Those tests have no afterpulses, and no flight between panels.
- That a run returns within its allowance for memory, with the same results, and that one which stops early costs no more than it ran.
- That a seed repeats its run, that another seed changes every random part, and that a seed's tracks don't depend on how the panels respond.
- That a setup within the limits runs to its end, and that a refusal names the right setting or check.
- The C++ interface, the caller and the examples above. A run through cosmic.hpp is compared with one through the C interface, on a bench where every setting matters.

None of it has been compared with a real bench.
