# Cosmic Rays on the Bench
This library tells the builders of particle detectors what counts to expect. A workshop tries out a new detector panel by stacking it with trusted ones, and counting the cosmic particles that rain down through them. A C++ program describes that bench to the library. The library sends random particles through the panels, runs their pulses through the electronics, and returns what would be recorded beside the truth about it.

It's [proved](#whats-proved) that a run's pulses make the right events, and that its counts add up. The physics, the reasons for misses, the readouts, the memory figures and the C++ interface are [only tested](#whats-only-tested). None of it has been compared with a real bench.

## How a bench works
A panel makes a **pulse** when a particle crosses it, with a chance that's called its efficiency. It also makes pulses at random, which are **noise**. Either kind may be followed by an **afterpulse**, which is a delayed echo in the same panel. A pulse takes time to go down its cable, and a particle's pulse also comes a little early or late at random, which is **jitter**.

A pulse **fires** its panel unless it overlaps an earlier pulse there, and a pulse that fires it is a **firing**. A panel's own counts of pulses and firings, whatever the other panels do, are its **singles**.

The bench's **rule** names the required panels and a length of time, which is the **window**. When all of those panels fire within one window, they make a **trigger**. The recorder keeps the trigger as an **event**, and is then busy for its **dead time**, when it ignores other triggers. An event also has a **readout**, which is the other panels' firings within a window on either side of it.

An event is **real** if one particle fired all of the required panels. Otherwise it's an **accident**, as when noise in two panels happens to coincide. A particle that crosses all of the required panels is a **crossing**, and each crossing is either recorded or missed for a stated reason.

A **check** asks whether a panel outside the rule fired in a **gate**, which is a span of time that you choose around each event. That's how a new panel's efficiency is measured.

## Build it
You need Stet, a C compiler and a C++20 compiler. Run these commands in this folder. They build the library and a small program that calls it, and then run that caller.

```sh
stet release cosmic.stet --lib c -o dist/c
(cd dist/c && cc -O2 -c cosmic_rt.c cosmic_try.c && ar rs libcosmic.a cosmic_rt.o cosmic_try.o)
g++ -std=c++20 -O2 -Idist/c -Ihosts/cpp hosts/cpp/panel_check.cpp dist/c/libcosmic.a -pthread -o dist/panel_check
dist/panel_check 1
```

The caller predicts an hour's run with a new panel between two trusted ones. Its output begins with the counts:

```text
Events                           6323
  real                           6176
  accidents                       147
Crossings                        6798
  recorded                       6176
  missed: no pulse                421
  missed: out of the window         0
  missed: piled up                  0
  missed: preempted                 0
  missed: recorder busy           201
```

It goes on to plot the panels' timing across the whole window, and to show how a wider window trades lost particles for accidents. Then it checks the new panel in gates of ±30 ns and ±2 ns, and gives its true efficiency.

## Call it
This program runs two panels for ten minutes. Save it as a file, and build it with the `g++` command above, giving your own names for the source and the output.

```cpp
#include <iostream>
#include <ranges>

#include "cosmic.hpp"

using namespace std::chrono_literals;

int main() {
  // Lengths are in meters, with z pointing up, and rates are per second.
  cosmic::Panel bottom = {.width = 0.3, .length = 0.3, .efficiency = 0.95, .noise_rate = 500,
                          .cable_delay = 10ns, .jitter = 1.5ns, .pulse_width = 20ns,
                          .afterpulse_chance = 0.05, .afterpulse_delay = 400ns};
  cosmic::Panel top = bottom;
  top.z = 0.5;

  // This throws std::invalid_argument, with the reason, if the setup makes no sense.
  cosmic::Run run({.panels = {top, bottom},
                   .rule = {.required = {0, 1}, .window = 50ns},
                   .dead_time = 10ms,
                   .duration = 10min,
                   .seed = 1});

  std::cout << run.counts().real << " real, " << run.counts().accidents << " accidents, "
            << run.counts().missed.recorder_busy << " lost to dead time\n";

  // Show the first three events, each beside the truth about it.
  for (const cosmic_Event &event : run.events() | std::views::take(3)) {
    std::cout << cosmic::Time(event.time) / 1s << " s: ";
    if (event.truth.kind == cosmic_Truth_real) {
      const cosmic_Track &track = run.crossings()[event.truth.real].track;
      std::cout << "a particle, " << cosmic_Track_zenith_angle(&track) << " radians from vertical\n";
    } else {
      std::cout << "an accident\n";
    }
  }
}
```

It prints:

```text
1300 real, 14 accidents, 20 lost to dead time
0.108731 s: a particle, 0.198311 radians from vertical
0.544407 s: a particle, 0.281171 radians from vertical
1.14489 s: a particle, 0.368392 radians from vertical
```

A run gives these results:

- `events()` lists what the recorder kept. Each event is real or an accident, and has the firings that triggered it and its readout. Each firing says what made it.
- `crossings()` lists each crossing's track, and either its event or why it was missed.
- `counts()` has the totals, and `panels()` has each panel's singles.
- `checks()` has what each of the setup's checks found.
- `elapsed()` is how long the run took, in picoseconds. Divide a count by it to get a rate.

The lists point into the `Run`, so give it a name and keep it while you read them. [cosmic.hpp](hosts/cpp/cosmic.hpp) has the C++ interface, and the generated dist/c/cosmic.h describes every field.

| A particle is missed as | When |
|-|-|
| `no_pulse` | A required panel gave no pulse |
| `out_of_window` | Its pulses arrived more than a window apart |
| `piled_up` | One of its pulses overlapped an earlier one, so that panel didn't fire |
| `preempted` | Another trigger used one of its firings before the rest had come |
| `recorder_busy` | It made a trigger during the dead time |
| `recorder_full` | It made a trigger after the run had reached its limit of `max_events` events, and after the last one's dead time |

## Check a panel
A check names a panel outside the rule, and the two ends of its gate. The ends are measured from each event's time. Both are included, and either may be negative. A panel may have many checks, so one run can scan its delay. Add these lines at the end of `main` in the program above:

```cpp
cosmic::Panel candidate = bottom;
candidate.z = 0.25;
candidate.cable_delay = 60ns;

cosmic::Setup setup = {.panels = {top, bottom, candidate},
                       .rule = {.required = {0, 1}, .window = 30ns},
                       .duration = 10min};
for (auto opens = 0ns; opens < 100ns; opens += 10ns) {
  setup.checks.push_back({.panel = 2, .opens = opens, .closes = opens + 10ns});
}

const cosmic::Run scan(setup);
for (std::size_t i = 0; i < setup.checks.size(); i++) {
  const cosmic_CheckTotals &totals = scan.checks()[i].totals;
  std::cout << "From " << setup.checks[i].opens / 1ns << " ns: " << totals.fired << " fired, "
            << totals.out_of_gate << " out of the gate\n";
}
```

They show that the new panel's pulses come about 50 ns after the trigger:

```text
From 0 ns: 0 fired, 1345 out of the gate
From 10 ns: 0 fired, 1345 out of the gate
From 20 ns: 0 fired, 1345 out of the gate
From 30 ns: 0 fired, 1345 out of the gate
From 40 ns: 945 fired, 400 out of the gate
From 50 ns: 401 fired, 944 out of the gate
From 60 ns: 0 fired, 1345 out of the gate
From 70 ns: 3 fired, 1345 out of the gate
From 80 ns: 1 fired, 1345 out of the gate
From 90 ns: 1 fired, 1345 out of the gate
```

The results are in the order of the checks. For one result `check` and event `i`, the **reading** is `cosmic::readings(check)[i]`. It's what a real bench would see: the panel's first firing in the gate, with its time and what made it, or none. The **verdict** is `cosmic::verdicts(check)[i]`. It's the truth, and is the first of these that fits:

| Verdict | When |
|-|-|
| `accident` | The event is an accident |
| `went_past` | The event's particle didn't cross the panel |
| `no_pulse` | It crossed, and made no pulse there |
| `out_of_gate` | Its own pulse arrived outside the gate. An afterpulse isn't its own |
| `piled_up` | That pulse overlapped an earlier one, so it didn't fire the panel |
| `seen` | That pulse fired the panel |

`totals` has a count for each verdict, `fired` for the events with a reading, and `by_chance` for those with a reading that aren't `seen`.

## Stop at a number of events
To find how long to book the bench for 10,000 events, give the longest duration and let `max_events` end the run. These lines also go at the end of `main`:

```cpp
try {
  const cosmic::Run booking({.panels = {top, bottom},
                             .rule = {.required = {0, 1}, .window = 50ns},
                             .dead_time = 10ms,
                             .duration = 100 * 24h,
                             .max_events = 10'000},
                            100'000'000);  // The memory limit, in bytes.
  std::cout << booking.events().size() << " events take " << cosmic::Time(booking.elapsed()) / 1min << " minutes\n";
} catch (const std::bad_alloc &) {
  std::cerr << "The run exceeded its memory limit. Run the bench for 10 s, and see why particles are missed.\n";
}
```

They print:

```text
10000 events take 72.4087 minutes
```

Always give such a run a memory limit, since there's none by default. A bench that seldom triggers, as when a cable is longer than the window, goes on for the whole 100 days and keeps every particle that it misses. That can take a gigabyte in a few seconds, and get your program killed. With a limit, the run throws `std::bad_alloc` and frees its memory. Then run the same bench for a few seconds, and the reasons in `counts().missed` show what's wrong with it. For that cable, they're all `out_of_window`.

## What's proved
A proof covers every setup and seed. A setup is refused if it's outside the limits that this page and NOTES.md give, and for no other reason. The rest holds for every run that returns.

The proofs start from the tracks that a run drew and the pulses that reached its electronics. They take the library's own word for whether a track crosses a panel, and for what made a pulse. It's only tested that those are the right tracks and pulses: that they start and stop when they should, and that no pulse is added or lost on the way.

**Events**
- Each event holds a firing of every required panel, within the window that ends at the event's time.
- No two events are closer than the dead time.
- No trigger is lost or made up. Given the run's pulses, the events' times and firings, the counts of triggers that weren't recorded and each panel's singles are exactly those that [expected.stet](expected.stet) defines. That covers pulses that overlap, the window, the dead time and `max_events`.
- Until `max_events` is reached, whenever the required panels all fire within a window, there's an event then, or at most a window plus the dead time earlier.
- An event is called real exactly when it holds a firing by the same particle in every required panel.

**Particles**
- Every track that's drawn and crosses all of the required panels is listed once, in order, and no other is. A run that reaches `max_events` may leave out the last ones drawn, but only if they come after its last event and none of their pulses arrived.
- Each count of real events, accidents or misses matches its list. The real events and the misses add up to the number of crossings, and the real events and the accidents to the number of events.
- Each real event has exactly one recorded crossing, and each recorded crossing has exactly one real event.

**Checks**
- Each check has one result, in the order given, with one reading and one verdict for each event.
- An event has a reading exactly when the panel fired in its gate, and the reading is the first such firing.
- An event is `seen` exactly when it's real and its own particle fired the panel in the gate. The other verdicts follow the table too, provided that a particle makes no pulse in a panel that it doesn't cross, which is only tested.
- Each total matches the verdicts and readings, and the six verdicts' totals add up to the number of events.

**The limit on events**
- A run records the first `max_events` events that its own pulses make, or all of them if there are fewer. That a run without the limit starts with the same events is only tested.
- The limit stops nothing, and no trigger finds the recorder full, unless the run has `max_events` events.
- If the limit is reached, `elapsed` is the last event's time, but never less than 0 or more than the duration. Otherwise it's the duration.

**Pulses**
- They reach the electronics in order of time.
- The jitter that's drawn for a pulse is never over six standard deviations.
- A run doesn't end while it still holds a pulse that's on its way.
- Changing the window, the dead time, the pulse widths, the checks or `max_events` doesn't change how a seed's pulses are drawn, until a run reaches its limit.

## What's guarded in every run
Some of the proofs rest on these guards, which are tests that the library makes as it runs. One that failed would stop the run with an exception.

- A particle that makes a trigger hasn't been counted already, and none is left uncounted. So "counted exactly once" is partly guarded and partly proved.
- A recorded particle is never among those that a limit leaves out. The pairing of events and crossings rests on this.
- A recorded particle makes at most one pulse in a checked panel. The verdicts rest on this.
- No flight time, wait for an afterpulse, or gap between random times is negative. The order of the pulses rests on this.

## What's only tested
Tests show each of these on the benches and seeds that they try, and no proof covers them:

- That tracks come at the right rate, places and angles, and whether a track crosses a panel.
- That each particle, noise pulse and afterpulse sends the right pulses, with the right chances, delays and labels, and that they all arrive.
- That the rates match the formulas for telescopes and accidents, with two panels and with more, and for pile-up and dead time.
- That each miss has the right reason, and that each event has the right readout. These are compared with a slow model.
- That checks change nothing else in a run, which is compared with the same run without them.
- That a run with a limit has the same first events as one without, which is compared with that run, and that its particles and noise stop when they should.
- That the gates and readouts which [The ends of a run](#the-ends-of-a-run) calls whole read as they do in a longer run, and hear the noise near a run's start. Those tests have no afterpulses, and no flight between panels.
- That a run returns within its [allowance for memory](#memory), with the same results, and that one which stops early costs no more than it ran.
- That a seed repeats its run, that another seed changes every random part, and that a seed's tracks don't depend on how the panels respond.
- That a setup within the limits runs to its end, and that a refusal names the right setting or check.
- That the C++ interface and the caller work, and that the C++ examples above print what's shown. A run through cosmic.hpp is compared with one through the C interface, on a bench where every setting matters.

## Limits
The panels are thin, level rectangles. Particles come one at a time, in straight lines, at the speed of light, with an intensity that goes as cos² of the angle from the vertical. The flux is one particle per square centimeter per minute unless you set it. There are no showers, no scattering and no pulse heights. [NOTES.md](NOTES.md) has the finer rules.

- **Times are whole picoseconds.** A run can last up to 100 days, a delay or a window can last up to an hour, and a gate's ends can be up to an hour from its event.
- **Some seeds aren't independent.** Seeds that differ by small multiples of 0x9E3779B97F4A7C15 can share random numbers. Counting seeds up from 0 didn't show this.
- **A run takes time for every pulse.** One core handles about ten million pulses a second, so a day of the caller's bench takes 20 seconds.
- **Many panels are slow.** A noise pulse's cost grows in step with the number of panels. A million of them took about 0.3 s with 100 panels, and 21 s with 10,000.
- **Gates that are far apart are slow.** On the caller's bench, a hundred gates within a microsecond of the event add about a fifth to a run. They cost more if the panel fires many times between their openings, so a thousand that are spread over two seconds make that run a dozen times as long.
- **The bench is silent outside a run.** So a cable that's a fair share of the duration lowers the accidents. Two required panels with 10,000 noise pulses a second, no flux and a 1 µs window made 1996 accidents in 10 s. With a 5 s cable on one of them they made 974, with the same singles. Gates and readouts can read low too, as the next section explains.

## The ends of a run
Particles and noise only come from time 0 until `elapsed()`, whether the duration or `max_events` ends the run. A real panel goes on firing on both sides of that. So a gate that reaches outside the time that was run reads low, and so does an event's readout of the other panels. The pulses of the event's own particle always arrive.

To tell which events that touches, take the panel's cable delay off both ends of the gate. The gate is whole if both of these hold, in picoseconds, and may read low otherwise:

- `event.time + opens - cable_delay - 6 * jitter >= 0`
- `event.time + closes - cable_delay + 6 * jitter < elapsed()`

For a panel's readout, `opens` is minus the window and `closes` is the window. At the start, also leave time for a particle to fly down to the panel, and for several of the panel's afterpulse delays.

A check's totals include those events, so count the readings of the others if it matters. With nanosecond gates, that's seldom more than a limited run's last event. But if 100 events take 0.6 s, a gate from 100 ms to 200 ms opens after `elapsed()` for the last 18 or so. They have no reading, however noisy the panel is.

## Where `max_events` stops a run
The events are the first of those that the setup would record without a limit. Accidents count toward the limit, and ignored triggers don't. `elapsed()` is the last event's time, but never less than 0 or more than the duration. If the duration comes first, there are fewer events, and `elapsed()` is the duration.

Particles and noise stop at that last event, and all of the results are those of the shorter run. So the last events' gates and readouts can read low. Pulses that are on their way still arrive, and can make more triggers. One that comes after the last dead time is a **surplus** trigger. It's counted in `counts().surplus_triggers`, and its particle is missed as `recorder_full`.

The run only costs the time and memory of the part that it ran. Jitter can bring a pulse ahead of its particle, so that includes looking ahead by six standard deviations of the largest jitter. If a later particle's pulse has already arrived at the stop, particles go on as far as that one, though noise doesn't. That adds next to nothing to the crossings and singles with nanoseconds of jitter, but spoils their rates if a panel's jitter is anywhere near the length of the run.

## Memory
A run keeps its results, and the pulses that it can still need. `Run` takes a memory limit as its second argument, and has none unless you give one. A run that fits in its limit gives the same results as it would without one. The **allowance** is a limit that's enough for a run. It's a megabyte (1,048,576 bytes), plus these:

| For each | Bytes |
|-|-|
| Panel | 300 |
| Layer, which is a panel on the track that crosses the most panels | 20,000 |
| Crossing, recorded or missed | 200 |
| Event | 200, and 70 for each firing that it holds |
| Check | 4,000, and 200 for each event |
| Pulse that's waiting | 100 or 200, as below |

A stack of three panels has three layers, and so does a sheet of 10,000 tiles between two panels.

With nanosecond delays and ordinary rates, next to no pulses are waiting. Otherwise, their number is their rate times their wait. A panel has three kinds of pulse, which come at these rates:

- Noise, at `noise_rate`.
- Particles' pulses, at `flux * width * length * efficiency`.
- Afterpulses, at `afterpulse_chance` times the sum of those two.

For each panel, add up all of these rows. The *lag* is six times the largest `jitter` on the bench, plus 3.4 ns for each meter of the diagonal of a box around all of the panels. Add a picosecond to each wait, and count none as longer than the duration.

| These pulses | Wait for | Bytes each |
|-|-|-|
| Noise | The panel's `cable_delay` | 100 |
| Particles' pulses | Its `cable_delay`, plus the lag | 100 |
| Afterpulses | Its `afterpulse_delay` | 100 |
| All three | The window | 200 |
| All three, if the panel has a check | As long as its earliest gate opens before the event | 100 |
| Particles' pulses, if it has a check | The longest `cable_delay` of a required panel, plus twice the lag | 100 |

A run with `max_events` looks ahead, so also count the crossings that would come in one more lag.

For example, a 1 s cable on a panel with 100,000 noise pulses a second adds 10 megabytes. A gate that opens an hour early, on a panel with 1,000 pulses a second, adds 360.

## Which file does what
A pulse goes through the library's files in about this order.

| File | What it does |
|-|-|
| cosmic.stet | It has `run`, which is the library's main function, and the claims about a whole run. Start here. |
| setup.stet | It describes a bench, and refuses one that makes no sense. |
| source.stet | It makes every pulse, with tracks from sky.stet and random times from poisson.stet. |
| bench.stet | It wires together the electronics, which are in the next three files. |
| discriminator.stet | It turns a panel's pulses into firings. |
| coincidence.stet | It turns the required panels' firings into triggers. |
| recorder.stet | It turns triggers into events, and takes their readouts. |
| ledger.stet | It keeps what became of each crossing. |
| checker.stet | It carries out the checks, with readings from gates.stet and each particle's own pulse from witness.stet. |
| report.stet | It defines what a run returns. |
| expected.stet, order.stet, proofs/ | They hold definitions and lemmas for the proofs, and never run. |
| hosts/cpp/ | It has the C++ interface in cosmic.hpp, the caller in panel_check.cpp, and the C++ tests in tests/. |
| *.tests, tests/ | They test each module, and whole runs. The slow model is tests/model.tests. |
| test/ | Its scripts run the C++ tests, the caller and this page's examples. |

To run all of the proofs and tests, use `stet prove --thorough` and then `stet test --thorough --scripts`.
