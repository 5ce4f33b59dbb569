# Reviews

## 2027-01-08, of afd8b8d

One bug, in steps. I found none in the jump.

### Bug: with a small leak, a quick climb sensor shows a wrong rate, which depends on the step length

**Input.** This is the ticket's line 0: one chamber of 100 ml, with an opening to outside air, 2 mm wide and 3 mm long, and a leak site of 3 mm that faces the cabin. It has four climb sensors, with the lags below and no settings. Make the system at 3,000 m and 100 m/s, in dry air at 260 K, with the lines at 290 K and the cabin at 80,000 Pa. Set the leak to 0.1. Climb at a steady 5 m/s for 30 s, and read after each step of the last 10 s. A jump before the climb makes no difference.

**Right answer.** Every sensor shows a steady 5.00 m/s, whatever the step length. The leak is steady, the line's own altimeter rises at that rate, and steps of 1 ms, 0.1 ms and 0.01 ms all give it. NOTES.md says that the errors don't depend on the length of the steps (rule 5), and that a sensor with almost no lag flickers by only "a fraction of a percent".

**What it did,** in m/s:

| Step | Lag 0.000001 s | Lag 0.01 s | Lag 0.1 s | Lag 1 s |
|-|-|-|-|-|
| 1 ms | 5.00 | 5.00 | 5.00 | 5.00 |
| 5 ms | 4.17 to 5.82 | 4.77 to 5.20 | 4.97 to 5.02 | 4.99 to 5.00 |
| 20 ms | **4.17 to 4.18** | **4.78 to 4.80** | 4.97 to 4.98 | 4.99 |

So with the trial's 20 ms steps, the quickest sensor reads 16% low for the whole 10 s, and looks steady. The reading lists the leak, so a supplier would blame that.

With a 5 mm opening, a leak of 0.3 and a descent at 5 m/s from the same start, 20 ms steps give -6.80 to -3.98 m/s from 10 s to 20 s. With a lag of 0.01 s they give -5.59 to -4.71. Steps of 1 ms give a steady -4.99.

Of 528 steady climbs and descents, at various heights and leaks, the quickest sensor swung by over 2% in 5 on the ticket's line, in 7 on the trial's standby static line, and in 28 with the 5 mm opening. With a lag of 1 s, none swung by over 0.2%.

### For the owner to decide

These follow NOTES.md or the ticket, but could mislead a supplier. Each uses the ticket's layout, from its start.

1. **Should a freed sensor still show its old value under a new sample time?** Give sensor 0 a period of 10 s, stick it, fly to cruise in 100 s, and free it. Until 110 s, even through a jump, it shows 5,000 m beside a true 10,000 m, with sample time 100 s and no fault. A monitor that's scored by the fault list is charged with a false alarm.
2. **Should a cleared fault stay listed while its error dies away?** Block line 0's opening by 0.98, fly to cruise in 100 s, and clear the blockage. After 0.1 s more, the altimeters are 1,102 m low and the climb sensor shows 3,353 m/s in level flight, with no fault.
3. **Should a jump treat a blockage that's within rounding of 1 as sealed?** Adding 0.1 ten times gives 0.9999999999999999. With that blockage on line 0's opening, flying to cruise shows 5,262 m, as a taped port does, but a jump there shows 10,000 m. With exactly 1, the jump shows 5,262 m.

### What I tried

All of it was from C, against the release build.

- Most of the ticket's cases, and jumps with taped, iced, stuck and drifting parts, a leak of 5e-324, and no lines or sensors. After 200,000 jumps, a sealed line read as it began.
- 180,000 jumps on 60,000 random lines with rings and faults, both realistic and at the ends of the ranges. Level flight then moved no pressure by over 5 parts in 10^12. A separate solver, written from README.md's friction law, agreed with 4,611 of them to a part in 10^9.
- 6,000 leaks that open in level flight. Each settled within 0.01 m of what a jump gives.
- 60,000 random runs of steps, jumps and faults at the extremes. None aborted, or gave a number that isn't finite.
- 4,000 steady climbs with 5 ms steps beside 0.25 ms ones, which found the bug. The altimeters agreed to 0.23 m.
- 300,000 noisy samples with jumps among them, for their times, spread and independence.
- Chains, stars and grids of up to 3,200 chambers, and random meshes of up to 800. No jump took over 0.5 s.
- Four systems in four threads, a caller built with `-Ofast`, overwriting the layout after `new`, valgrind, and the trial's rows against README.md.

## 2027-01-08, a second review, of f439607

One small new bug, and worse inputs for the one above, which is still open.

### More on the bug above: uneven steps make a quick climb sensor far worse

**Input.** Take the ticket's line 0, with climb sensors of the lags below, at the ticket's start. Set the leak to 0.1, and jump to the start. Climb at a steady 5 m/s for 20 s, with a short step after each step of 20 ms, as a caller takes to reach an event between its frames. Read after each step of the last 5 s.

**Right answer.** A steady 4.99 m/s, as even steps of 0.2 ms give. Rule 5 says that the steps don't matter.

**What it did.** The highest readings, in m/s:

| Short step | Lag 0.000001 s | Lag 0.001 s | Lag 0.01 s | Lag 1 s |
|-|-|-|-|-|
| 1 ms | **7.59** | **6.61** | 5.19 | 4.99 |
| 0.01 ms | **9.69** | 5.04 | 5.00 | 4.99 |
| 1 ms, with a 5 mm opening and a leak of 0.2 | **12.59** | **9.76** | 5.60 | 5.00 |
| 0.01 ms, with the same | **55.77** | 5.50 | 5.04 | 5.00 |

Short, even steps aren't always safe either. With the 5 mm opening and a leak of 0.05, steps of 0.2 ms give 4.70 to 5.40 m/s on the quickest sensor, where steps of 1 ms and 0.01 ms give 5.00.

### Small bug: at sea level, a healthy altimeter with no noise can flicker without end

**Input.** Make the trial's aircraft, by `aircraft_new`, at rest at 0 m, in dry air at 288 K, with the lines at 289 K and the cabin at 101,325 Pa. Give the left altimeter a resolution of 10, and no other setting. Stay there, in steps of 20 ms.

**Right answer.** A steady -0.42 m. The pressure is 101,325 Pa, and README.md rounds halves away from zero, to 101,330. Nothing changes and there's no noise, so the reading shouldn't change. With the lines at 290 K, that's what it shows.

**What it did.** It started at 0.42 m, and switched between that and -0.42 m in 1,999 of 3,000 steps, with no fault listed. It was still doing so an hour later. A resolution of 50 switches between 2.08 and -2.08 m. A jump there gives the same, and so do steps from 1 ms to 1 s. The ticket's line 0 does it with the lines at 275 K.

Of the 41 whole line temperatures from 270 to 310 K, the aircraft flickers at 2, and starts on the wrong side at 10. It's only one step of the resolution, and there's none at 1 m. But 0 m is a likely place to start a test, and a monitor for frozen values would take the flicker for noise.

### What I tried

All of it was from C, against the release build. Apart from the above, it showed nothing.

- Ice that grows and melts, and lines that warm, in steps from 0.1 ms to 10 s.
- 2,100 flights of the trial's aircraft, with changing speed, cabin pressure, cloud and faults, in 20 ms steps beside 0.5 ms ones. Altimeters agreed to 0.14 m. The worst airspeed was 1.4 m/s apart, as its needle fell to zero.
- 3,000 healthy static lines in steady climbs and descents. The quickest climb sensor was always within 1% of what short steps give.
- 6,000 sudden leaks on lines of up to six chambers, half of them tiny and at 15 to 32 km. Each settled within a part in ten million of what a jump gives.
- Noise from 16 seeds on 16 sensors, with every pair compared, and a step of a whole day with 5,000 sensors of different periods.
- Memory over 3 million steps and refusals, systems that outlive the thread that made them, four threads reading one system, and `fork`.
- A caller with each rounding mode or with floating-point traps on, junk in the unused bytes of a layout, the largest indexes, and README.md's first program with sanitizers and static linking.
