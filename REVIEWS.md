# Reviews

## 2027-01-09, at d1a3ec6

Three bugs were found, all in where the autopilot steers. None contradicts a proved claim.

### What was tried
All of it was through a Rust caller, which isn't committed.
- Lone flights in about 95,000 drawn setups within rule 7, each on four tight batteries. Three broke
  the rule. Then sweeps with a steep hill near the station, which gave bugs 1 and 2 round numbers.
- 27,000 exercises of eight flights, with mixed fleets, recalls, parachutes, gusts and gales. Nothing
  panicked or hung, and in steady weather each parachute came down on its forecast.
- 125,000 departures past a full stack, which gave bug 3.
- A fetch, a second fetch and a relaunch, numbers out of range, NaN, an empty fleet, and the demo's
  log against README.md. All were right.
- Size: 900 wind readings took 2 s, 1,000 flights at once 4 s, a 1,000 km trip 5 s, and the longest
  glide on a 1 m grid 10 s to set up.

### Bugs
The setup is that of README.md's example, but for these:
- The map has 61 by 61 points, 100 m apart, and the station is at (3000, 3000).
- The ground is at 1,500 m, with one conical hill. A point's height is
  `1500 + max(0, height - slope * distance from the summit)`.
- There's one wind reading, and no gusts. Launches are at 0 s with 2,520,000 J, unless stated.

`Base::new` accepts each setup. In bugs 1 and 2 the drone is alone, has its estimate and its reserve
at launch, and meets a wind of at most half its airspeed, with no tailwind on the bearing in use.

**1. A drone that has the slot flies into a hill beside the station.** By rule 7 of NOTES.md it
should clear the hills, and be recovered.

| Summit | Height | Slope | Bearings | Clinic | Wind | Command |
|-|-|-|-|-|-|-|
| (2000, 2700) | 1,100 m | 2 | 30, 210 | (3000, 1000) | 12 m/s from 120° | none |
| (2900, 3700) | 600 m | 2 | 30, 210 | (6000, 2000) | 14 m/s from 200° | recall at 0 s |

- The first delivers its parcel, and is given the slot at 218 s. It's `Lost(HitGround)` at 334 s, at
  (2310, 2701), with 2,176,281 J left.
- The second is `Lost(HitGround)` at 164 s, at (2889, 3598), and its parcel is gone for good.

It's rare: 23 flights crashed in 64,000 such setups, each flown 12 times. It was also seen with a
slope of 1.5, and with a clearance of 100 m.

**2. Beside a hill, a drone uses far more than its estimate, and can run flat.** By rule 7 it should
come home with its reserve, which is 540,000 J.

| Summit | Height | Slope | Bearings | Clinic | Wind | Battery |
|-|-|-|-|-|-|-|
| (2400, 1600) | 1,200 m | 2 | 60, 240 | (0, 5000) | 12 m/s from 100° | 1,280,000 J |
| (2700, 1100) | 1,200 m | 1.5 | 40, 220 | (5000, 2000) | 10 m/s from 90° | 1,390,000 J |

- The first turns back at 10 s with an estimate of 725,046 J, and has the slot from 11 s. It circles
  near (2300, 2950) for ten minutes, climbing and sinking by turns. It never misses the wire, and is
  recovered at 1,082 s with 188,475 J, having used half as much again as its estimate.
- With a reserve of 300,000 J and a battery of 1,040,000 J, that same flight is `Lost(OutOfEnergy)`
  at 997 s.
- The second delivers its parcel, never turns back or misses, and is recovered with 459,683 J.

About 100 flights ended under their reserve in 53,000 such setups, each flown 12 times. It was also
seen with a slope of 1.

**3. A departing drone flies through an occupied holding circle.** NOTES.md says that aircraft keep
out of each other's circles. Its exception for a clinic right beside the station doesn't apply, since
this one is 3.2 km away.

The air is still. The hill is at (0, 4200), 150 m high with a slope of 0.4, the clinic is at
(0, 4000), and the bearings are the example's. At 0 s, launch five parcels, and recall each at once.
At 170 s, launch a sixth.

Flight 5 should go round the stack, or clear of its levels. It turns back across the station as it
climbs, and is inside the circles' 200 m radius from 234 s to 238 s. At 234 s it's at (3092, 3170) and
1,665 m. That's 12 m from flight 2, which is coming the other way on its own circle, at level 2 and
1,660 m. Nothing is reported. Other setups gave 8 m, with the clinic 2.9 km away.

### For the owner to decide
README.md or NOTES.md names each of these gaps, so they aren't counted as bugs. They were tried on the
level ground of TICKET.md's cases, in still air unless a wind is given.
- **An overloaded stack saves fewer aircraft.** The slot goes even to one that can't last an
  approach. Of 12 launched together with 400 Wh each, 10 are recovered. Of 20, only 6 are, and of 30,
  only 4. Should such an aircraft be passed over?
- **An aircraft that's too fast for the wire keeps getting the slot.** Launch a 40 m/s type with
  400 Wh, and the usual one with 380 Wh, into 8 m/s from 90°, which drops to nothing at 60 s. The fast
  one misses until it's lost. The other is recovered with 12 Wh, where alone it has 200 Wh.
- **A mild tailwind loses a drone at a station with one bearing.** With only 90°, set 8 m/s from 270°
  at 500 s. The drone misses 12 times and runs flat, unless the operator steps in.
- **A launch that can't get home is allowed.** With 10 Wh, a drone turns back at once, takes the slot
  at 1 s, and is lost at 32 s. Its parcel is gone for good. Should that launch be refused?
- **Aircraft aren't kept apart.** Two that are launched together for one clinic fly in the very same
  spot, and a parachute passed 10 m from an aircraft in the stack. Neither is reported.
- **Gusts can spoil a drop for good.** In 10 m/s with gusts of 12 m/s, 19 of 20 parcels landed outside
  a 25 m zone, by up to 39 m. None can be sent again under its own number.
- **A clinic that a hill shields gets no drop.** Inside a 300 m high ring, in 12 m/s, the drone gives
  up after three passes, and brings its parcel home.

Passing through narrow ground wasn't seen. A drone cleared a wall one point wide, on a 5 m grid.

## 2027-01-09, second review, at 94eb662

This one looked where the first didn't: at missed recoveries, drop runs, arrivals and strong winds.
Three more bugs were found, numbered on from the first review's. None contradicts a proved claim.

### What was tried
All of it was through a Rust caller, which isn't committed.
- About 90,000 flights in gusts, to stations on a slope or before a bank. They gave bug 4.
- 37,000 exercises of ten flights, with mixed fleets, hills and changing weather, watching the stack.
  Then 89,000 smaller ones in winds of 18 to 26 m/s, which gave bug 5.
- 190,000 deliveries over rolling and rough ground, which gave bug 6. No drone circled without end.
- 30,000 deliveries on level ground, with aircraft and parachutes from across their ranges. All but
  five dropped, and those had a 1 m zone and a 60 m/s wind.
- Rule 7 in 197,000 setups, on five tight batteries each: with steep hills by the clinic, in mixed
  fleets, and with wind readings crowded round the station. It always held.
- 8,000 lone flights over level ground in 15 to 27 m/s. All dropped, and came home.
- 390,000 flights from valleys and canyons. Three hit a canyon's wall, two of them in gusts. The third
  looks like bug 1, and is given below.
- Size: a map of 25 million points with 360 bearings took 2 s and 1.2 GB to set up, a week's 2,016
  flights 6 s and 6 MB, and one flight among 10,000 wind readings 1 s.

### Bugs
The setup is that of README.md's example, with the station at (2000, 2000), but for what each bug
gives. A map with hills has 101 by 101 points, 100 m apart. There's one wind reading, and no gusts.
Launches are at 0 s with 2,520,000 J, unless stated. `Base::new` accepts each setup.

**4. A drone that misses a low wire crashes into the bank behind it.** It should report the miss and
go round. Or else the setup should be refused, as NOTES.md says that it is when the ground blocks the
climb-out.

The wire is 2 m high, and a point's height is `1500 + 0.07 * clamp(east - 2000, 0, 400)`. Launch in
still air, and at 740 s set 8 m/s from 270°.

- It's `Lost(HitGround)` at 756 s, with 2,030,327 J left, and no miss is reported. It's on the centre
  line and at the wire's height, 29 m past the wire.
- On level ground, the same calls give `MissedRecovery(TooFast)` at 756 s, and a catch at 892 s.
- Gusts do it too. In 2 m/s from 50° with gusts of 10 m/s throughout, it misses twice, and is lost on
  the same bank at 1,181 s.

Of 100 such changes of wind on the final approach, 24 ended in a crash. It was also seen with a 5 m
wire, for a 50 m/s type before a 10% bank, but never with the example's 10 m wire.

**5. In a strong wind, an arrival climbs through an occupied holding circle.** NOTES.md says that
aircraft keep out of each other's circles, and gives no limit on the wind. Unlike bug 3, this takes
no hill, and both aircraft have a level.

The clinic is at (5000, 5000), and the wind is 23 m/s from 350°. Launch at 0, 60, 120 and 180 s, and
recall each flight 180 s after its launch.

Flight 3 is given level 3 at 368 s, and should climb to it outside the stack. At 381 s it's at
(2039, 2205) and 1,623 m, and still climbing. That's 14 m from flight 1, which is on its own circle,
at level 1 and 1,630 m. Nothing is reported.

It's rare: aircraft came within 25 m in 15 of the 89,000 exercises, all in winds of 20 to 24 m/s. The
closest was 2 m.

**6. A drone calls off a pass in still air, 1.3 km short of the clinic, and that counts as one of its
three.** By NOTES.md it calls off a pass if it expects to miss the zone or is blown off its run, and
neither is so.

The clinic is at (5800, 5500). A point's height is `1500 + max(0, 300 - 3 * d)`, where `d` is its
distance from (4500, 5200).

- In still air it reports `DropCalledOff` at 147 s, at (4849, 4589). It should report no such thing,
  and it goes on to release at 199 s.
- Now set 5 m/s from 130° at 180 s, and still air again at 270 s. Those spoil the passes at 201 s and
  308 s. It should have a third, in still air, but it reports `GaveUp` and takes its parcel home.

It happened in 7 of 7,900 deliveries over rolling hills in still air, and never twice in one flight.

**Another input for bug 1.** The map has 121 by 121 points, 50 m apart, and the station is at
(3000, 3000). The ground is at 1,800 m where `|north - 3000| > 500` and `|east - 3000| <= 1700`, and
at 1,500 m elsewhere. The clinic is at (3000, 4000), and the wind is 13 m/s from 130°. Recall the
drone at 33 s. It has the slot from 60 s, and is `Lost(HitGround)` at 116 s, at (2837, 3553). So a
300 m wall is enough.

### For the owner to decide
NOTES.md says that the slot is never taken away, so this isn't counted as a bug. README.md's limits
name only an aircraft that's too fast.
- **An aircraft that's blown away keeps the slot, and those behind it are lost.** Add a type with an
  airspeed of 18 m/s and a cruise power of 300 W. In 5 m/s from 90°, launch the usual type, and then
  the slow one with 400 Wh, and recall that at once. At 60 s, set 20 m/s from 90°. The slow one holds
  the slot for 79 minutes while it's blown 12 km away, and reports nothing until it's lost. The other
  joins the stack at 1,054 s with 517 Wh, and runs flat there at 4,140 s. Alone, it's recovered at
  1,320 s. Should an aircraft that can't make headway give up the slot?
