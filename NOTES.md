# Notes

## Rules that must always hold
1. A drone turns back as soon as its estimated energy for getting home would eat into the reserve.
   It abandons its delivery only then, on calling off its third pass, or when the operator recalls it
   or opens its parachute. The reports always say why a delivery ended.
2. Only one aircraft holds the recovery slot at a time.
3. A free slot goes at once to the waiting aircraft with the least endurance.
4. Each parcel is dropped once at most.
5. No two aircraft are given the same holding circle.
6. Until its parachute is opened, no drone turns, climbs or descends faster than its performance
   allows, or flies on an empty battery.
7. In steady weather that it can fly in, a drone with the sky to itself clears the hills, and comes
   home with its reserve, whether it drops, turns back, gives up or is recalled. That supposes that
   it had its estimate and its reserve at launch, and that its parachute isn't opened. It holds
   whatever hills stand by the station. It can fly in weather where all of these hold:
   - There are no gusts, and the wind is nowhere over 60% of its airspeed.
   - On the bearing in use, a tailwind is at most 40% of its airspeed, and leaves it slow enough for
     the wire all through its last second.
   - It can hold the final approach to within the catch radius. In any wind it may be off by a
     thousandth of the fleet's widest turning radius, and by more where the crosswind changes faster
     than it can turn.
8. No drone is launched into a wind that leaves it no way home.
9. No parcel passes through the ground.
10. A recalled drone never drops its parcel.
11. Once its parachute is open, an aircraft only drifts down. It never again uses energy, releases a
    parcel, or has a level or the slot.
12. With no gusts and no change of weather, an aircraft comes down just where the forecast said.
13. Fetching a parcel moves no aircraft, and leaves every other flight as it was.
14. A stranded parcel flies again only after it's reported as fetched.
15. At a station that's accepted, a drone that misses the wire reports it, and clears the ground just
    behind it. README.md gives the limit on the ground, and on the tailwind.
16. In still air, no drone is blown off its run or its final approach.
17. With no gusts, and no wind over 60% of the slowest type's airspeed, a flying aircraft stays at
    least 25 m from every circle that another is holding on. The exception is a delivery whose
    clinic or release point is right beside the station, as README.md defines that.

## Other rules
- Time moves in whole seconds. A release and a landing are placed within their second.
- The map is flat, and at most 1,000 km across. The station and the clinics have to be on it. A drone
  may stray past its edge, where the edge's heights carry on.
- Routes are straight lines, flown above the highest ground that's left on them. A drone that can't
  outclimb a hill circles until it can, and never looks for a way round.
- "Highest ground" takes in five turning radii to each side, for the widest-turning type in the
  fleet. A drone may dip into half of the clearance before it breaks off to climb.
- The wind is the same at every height, and has no updrafts. Drones plan with the steady wind, and
  don't foresee gusts or later weather.
- The estimate for getting home counts the wind, the climbs, the approach, three laps of a circle
  for turning and lining up, and climbing back one second's descent. If the wind rules out any of
  that, the drone turns back. So it does if the steady wind at the station would leave it too fast
  for the wire, or to keep to the glide.
- The estimate leaves out waiting in the stack and missed recoveries. The reserve pays for those.
- A launch is refused with `no_way_home` just when its estimate on the catapult is that, and there's
  no other reason to refuse it. A drone that only meets such a wind later turns back, and keeps
  trying for the wire.
- A drone that turns back, gives up, is recalled or drops its parcel takes the way home from a second
  earlier, if that's cheaper. So its estimate can fall just after a turnback.
- A margin of exactly the reserve is enough to go on. A turnback is final, even if the weather
  improves. A launch with too little energy is allowed, and turns back at once.
- A drone aims only at the middle of the zone. It calls off a pass, and keeps its parcel, only if it
  expects to miss the zone or is blown off its run. Gusts can still carry a released parcel outside.
- A run is flown in the direction from the station to the clinic. If that would take it through the
  stack, and the clinic isn't right beside the station, it's flown across or against that direction.
  If no direction keeps it out, because the release point is over the station, the drone flies the
  run anyway, and drops its parcel.
- A flight gets three passes. The second in which it calls off its third, for whatever reason,
  reports `drop_called_off` and then `gave_up`. It's then returning, and never reports a turnback,
  even if its margin goes in that same second. A change of weather neither resets the count nor
  undoes giving up.
- A parcel that's brought back or fetched can be sent again at once, to any clinic and on any type,
  and its new flight has three passes. One that was lost with its aircraft is gone for good.
- A parcel is only fetched on command, and only while it's aboard a grounded aircraft. One that was
  released before the parachute opened can't be, whether it's still falling or has landed, however
  far from its clinic. Sending it again would break rule 4.
- A parcel lands at the first place where its path meets the ground, and the drone's forecast follows
  the same rule. That path includes the forward throw, which is level and takes no time.
- A parcel's weight makes no difference to the energy used.
- The stack is over the station, with levels 30 m apart. An arrival gets the lowest free level, and
  keeps it until it's recovered or lost, or its parachute is opened.
- An aircraft only changes level outside the stack. It goes round clockwise, unless it's already
  going the other way.
- The slot is never taken away. An aircraft keeps it until it's caught, misses or is lost, or its own
  parachute is opened. In that case the slot is offered at once, and reported after the opening.
- The slot goes by least endurance among those in the stack, even to one that can't last an approach
  or keeps missing. One that has just missed is in the running at once, and so is one that turns back
  as it's launched, although both still have to climb out.
- Endurance is in whole seconds of level flight. A tie for the slot goes to the earlier launch.
- A setup is refused if the ground blocks the glide or the climb-out on any of the station's bearings.
- The slot's holder sets out for the bearing that's most into the wind, and keeps to it as the wind
  shifts. It changes only if the steady wind would leave it too fast for the wire or the glide, and
  never once it's on the final approach. After a miss it chooses afresh.
- An aircraft only goes round the stack once it's above all the hills near the station. Below that,
  one that's waiting climbs where it arrived. One that's leaving passes beneath the stack, and so
  does the slot's holder, which flies in to the station and out along its approach.
- A departing drone goes round the stack or beneath it, whether or not any aircraft is holding.
- An aircraft that misses has already begun to climb by the end of that second.
- A launch doesn't need the recovery slot. A climb-out never descends, even off a hilltop, and
  doesn't level off beneath its slope while there's higher ground to come on it.
- A flying aircraft whose battery can't pay for its next second, or that ends a second at or below
  the ground, is lost on the spot. One that's caught is shown at the station, at the height that it
  came in at.
- A flying aircraft meets the ground only where it ends a second, so it can pass through ground
  that's narrower than a second's travel. Routes do allow for such ground.
- A recalled flight flies home just as it would after a turnback at that moment. It never reports a
  turnback or giving up.
- A parachute never opens by itself. The operator can open it at 30 m or more above the ground that's
  straight beneath the aircraft, even on an empty battery.
- A parachuting aircraft sinks at its parachute's rate, whatever its rate of descent, and drifts as a
  parcel does, gusts included. It has no forward throw, keeps its heading, and has no estimate for
  getting home. A parcel that it had already released falls as it would have.
- It's grounded for good at the first place where its path meets the ground, and is shown there, at
  the ground's height. It isn't lost, and the wire never catches it. Distances from the station are
  measured on the map, and leave out height.
- Aircraft never collide. Nothing but rule 17 keeps them apart, and that leaves out parachutes.
