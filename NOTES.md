# Notes

README.md explains the terms, and has the rules and limits that aren't repeated here.

## Rules that must always hold
1. A drone turns back as soon as its estimated energy for getting home would eat into the reserve.
   It abandons its delivery only then, on calling off its third pass, or when the operator recalls
   it or opens its parachute. The reports always say why a delivery ended.
2. Only one aircraft holds the recovery slot at a time.
3. A free slot goes at once to the waiting aircraft with the least endurance.
4. Each parcel is dropped once at most.
5. No two aircraft are given the same holding circle.
6. Until its parachute is opened, no drone turns, climbs or descends faster than its performance
   allows, or flies on an empty battery.
7. In steady weather that it can fly in, a drone with the sky to itself clears the hills, and comes
   home with its reserve, whether it drops, turns back, gives up or is recalled. That supposes that
   it had its estimate and its reserve at launch, and that its parachute isn't opened. It holds
   whatever hills stand by the station. It can fly in weather where all of these hold:
   - There are no gusts, and the wind is nowhere over 60% of its airspeed.
   - On the bearing in use, a tailwind is at most 40% of its airspeed, and leaves it slow enough for
     the wire all through its last second.
   - It can hold the final approach to within the catch radius. In any wind it may be off by a
     thousandth of the fleet's widest turning radius, and by more where the crosswind changes faster
     than it can turn.
8. No drone is launched into a wind that leaves it no way home.
9. No parcel passes through the ground. It lands at the first place where its path meets that, and
   the drone's forecast follows the same rule. The path includes the forward throw.
10. A recalled drone never drops its parcel.
11. Once its parachute is open, an aircraft only drifts down. It never again uses energy, releases a
    parcel, or has a level or the slot.
12. With no gusts and no change of weather, an aircraft comes down just where the forecast said.
13. A stranded parcel flies again only after it's reported as fetched. A fetch moves no aircraft,
    and changes no other flight.
14. At a station that's accepted, a drone that misses the wire reports it, begins to climb in that
    same second, and clears the ground just behind it. README.md gives the limit on the ground, and
    on the tailwind.
15. In still air, no drone is blown off its run or its final approach.
16. With no gusts, and no wind over 60% of the slowest type's airspeed, a flying aircraft stays at
    least 25 m from every circle that another is holding on. The exception is a delivery whose
    clinic is right beside the station, or whose release point is over it, as README.md defines
    those.

## Other rules

### Ground and wind
- A drone may stray past the map's edge, where the edge's heights carry on.
- Routes are straight lines, flown above the highest ground that's left on them, however narrow.
  That takes in five turning radii to each side, for the widest-turning type in the fleet. A drone
  may dip into half of the clearance. One that can't outclimb a hill circles until it can, and never
  looks for a way round.
- The wind is the same at every height, and has no updrafts. Drones plan with the steady wind, and
  don't foresee gusts or later weather.

### Energy
- A parcel's weight makes no difference to the energy used.
- The estimate allows three laps of a circle for turning and lining up, and climbing back one
  second's descent. It's `NoWayHome` if the wind rules out any of that, or if the steady wind at the
  station would leave the drone too fast to keep to the glide.
- A drone that heads home, for any reason, takes the way home from a second earlier if that's
  cheaper. So its estimate can fall just after a turnback.

### Deliveries
- A run is flown in the direction from the station to the clinic. If that would take it through the
  stack, and the clinic isn't right beside the station, it's flown across or against that direction,
  provided that one of those keeps out.
- A release and a landing are placed within their second. The forward throw is level, and takes no
  time.
- A drone that calls off its third pass gives up in that second, and doesn't report a turnback even
  if one falls due then too.

### At the station
- A launch doesn't need the slot. A climb-out never descends, even off a hilltop, and doesn't level
  off beneath its slope while there's higher ground to come on it.
- A departing drone goes round the stack or beneath it, whether or not any aircraft is holding.
- An aircraft only changes level outside the stack. It circles clockwise there, unless it's already
  going the other way.
- An aircraft only goes round the stack once it's above all the hills near the station. Below that,
  one that's waiting climbs where it arrived. One that's leaving passes beneath the stack, and so
  does the slot's holder, which flies in to the station and out along its approach.
- An aircraft that has just missed is in the running for the slot at once, and so is one that turns
  back as it's launched, although both still have to climb out. A tie goes to the earlier launch.
- The slot's holder sets out for the bearing that's most into the wind, and keeps to it as the wind
  shifts. It changes only if the steady wind would leave it too fast for the wire or the glide, and
  never once it's on the final approach. After a miss it chooses afresh.
- An aircraft that's caught is shown at the height that it came in at.

### Parachutes
- A parachute can be opened even on an empty battery.
- A parachuting aircraft drifts as a parcel does, gusts included, but has no forward throw. It has
  no estimate, and is never lost or caught by the wire.
- Its distance from the station is measured on the map, and leaves out height.
