# Notes

## Open questions
- **Can the recovery slot be taken away?** We say no. An aircraft keeps it until it is caught, misses
  or is lost, even if one with less endurance arrives meanwhile.
- **Who is in the running for the slot?** Only aircraft that have reached the stack, so the station
  isn't kept idle for one that's still far out. One that has just missed is in the running at once.
- **Does "getting home" include waiting in the stack?** We say no. The estimate covers the way back
  and one approach, and the reserve is what pays for holding and for missed recoveries.

## Rules that must always hold
1. A drone turns back as soon as its estimated energy for getting home would eat into the reserve,
   and not before.
2. Only one aircraft holds the recovery slot at a time.
3. A free slot goes at once to the waiting aircraft with the least endurance.
4. Each parcel is dropped once at most.
5. No two aircraft are given the same holding circle.
6. No drone turns, climbs or descends faster than its performance allows, or flies on an empty
   battery.
7. In steady weather that it can fly in, a drone with the sky to itself clears the hills, and comes
   home with its reserve.
