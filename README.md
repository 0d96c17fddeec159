# Out, Drop and Home

This library flies winged delivery drones, so that the operators of a medical delivery base can
practise with several aircraft coming home in worsening weather. It's written in Stet, and a
training program in Rust calls it. That program, the trainer, supplies the terrain, the winds, the
clinics and the aircraft. The library flies each drone, and reports what happens to it.

## How a flight goes

A drone is launched from the base's one recovery station, and crosses the hills to a clinic. There
it flies a straight, level run, and lets its parcel go so that the parachute drifts onto the clinic.
It calls off that pass and tries again only if it expects to miss the clinic's zone, or is blown off
its run. After three such passes it gives up, and keeps the parcel. With or without its parcel, it
then flies home, and glides down to a wire that catches it. If it misses the wire, it climbs away
and tries again.

Four terms are used throughout:

- **The estimate** is the energy that a drone expects to need to get home from where it is.
  It counts the steady wind, the climbs and the approach to the wire. It leaves out gusts, waiting
  and missed attempts. If the wind is too strong to fly home in, or would leave the drone too fast
  for the wire, the estimate is `NoWayHome`.
- **The reserve** is the energy that a type of aircraft should still have when it gets home, and it
  pays for what the estimate leaves out. A drone turns back for good as soon as its battery holds
  less than its estimate plus its reserve, or it has no way home.
- **The stack** is where returning aircraft wait. It's a column of holding circles over the station,
  with levels 30 m apart. Each arrival gets the lowest free level, and keeps it until it's recovered
  or lost, or its parachute is opened.
- **The slot** is the right to go for the wire, which one aircraft has at a time. A free slot goes
  to the aircraft in the stack with the least endurance, which is the whole seconds that its battery
  would last in level flight.

## Run the demo

You need `stet` and `cargo`. The first command builds the library as a Rust crate in dist/rust, and
the second runs the small trainer in hosts/rust.

```sh
stet release outdrop.stet --lib rust -o dist/rust
cargo run --manifest-path hosts/rust/Cargo.toml
```

The demo prints the log of eight deliveries in a building storm. Its operator recalls the last
drone, and opens the parachutes of two that are about to run flat. These are some of its lines:

```log
11:07  flight 2   420 Wh  parcel landed 25 m from the clinic
11:26  flight 1   379 Wh  TURNED BACK, needing 229 Wh to get home
18:00  flight 7   405 Wh  was RECALLED
44:59  flight 5    40 Wh  MISSED the wire (OffTarget)
46:00  flight 5    25 Wh  PARACHUTE opened
46:00  flight 4    60 Wh  was given the recovery slot
46:20  flight 5    25 Wh  came down 584 m from the station
```

## Run an exercise of your own

Build the library as above, and make a crate with `cargo new`. Add
`stet_outdrop = { path = "…/dist/rust" }` to its dependencies, with the path to that folder, and put
this in its src/main.rs. The units are metres, seconds, joules, watts, and degrees clockwise from
north.

```rust
use stet_outdrop::*;

fn main() -> Result<(), Box<dyn std::error::Error>> {
    let at = |east, north| Vector { east, north };
    let setup = Setup {
        terrain: Terrain { columns: 2, rows: 2, spacing: 10_000.0, heights: vec![1500.0; 4] },
        clearance: 60.0,
        station: Station {
            at: at(2000.0, 2000.0),
            bearings: vec![90.0, 270.0],
            wire_height: 10.0,
            catch_radius: 3.0,
            max_catch_speed: 35.0,
        },
        clinics: vec![Clinic { at: at(9000.0, 7000.0), zone_radius: 25.0 }],
        fleet: vec![Performance {
            airspeed: 28.0,
            turn_rate: 20.0,
            climb_rate: 3.0,
            descent_rate: 4.0,
            cruise_power: 600,
            climb_power: 900,
            reserve: 540_000,
            parachute_sink_rate: 5.0,
        }],
        parachute: Parachute { sink_rate: 7.0, forward_throw: 25.0 },
    };
    let wind = WindReading { at: at(2000.0, 2000.0), from: 80.0, speed: 8.0 };
    let mut base = Base::new(&setup, &Weather { readings: vec![wind], gusts: 3.0 })?;

    // Two drones set out. `launch` returns the flight's number.
    let order = |id| Order { parcel: ParcelId(id), clinic: 0, aircraft: 0, energy: 2_500_000 };
    base.launch(&order(1))?;
    let second = base.launch(&order(2))?;

    // The operator recalls the second, and brings it down if it would land near the station.
    base.advance(100)?;
    base.recall(second)?;
    base.advance(30)?;
    if base.forecast_grounding(second)?.distance_from_station < 2000.0 {
        base.open_parachute(second)?;

        // A crew takes ten minutes to fetch its parcel, which is then sent again.
        base.advance(600)?;
        base.fetch_parcel(second)?;
        base.launch(&order(2))?;
    }

    base.advance(1200)?;
    for report in base.reports(0)? {
        let what = match report.event {
            Event::ParcelLanded(parcel) => format!("Landed {:.0} m off", parcel.miss_distance),
            Event::Grounded(drone) => format!("Grounded {:.0} m away", drone.distance_from_station),
            event => format!("{event:?}"),
        };
        println!("{:4} s  flight {}  {:7} J  {what}", report.time, report.flight, report.energy);
    }

    Ok(())
}
```

Then `cargo run` prints this:

```output
   0 s  flight 0  2500000 J  Launched
   0 s  flight 1  2500000 J  Launched
 100 s  flight 1  2425000 J  Recalled
 130 s  flight 1  2394951 J  ParachuteOpened
 151 s  flight 1  2394951 J  Grounded 946 m away
 429 s  flight 0  2227600 J  Released
 438 s  flight 0  2214100 J  Landed 13 m off
 667 s  flight 0  2072751 J  JoinedStack(0)
 667 s  flight 0  2072751 J  GivenSlot
 730 s  flight 1  2394951 J  ParcelFetched
 730 s  flight 2  2500000 J  Launched
 823 s  flight 0  1979151 J  Recovered
1158 s  flight 2  2228200 J  Released
1167 s  flight 2  2214700 J  Landed 15 m off
1396 s  flight 2  2073351 J  JoinedStack(0)
1396 s  flight 2  2073351 J  GivenSlot
1553 s  flight 2  1979151 J  Recovered
```

Time passes only in `advance`, in whole seconds, and the same calls always give the same flights. A
trainer with a map would call `advance(1)` in a loop. Between those steps it can call `set_weather`,
draw the statuses that `flights` returns, and pass `reports` the number of reports that it has
already seen. `cargo doc` describes each field and its range. A number that's out of range is
rejected, and leaves the exercise as it was. NOTES.md has the finer rules of flight.

## The operator's commands

Each of these calls takes a flight's number, acts at once and takes no time.

- `recall` sends an outbound drone home with its parcel, as if it had turned back.
- `open_parachute` brings a flying aircraft down. It gives up its level and the slot, and drifts
  until it's grounded. A parcel that's still aboard is then stranded, and can't be sent until it's
  fetched.
- `forecast_grounding` returns where the steady wind would put an aircraft down if its parachute
  were opened now. It's never refused for one that's already parachuting, and gives where that will
  land.
- `fetch_parcel` says that a crew is back with a stranded parcel. The trainer decides how long that
  takes. The flight reports `ParcelFetched`, its cargo is `Fetched` from then on, and the aircraft
  stays where it is.

A parcel that was fetched or brought home can be sent again at once, to any clinic and on any type
of aircraft. The new flight is like any other.

A call that's refused changes nothing, and returns the first `FlightRefusal` that applies:

| Refusal | Calls | When |
|-|-|-|
| `UnknownFlight` | all four | No flight has that number. |
| `NotOutbound` | `recall` | The flight isn't outbound. |
| `NotFlying` | `open_parachute`, `forecast_grounding` | It isn't outbound, returning, holding or approaching. |
| `TooLow` | `open_parachute`, `forecast_grounding` | It's less than 30 m above the ground beneath it. |
| `NotGrounded` | `fetch_parcel` | The aircraft hasn't come down by parachute. |
| `CannotFetch` | `fetch_parcel` | That aircraft released its parcel, or it has been fetched from there. |

## Limits

### The map and the station
- The map takes the earth to be flat, and can be at most 1,000 km across. The generated
  documentation calls that limit `max_map_side`, and misprints it as 4696837146684686336. The
  station and the clinics have to be on the map, and a wind reading within 1,000 km of its corner
  along each axis.
- A setup is refused with `BearingBlocked` if the ground is in the way of the glide or the climb-out
  on any of the station's bearings.
- A low wire needs room behind it, or it's refused in the same way. For 400 m along each bearing,
  the ground has to stay 0.5 m under the line that every type can climb from the wire in a tailwind
  of 60% of its airspeed. That's a slope of 6.7% for the example's aircraft, and it never refuses a
  wire of 10 m or more. Further on, a climb-out only allows for a tailwind of 40%. A stronger wind
  than those can put a drone that has missed into rising ground.
- A flying aircraft can pass through ground that's narrower than a second's travel.

### Aircraft can be lost
- A launch with too little energy to get home is allowed. The drone turns back at once, and may run
  flat on the way.
- An overloaded stack saves fewer aircraft, since the slot goes even to one that can't last an
  approach. If 12 of the example's aircraft are launched together in still air with 1,440,000 J
  each, all are recovered. Of 20, only 7 are, and of 30, only 5.
- An aircraft that's blown away keeps the slot, and those that wait behind it can run flat, unless
  the operator opens its parachute.
- A change of wind can leave a drone too fast for the wire, so a tailwind can lose one at a station
  with one bearing. It turns back with `NoWayHome` if it's still outbound, and misses the wire until
  the wind changes, the operator opens its parachute or it runs flat. It's given the slot again
  after each miss while it has the least endurance, so those behind it can be lost too.
- Gusts, or weather that worsens after a drone has turned back, can also lose it.

### Aircraft can come close
- Outside the holding circles, nothing keeps aircraft apart. Two can be in the very same spot, and
  they never collide. A parachute may also drift through the stack.
- An aircraft keeps 25 m from the circles that others hold on only if there are no gusts, and the
  wind is nowhere over 60% of the slowest type's airspeed. A sudden large change of wind counts as a
  gust, and can swing an aircraft that's turning close to the stack into it.
- A drone may fly through the stack to a clinic that's right beside the station. That means within
  20 turning radii, or 1.6 km for the example's aircraft. The radius is the fleet's widest, at no
  more than 20° a second, and counts as at least 40 m.
- It may also do so if the wind would carry its parcel so far that the release point is over the
  station, which means within 7.5 radii, or 600 m. It flies that run, and drops its parcel.

### Parcels can miss
- Gusts can carry a parcel outside its zone. It can't be sent again, however far off it lands.
- A clinic that a hill shields from the wind may get no drop. A drone aims only at the middle of the
  zone, and brings its parcel home after three passes.

## What's proved

Except where it says otherwise, this section is proved for every input. The proofs cover decisions
and records, and not where the autopilot steers, so nothing proves that a drone clears the hills,
delivers its parcel or gets home. They take the wind, the ground's height, the geometry and the
estimate as those are computed. Some are about `advance(1)`, and it's only tested that a longer
`advance` is the same as single seconds.

### Launching
- A launch is refused exactly when its clinic or aircraft is unknown, its parcel has flown and
  wasn't brought back or fetched, or its estimate finds no way home. A refusal changes nothing.
  `NoWayHome` is given only if nothing else is wrong. The choice among the others is only tested.
- Any other launch adds just the flight that was ordered, and the steady wind at that moment leaves
  it slow enough for the wire. It's only tested that the estimate notices every other wind that bars
  the way home.

### Ending a delivery
- A drone turns back as soon as its estimate for getting home would eat into its reserve. Each
  turnback in `advance(1)` or `set_weather` is reported, with that estimate.
- A drone abandons its delivery for no other reason but a third called-off pass or a command.
- No flight calls off more than three passes. It reports giving up straight after its third, and at
  no other time. A flight that gives up keeps its parcel, is never outbound again, and never reports
  a turnback.
- The reports always say why a delivery ended: a release, a turnback, giving up, a recall, a
  parachute or a loss. No flight reports more than one of the first four.

### Parcels
- No parcel is reported as released twice. A released parcel never comes back aboard, and doesn't
  move once it has landed.
- Every release is checked first: the drone's forecast, which leaves out gusts, has to put the
  parcel in the clinic's zone. It's only tested that the forecast is right.
- A stranded parcel is launched again only after it's reported as fetched from that aircraft.
- A parcel that was released, or lost with its aircraft, is never fetched or launched again.

### The stack and the slot
- At most one aircraft holds the recovery slot, and `slot_holder` names it. No other is caught.
- The holder keeps the slot until it's reported as caught, missed or lost, or its parachute is
  opened.
- The slot is never left free while an aircraft waits in the stack. Whoever is given it has no more
  endurance than any that's left there. It's only tested that a returning aircraft joins the stack.
- No two aircraft have the same level of the stack at once. That doesn't prove that they keep apart.

### Commands
- The four calls are refused exactly as the table above says, and a refusal changes nothing.
- A recall leaves its flight just as a turnback would, is reported, and changes nothing else. A
  recalled drone is never outbound again, and never drops its parcel.
- Opening a parachute is reported, and changes only that flight's phase. But if it had the slot, the
  next report gives that to a waiting aircraft, if there is one. No parachute opens by itself.
- Once its parachute is open, an aircraft never again uses energy, releases a parcel, or has a level
  or the slot. It keeps its heading, sinks at its parachute's rate and moves with the wind.
- Where its path is found to meet the ground, it's grounded for good, at the ground's height. It
  reports that spot and its distance from the station. Finding the spot is only tested.
- A forecast changes nothing, and gives the true distance from its spot to the station. It's only
  tested that the aircraft comes down there, given no gusts and no change of weather.
- A fetch changes only that flight's cargo. It adds one report, with the present time and the
  flight's parcel, position and energy. No flight has the parcel then.
- A cargo is shown as fetched exactly when that has been reported. Nothing is fetched by itself.

### Motion and energy
- Every flying aircraft keeps to its rates of turn, climb and descent, even as it's caught. Each
  second it moves by its airspeed plus the wind, or stops at the station if it's caught.
- It pays at least its cruise power for each second, or else is lost where it was. It's only tested
  that it pays no more than it should, and runs out only when it can't pay.
- A flying aircraft that ends a second at or below the ground is lost, unless the wire caught it
  first.
- A launch, a command or a change of weather moves nothing.
- The glide and the climb-out have a slope that every type in the fleet can keep to, in a tailwind
  of up to 40% of its airspeed.

### Statuses and reports
- Every field of a status is the flight's own, and its endurance is the whole seconds that its
  energy would last in level flight.
- Reports are only ever added. Every release, called-off pass, landing, miss, catch and loss gets
  one, and a landing's report has its distance from the clinic.
- Each report from `advance(1)` has that second's time, and its flight's parcel, position and energy
  at the end of it.

### Panics
No index or sum goes out of range, apart from two counters that are checked as the library runs. So
are a few assumptions, such as that a distance is finite. If one of those checks failed, the
exercise would be lost. It's only tested that every call ends.

## What's only tested

Tests alone check where the autopilot steers. That includes whether it clears the hills, where
parcels land, which attempts are caught and when a pass is called off. They also check the energy
that a climb takes, which setups are refused, and the reports of a launch.

- Generated exercises, with and without the operator's commands, check every second's motion, and
  replay its reports against the statuses.
- A drone that's alone comes home with its reserve, in the steady weather that rule 7 of NOTES.md
  describes. The tests try generated aircraft on the batteries that leave the least to spare. They
  fly in winds that differ from place to place, among sheer peaks, beside steep hills at the station
  and below the highest escarpment that a setup allows, and after giving up or a recall.
- Aircraft keep 25 m from the holding circles. The tests try departures in every direction, and
  drones that are recalled as they pass the stack and then given the slot.
- A drone that misses the wire reports it, and clears the ground behind it. The tests try the
  steepest banks that a setup allows, in tailwinds of up to 60% of its airspeed.
- No parcel passes through the ground. The tests try falls over generated fields of spikes, and
  throws at thin walls.

To check all of this, run `stet prove --thorough` and `stet test --thorough --scripts`. The second
also runs the Rust caller's own tests, and compares this page's demo and example with what they
print.
