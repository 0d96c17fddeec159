# Out, Drop and Home

A library that flies winged delivery drones for a trainer written in Rust. The trainer supplies the
terrain, winds, clinics and aircraft. The library flies each drone over the hills, times its drop,
decides when it has to turn back or give up, and stacks the returning aircraft over one recovery
station. The operator can recall a drone, or bring it down by parachute and have its parcel fetched.

## Run the demo

    stet release outdrop.stet --lib rust -o dist/rust
    cargo run --manifest-path hosts/rust/Cargo.toml

It prints the log of eight deliveries in a building storm. Its operator recalls the last drone, and
opens the parachutes of two that are about to run flat:

    11:07  flight 2   420 Wh  parcel landed 25 m from the clinic
    11:26  flight 1   379 Wh  TURNED BACK, needing 229 Wh to get home
    ...
    18:00  flight 7   405 Wh  was RECALLED
    ...
    44:59  flight 5    40 Wh  MISSED the wire (OffTarget)
    ...
    46:00  flight 5    25 Wh  PARACHUTE opened
    46:00  flight 4    60 Wh  was given the recovery slot
    46:20  flight 5    25 Wh  came down 584 m from the station

## Use it

Add `stet_outdrop = { path = "dist/rust" }` to your dependencies. Units are metres, seconds, joules,
watts, and degrees clockwise from north. `cargo doc` describes each field and its range.

```rust
use stet_outdrop::*;

fn main() -> Result<(), Box<dyn std::error::Error>> {
    let at = |east, north| Vector { east, north };
    let setup = Setup {
        terrain: Terrain { columns: 2, rows: 2, spacing: 10_000.0, heights: vec![1500.0; 4] },
        clearance: 60.0,
        station: Station {
            at: at(2000.0, 2000.0),
            bearings: vec![90.0, 270.0],
            wire_height: 10.0,
            catch_radius: 3.0,
            max_catch_speed: 35.0,
        },
        clinics: vec![Clinic { at: at(9000.0, 7000.0), zone_radius: 25.0 }],
        fleet: vec![Performance {
            airspeed: 28.0,
            turn_rate: 20.0,
            climb_rate: 3.0,
            descent_rate: 4.0,
            cruise_power: 600,
            climb_power: 900,
            reserve: 540_000,
            parachute_sink_rate: 5.0,
        }],
        parachute: Parachute { sink_rate: 7.0, forward_throw: 25.0 },
    };
    let wind = WindReading { at: at(2000.0, 2000.0), from: 80.0, speed: 8.0 };
    let mut base = Base::new(&setup, &Weather { readings: vec![wind], gusts: 3.0 })?;
    base.launch(&Order { parcel: ParcelId(1), clinic: 0, aircraft: 0, energy: 2_500_000 })?;

    let mut seen = 0;
    while base.now()? < 1200 {
        base.advance(1)?; // Call `set_weather` or `launch` between steps, and draw `flights()`.
        for report in base.reports(seen)? {
            println!("{} s, {} J left: {:?}", report.time, report.energy, report.event);
            seen += 1;
        }
    }

    Ok(())
}
```

The same calls always give the same flights. A number that's out of range is rejected, and leaves
the exercise as it was. NOTES.md has the rules of flight, and what isn't modelled.

## Recall a drone, or bring it down

Between steps, the operator has two commands and a forecast. Each takes the number that `launch`
returned, acts at once and takes no time.

```rust
let flight = base.launch(&Order { parcel: ParcelId(2), clinic: 0, aircraft: 0, energy: 2_500_000 })?;
base.advance(100)?;
base.recall(flight)?; // It heads home with its parcel, as if it had turned back.

base.advance(60)?;
let forecast = base.forecast_grounding(flight)?; // This is where the steady wind would put it down.
if forecast.distance_from_station < 2000.0 {
    base.open_parachute(flight)?; // It gives up its level and the slot, and only drifts down.
}
```

A refusal is a `FlightRefusal`, and changes nothing. It's the first of these that applies:

| Refusal | Of | When |
|-|-|-|
| `UnknownFlight` | all three | No flight has that number. |
| `NotOutbound` | `recall` | The flight isn't outbound. |
| `NotFlying` | the other two | It isn't outbound, returning, holding or approaching. |
| `TooLow` | the other two | It's less than 30 m above the ground beneath it. |

The forecast is never refused for an aircraft that's parachuting, and gives where that will come
down. A parcel that comes down with its aircraft is `Stranded`, and can't be sent until it's fetched.

## Fetch a stranded parcel

The trainer decides how long a crew takes to reach a grounded aircraft, and calls `fetch_parcel` when
the crew is back. That acts at once, and takes no time. The flight reports `ParcelFetched`, and its
cargo is `Fetched` from then on. The aircraft stays where it is.

```rust
base.advance(900)?; // The aircraft comes down, and a crew goes out and back.
let status = &base.flights()?[flight];
if status.phase == Phase::Grounded && status.cargo == Cargo::Aboard {
    base.fetch_parcel(flight)?;
    base.launch(&Order { parcel: status.parcel, clinic: 0, aircraft: 0, energy: 2_500_000 })?;
}
```

The new flight is like any other, and may go to any clinic on any type. If it's grounded too, the
parcel can be fetched from there. A refusal changes nothing, and is the first of these that applies:

| Refusal | When |
|-|-|
| `UnknownFlight` | No flight has that number. |
| `NotGrounded` | The flight is in any other phase. A parcel that was lost with its aircraft is gone. |
| `CannotFetch` | The parcel isn't aboard: that aircraft released it, or it was fetched from there. |

## Limits

- Aircraft keep 25 m from each other's holding circles only where there are no gusts, and the wind is
  nowhere over 60% of the slowest type's airspeed. A sudden large change of wind counts as a gust,
  and can swing an aircraft that's turning close to the stack into it.
- They don't when delivering to a clinic right beside the station, which is within 20 turning radii,
  or 1.6 km for the example's aircraft. Nor do they if the wind would carry a parcel so far that it
  has to be released within 7.5 radii, or 600 m. The radius is the fleet's widest, at no more than
  20° a second, and counts as at least 40 m.
- A parachute may drift through the stack. Nothing keeps it clear of the aircraft that hold there.
- A clinic that a hill shields from the wind may get no drop. A drone aims only at the middle of the
  zone, and brings its parcel home after three passes.
- A low wire needs room behind it. For 400 m along each bearing, the ground has to stay 0.5 m under
  the line that every type can climb from the wire in a tailwind of 60% of its airspeed. That's a
  slope of 6.7% for the example's aircraft. Otherwise the setup is refused with `BearingBlocked`.
  This never refuses a wire of 10 m or more. Further on, a climb-out only allows for a tailwind of
  40%. A stronger wind than those can put a drone that has missed into rising ground.
- A flying aircraft can pass through ground that's narrower than a second's travel.
- An aircraft that a change of wind leaves too fast for the wire can hold up the stack. It's given
  the slot again after each miss while it has the least endurance, and those behind it can be lost,
  unless the operator opens its parachute.

## What's proved

The proofs cover decisions and records, and not where the autopilot steers. Nothing proves that a
drone clears the hills, delivers its parcel or gets home. They take the wind, the ground's height,
the geometry and the estimate for getting home as those are computed. Some are about `advance(1)`,
and that a longer `advance` is the same as single seconds is only tested.

### Launching
- A launch is refused just when its clinic or aircraft is unknown, its parcel has flown and wasn't
  brought back or fetched, or its estimate finds no way home. A refusal changes nothing.
  `NoWayHome` is given only if nothing else is wrong. Which other reason is given is only tested.
- Any other launch adds just the flight that was ordered. The steady wind at that moment leaves it
  slow enough for the wire. That the estimate notices every other wind that bars the way home is only
  tested.

### Ending a delivery
- A drone turns back as soon as its estimate for getting home would eat into its reserve. Each
  turnback in `advance(1)` or `set_weather` is reported, with that estimate.
- A drone abandons its delivery for no other reason but a third called-off pass or a command.
- No flight calls off more than three passes. It reports giving up straight after its third, and at
  no other time. A flight that gives up keeps its parcel, is never outbound again, and never reports
  a turnback.
- The reports always say why a delivery ended: a release, a turnback, giving up, a recall, a
  parachute or a loss. No flight reports more than one of the first four.

### Parcels
- No parcel is reported as released twice. A released parcel never comes back aboard, and doesn't
  move once it has landed.
- Every release is checked first: the drone's forecast, which leaves out gusts, has to put the parcel
  in the clinic's zone. That the forecast is right is only tested.
- A stranded parcel is launched again only after it's reported as fetched from that aircraft.
- A parcel that was released, or lost with its aircraft, is never fetched or launched again.

### The stack and the slot
- At most one aircraft holds the recovery slot, and `slot_holder` names it. No other is caught.
- The holder keeps the slot until it's reported as caught, missed or lost, or its parachute is opened.
- The slot is never left free while an aircraft waits in the stack. Whoever is given it has no more
  endurance than any that's left there. That a returning aircraft joins the stack is only tested.
- No two aircraft have the same level of the stack at once. That doesn't prove that they keep apart.

### Commands
- The three commands and the forecast are refused just as the tables above say, and a refusal changes
  nothing.
- A recall leaves its flight just as a turnback would, is reported, and changes nothing else. A
  recalled drone is never outbound again, and never drops its parcel.
- Opening a parachute is reported, and changes only that flight's phase. But if it had the slot, the
  next report gives that to a waiting aircraft, if there is one. No parachute opens by itself.
- Once its parachute is open, an aircraft never again uses energy, releases a parcel, or has a level
  or the slot. It keeps its heading, sinks at its parachute's rate and moves with the wind.
- Where its path is found to meet the ground, it's grounded for good, at the ground's height. It
  reports that spot and its distance from the station. Finding the spot is only tested.
- A forecast changes nothing, and gives the true distance from its spot to the station. That the
  aircraft comes down there, given no gusts and no change of weather, is only tested.
- A fetch changes only that flight's cargo. It adds one report, with the present time and the
  flight's parcel, position and energy. No flight has the parcel then.
- A cargo is shown as fetched just when that has been reported. Nothing is fetched by itself.

### Motion and energy
- Every flying aircraft keeps to its rates of turn, climb and descent, even as it's caught. Each
  second it moves by its airspeed plus the wind, or stops at the station if it's caught.
- It pays at least its cruise power for each second, or else is lost where it was. That it pays no
  more than it should, and runs out only when it can't pay, are only tested.
- A flying aircraft that ends a second at or below the ground is lost, unless the wire caught it
  first.
- A launch, a command or a change of weather moves nothing.
- The glide and the climb-out have a slope that every type in the fleet can keep to, in a tailwind of
  up to 40% of its airspeed.

### Statuses and reports
- Every field of a status is the flight's own, and its endurance is the whole seconds that its energy
  would last in level flight.
- Reports are only ever added. Every release, called-off pass, landing, miss, catch and loss gets one,
  and a landing's has its distance from the clinic.
- Each report from `advance(1)` has that second's time, and its flight's parcel, position and energy
  at the end of it.

### Panics
No index or sum goes out of range, apart from two counters that are checked as the library runs. So
are a few assumptions, such as that a distance is finite. If one of those checks failed, the exercise
would be lost. That every call ends is only tested.

## What's only tested

Where the autopilot steers is only tested: clearing the hills, where parcels land, which attempts are
caught, when a drop is called off, and keeping traffic out of occupied holding circles. So are the
energy that a climb takes, which setups are refused, and the reports of a launch. Generated
exercises, with and without the operator's commands, check every second's motion, and replay its
reports against the statuses.

Keeping 25 m from the holding circles is tested for departures in every direction, and for drones
that are recalled as they pass the stack and then given the slot.

That a drone reports a miss and clears the ground behind the wire is tested before the steepest banks
that a setup allows, in tailwinds of up to 60% of its airspeed.

That no parcel passes through the ground is tested on falls over generated fields of spikes, and on
throws at thin walls.

That a drone that's alone comes home with its reserve is tested in solo.tests, for generated aircraft
in winds that differ from place to place, among sheer peaks, beside steep hills at the station and
below the highest escarpment that a setup allows, and after giving up or a recall, on the batteries
that leave the least to spare. It's promised only in the steady weather that rule 7 of NOTES.md
describes. A change of wind that leaves a drone too fast for the wire turns it back with `NoWayHome`,
and it's lost unless the wind changes again or the operator opens its parachute. Gusts, weather that
worsens after it has turned back, or a long queue can bring it down too.

The Rust caller has tests of its own, in hosts/rust/tests.
