//! A small trainer. It keeps the map and the orders, and leaves the flying to the library.
use std::error::Error;
use stet_outdrop::*;

pub const JOULES_PER_WATT_HOUR: i64 = 3600;

/// Each clinic's kilometres east and north.
pub const CLINICS: [(f64, f64); 4] = [(33.0, 48.0), (6.0, 34.0), (22.0, 17.0), (42.0, 21.0)];

const MAP_SIDE: f64 = 60_000.0;

pub fn km(east: f64, north: f64) -> Vector {
    Vector { east: east * 1000.0, north: north * 1000.0 }
}

/// Made-up hills, with a hilltop under the station and a long ridge to the west.
fn elevation(east: f64, north: f64) -> f64 {
    let (x, y) = (east - 30_000.0, north - 30_000.0);
    let hills =
        130.0 * (x / 900.0).cos() * (y / 1300.0).cos() + 90.0 * ((x + 2.0 * y) / 4100.0).cos();
    let ridge = 550.0 * (-((x + 14_000.0) / 2500.0).powi(2)).exp();
    1650.0 + hills + ridge
}

/// The district, on a grid with this many metres between points.
pub fn setup(spacing: f64) -> Setup {
    let side = (MAP_SIDE / spacing) as i64 + 1;
    let heights = (0..side * side)
        .map(|i| elevation((i % side) as f64 * spacing, (i / side) as f64 * spacing));
    Setup {
        terrain: Terrain { columns: side, rows: side, spacing, heights: heights.collect() },
        clearance: 60.0,
        station: Station {
            at: km(30.0, 30.0),
            bearings: vec![80.0, 260.0],
            wire_height: 10.0,
            catch_radius: 3.0,
            max_catch_speed: 35.0,
        },
        clinics: CLINICS
            .iter()
            .map(|&(east, north)| Clinic { at: km(east, north), zone_radius: 25.0 })
            .collect(),
        fleet: vec![Performance {
            airspeed: 28.0,
            turn_rate: 20.0,
            climb_rate: 3.0,
            descent_rate: 4.0,
            cruise_power: 600,
            climb_power: 900,
            reserve: 150 * JOULES_PER_WATT_HOUR,
            parachute_sink_rate: 5.0,
        }],
        parachute: Parachute { sink_rate: 7.0, forward_throw: 25.0 },
    }
}

/// A storm that builds from the east for twenty minutes, and is strongest on that side of the map.
pub fn weather_at(minute: usize) -> Weather {
    let storm = (minute as f64 / 20.0).min(1.0);
    Weather {
        readings: vec![
            WindReading { at: km(45.0, 30.0), from: 60.0, speed: 4.0 + 11.0 * storm },
            WindReading { at: km(10.0, 30.0), from: 95.0, speed: 3.0 + 8.0 * storm },
        ],
        gusts: 1.0 + 7.0 * storm,
    }
}

/// Gives whatever commands the flights call for. It's asked once a minute.
pub type Operator = fn(&mut Base) -> Result<(), Box<dyn Error>>;

pub fn only_watch(_: &mut Base) -> Result<(), Box<dyn Error>> {
    Ok(())
}

/// Calls off the deliveries as the storm nears its height, and puts down each aircraft that's about
/// to run flat. It waits for a spot near the station until there are only two minutes left.
pub fn save_aircraft(base: &mut Base) -> Result<(), Box<dyn Error>> {
    for (number, flight) in base.flights()?.iter().enumerate() {
        if flight.phase == Phase::Outbound && base.now()? >= 18 * 60 {
            base.recall(number)?;
        }

        if flight.endurance >= 180 || flight.phase == Phase::Parachuting {
            continue;
        }

        match base.forecast_grounding(number) {
            Ok(forecast) if forecast.distance_from_station > 1000.0 && flight.endurance >= 120 => {}
            Ok(_) => base.open_parachute(number)?,
            Err(stet::Error::Failed(FlightRefusal::NotFlying | FlightRefusal::TooLow)) => {}
            Err(error) => return Err(error.into()),
        }
    }

    Ok(())
}

/// Launches an order each minute into the storm, and flies until every aircraft is down.
pub fn run_exercise(
    setup: &Setup,
    orders: usize,
    operator: Operator,
) -> Result<Base, Box<dyn Error>> {
    let mut base = Base::new(setup, &weather_at(0))?;
    let is_airborne = |flight: &Status| {
        !matches!(flight.phase, Phase::Recovered | Phase::Lost(_) | Phase::Grounded)
    };
    let (mut minute, mut sent) = (0, 0);
    while sent < orders || base.flights()?.iter().any(is_airborne) {
        base.set_weather(&weather_at(minute))?;
        if sent < orders {
            let (parcel, clinic) = (ParcelId(100 + sent as u64), sent % CLINICS.len());
            base.launch(&Order {
                parcel,
                clinic,
                aircraft: 0,
                energy: 520 * JOULES_PER_WATT_HOUR,
            })?;
            sent += 1;
        }

        operator(&mut base)?;
        base.advance(60)?;
        minute += 1;
    }

    Ok(base)
}

/// One line of the operator's log.
pub fn describe(report: &Report) -> String {
    let what = match &report.event {
        Event::Launched => format!("launched with parcel {}", report.parcel.0),
        Event::Released => "released its parcel".into(),
        Event::DropCalledOff => "called off its drop".into(),
        Event::GaveUp => "GAVE UP after three passes, and is bringing its parcel home".into(),
        Event::ParcelLanded(landing) => {
            format!("parcel landed {:.0} m from the clinic", landing.miss_distance)
        }
        Event::TurnedBack(Estimate::Joules(needed)) => {
            format!("TURNED BACK, needing {} Wh to get home", needed / JOULES_PER_WATT_HOUR)
        }
        Event::TurnedBack(Estimate::NoWayHome) => {
            "TURNED BACK, with no way to get home in this wind".into()
        }
        Event::Recalled => "was RECALLED".into(),
        Event::JoinedStack(level) => format!("joined the stack at level {level}"),
        Event::GivenSlot => "was given the recovery slot".into(),
        Event::MissedRecovery(why) => format!("MISSED the wire ({why:?})"),
        Event::Recovered => "recovered".into(),
        Event::Lost(why) => format!("LOST ({why:?})"),
        Event::ParachuteOpened => "PARACHUTE opened".into(),
        Event::Grounded(grounding) => {
            format!("came down {:.0} m from the station", grounding.distance_from_station)
        }
        Event::ParcelFetched => format!("had parcel {} FETCHED by a crew", report.parcel.0),
    };
    let (minutes, seconds) = (report.time / 60, report.time % 60);
    let watt_hours = report.energy / JOULES_PER_WATT_HOUR;
    format!("{minutes:02}:{seconds:02}  flight {:<2} {watt_hours:>4} Wh  {what}", report.flight)
}
