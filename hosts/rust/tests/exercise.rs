use stet_outdrop::*;
use trainer::*;

fn order(parcel: u64) -> Order {
    Order { parcel: ParcelId(parcel), clinic: 0, aircraft: 0, energy: 700 * JOULES_PER_WATT_HOUR }
}

#[test]
fn the_storm_brings_drops_turnbacks_a_stack_and_misses() {
    let reports = run_exercise(&setup(100.0), 8, only_watch).unwrap().reports(0).unwrap();
    let has = |wanted: fn(&Event) -> bool| reports.iter().any(|report| wanted(&report.event));
    assert!(has(|event| matches!(event, Event::ParcelLanded(_))));
    assert!(has(|event| matches!(event, Event::TurnedBack(_))));
    assert!(has(|event| matches!(event, Event::JoinedStack(2))));
    assert!(has(|event| matches!(event, Event::MissedRecovery(_))));
    assert!(has(|event| matches!(event, Event::Recovered)));
}

#[test]
fn an_exercise_replays_exactly() {
    for (orders, operator) in [(4, only_watch as Operator), (8, save_aircraft)] {
        let run = || run_exercise(&setup(200.0), orders, operator).unwrap().reports(0).unwrap();
        assert_eq!(run(), run());
    }
}

#[test]
fn an_operator_saves_the_aircraft_that_the_storm_would_take() {
    let count = |operator: Operator, wanted: fn(&Event) -> bool| {
        let reports = run_exercise(&setup(100.0), 8, operator).unwrap().reports(0).unwrap();
        reports.iter().filter(|report| wanted(&report.event)).count()
    };
    assert_eq!(count(only_watch, |event| matches!(event, Event::Lost(_))), 2);
    assert_eq!(count(save_aircraft, |event| matches!(event, Event::Lost(_))), 0);
    assert!(count(save_aircraft, |event| matches!(event, Event::Recalled)) > 0);
    assert!(count(save_aircraft, |event| matches!(event, Event::Grounded(_))) > 0);
}

#[test]
fn the_parcels_that_a_storm_strands_are_fetched_and_delivered_after_it() {
    let mut base = run_exercise(&setup(100.0), 8, save_aircraft).unwrap();
    base.set_weather(&weather_at(0)).unwrap();
    let mut delivered = 0;
    for (number, flight) in base.flights().unwrap().into_iter().enumerate() {
        if flight.phase != Phase::Grounded || flight.cargo != Cargo::Aboard {
            assert!(base.fetch_parcel(number).is_err());
            continue;
        }

        base.fetch_parcel(number).unwrap();
        let again = base.launch(&Order { clinic: 2, ..order(flight.parcel.0) }).unwrap();
        base.advance(3600).unwrap();
        let flights = base.flights().unwrap();
        assert_eq!(flights[number], Status { cargo: Cargo::Fetched, ..flight });
        assert!(matches!(flights[again].cargo, Cargo::Landed(_)));
        delivered += 1;
    }
    assert!(delivered > 0);
}

#[test]
fn a_command_is_refused_in_words() {
    let mut base = Base::new(&setup(200.0), &weather_at(0)).unwrap();
    assert_eq!(base.recall(0).unwrap_err().to_string(), "there's no such flight");
    base.launch(&order(1)).unwrap();
    let error = base.open_parachute(0).unwrap_err();
    assert!(matches!(error, stet::Error::Failed(FlightRefusal::TooLow)));
    assert_eq!(error.to_string(), "that aircraft is too low for its parachute");
    let error = base.fetch_parcel(0).unwrap_err();
    assert!(matches!(error, stet::Error::Failed(FlightRefusal::NotGrounded)));
    assert_eq!(error.to_string(), "that aircraft isn't grounded");
}

#[test]
fn a_refusal_arrives_as_its_own_type() {
    let mut base = Base::new(&setup(200.0), &weather_at(0)).unwrap();
    base.launch(&order(1)).unwrap();
    assert!(matches!(
        base.launch(&order(1)),
        Err(stet::Error::Failed(Refusal::ParcelUnavailable(Whereabouts::InFlight)))
    ));
}

#[test]
fn a_launch_into_a_gale_is_refused_in_words() {
    let gale = WindReading { at: km(30.0, 30.0), from: 0.0, speed: 28.0 };
    let mut base = Base::new(&setup(200.0), &Weather { readings: vec![gale], gusts: 0.0 }).unwrap();
    let error = base.launch(&order(1)).unwrap_err();
    assert!(matches!(error, stet::Error::Failed(Refusal::NoWayHome)));
    assert_eq!(error.to_string(), "the wind leaves that aircraft no way home");
}

#[test]
fn a_map_with_a_hole_in_it_is_rejected() {
    let (mut short, mut not_a_number) = (setup(200.0), setup(200.0));
    short.terrain.heights.pop();
    not_a_number.terrain.heights[5] = f64::NAN;
    for bad in [short, not_a_number] {
        let Err(stet::Error::Call(error)) = Base::new(&bad, &weather_at(0)) else {
            panic!("the map was accepted")
        };
        assert_eq!(error.kind, stet::ErrorKind::InvalidArgument);
    }
}

#[test]
fn a_parachute_has_to_sink_at_1_to_60_metres_a_second() {
    for (rate, is_allowed) in [(0.5, false), (1.0, true), (60.0, true), (61.0, false)] {
        let mut setup = setup(200.0);
        setup.fleet[0].parachute_sink_rate = rate;
        match Base::new(&setup, &weather_at(0)) {
            Ok(_) => assert!(is_allowed),
            Err(stet::Error::Call(error)) => {
                assert!(!is_allowed && error.kind == stet::ErrorKind::InvalidArgument)
            }
            Err(other) => panic!("{other}"),
        }
    }
}

#[test]
fn a_bad_argument_leaves_the_exercise_running() {
    let mut base = Base::new(&setup(200.0), &weather_at(0)).unwrap();
    assert!(base.set_weather(&Weather { readings: vec![], gusts: f64::NAN }).is_err());
    assert!(base.advance(-1).is_err());
    assert!(base.reports(1).is_err());
    assert!(base.launch(&Order { energy: -1, ..order(1) }).is_err());
    assert_eq!(base.launch(&order(1)).unwrap(), 0);
}

#[test]
fn of_several_consoles_sending_one_parcel_only_one_succeeds() {
    let base = std::sync::Mutex::new(Base::new(&setup(200.0), &weather_at(0)).unwrap());
    std::thread::scope(|scope| {
        for _ in 0..4 {
            scope.spawn(|| {
                for parcel in 0..5 {
                    let _ = base.lock().unwrap().launch(&order(parcel));
                    base.lock().unwrap().advance(60).unwrap();
                }
            });
        }
    });
    assert_eq!(base.lock().unwrap().flights().unwrap().len(), 5);
}

#[test]
fn of_several_consoles_giving_one_command_only_one_succeeds() {
    let mut base = Base::new(&setup(200.0), &weather_at(0)).unwrap();
    base.launch(&order(1)).unwrap();
    base.advance(120).unwrap();
    let base = std::sync::Mutex::new(base);
    std::thread::scope(|scope| {
        for _ in 0..4 {
            scope.spawn(|| {
                let _ = base.lock().unwrap().recall(0);
                let _ = base.lock().unwrap().open_parachute(0);
            });
        }
    });
    let reports = base.lock().unwrap().reports(1).unwrap();
    let events: Vec<_> = reports.into_iter().map(|report| report.event).collect();
    assert_eq!(events, [Event::Recalled, Event::ParachuteOpened]);
}

#[test]
fn of_several_consoles_fetching_and_sending_one_parcel_only_one_succeeds() {
    let mut base = Base::new(&setup(200.0), &weather_at(0)).unwrap();
    base.launch(&order(1)).unwrap();
    base.advance(120).unwrap();
    base.open_parachute(0).unwrap();
    base.advance(120).unwrap();
    let seen = base.reports(0).unwrap().len();
    let base = std::sync::Mutex::new(base);
    std::thread::scope(|scope| {
        for _ in 0..4 {
            scope.spawn(|| {
                let _ = base.lock().unwrap().fetch_parcel(0);
                let _ = base.lock().unwrap().launch(&order(1));
            });
        }
    });
    let reports = base.lock().unwrap().reports(seen).unwrap();
    let events: Vec<_> = reports.into_iter().map(|report| (report.flight, report.event)).collect();
    assert_eq!(events, [(0, Event::ParcelFetched), (1, Event::Launched)]);
}

#[test]
fn a_parcel_that_was_stranded_a_thousand_times_is_dropped_once() {
    let mut setup = setup(200.0);
    setup.station.wire_height = 30.0;
    let mut base = Base::new(&setup, &weather_at(0)).unwrap();
    for _ in 0..1000 {
        let number = base.launch(&order(1)).unwrap();
        base.open_parachute(number).unwrap();
        base.advance(10).unwrap();
        base.fetch_parcel(number).unwrap();
    }

    base.launch(&Order { clinic: 2, ..order(1) }).unwrap();
    base.advance(3600).unwrap();
    for number in 0..1000 {
        let error = base.fetch_parcel(number).unwrap_err();
        assert!(matches!(error, stet::Error::Failed(FlightRefusal::CannotFetch)));
    }
    assert!(matches!(
        base.launch(&order(1)),
        Err(stet::Error::Failed(Refusal::ParcelUnavailable(Whereabouts::Dropped)))
    ));
}

/// Four million heights, as in a 30 m survey of the district, and far more traffic than one wire
/// can take.
#[test]
fn an_overloaded_base_on_a_fine_map_accounts_for_every_flight() {
    let base = run_exercise(&setup(30.0), 200, only_watch).unwrap();
    let reports = base.reports(0).unwrap();
    let count = |wanted: fn(&Event) -> bool| reports.iter().filter(|r| wanted(&r.event)).count();
    assert_eq!(count(|event| matches!(event, Event::Recovered | Event::Lost(_))), 200);
    assert_eq!(count(|event| matches!(event, Event::Lost(Loss::HitGround))), 0);
    assert_eq!(
        count(|event| matches!(event, Event::Released)),
        count(|event| matches!(event, Event::ParcelLanded(_)))
    );
}

/// The longest descent that the limits allow: from 11 km up to below sea level at 1 m/s, across a
/// 1 m grid in the strongest wind.
#[test]
fn the_longest_descent_ends_where_the_forecast_said() {
    let columns = 1_000_001;
    let heights = (0..2 * columns).map(|i| if i % columns < 5000 { 9000.0 } else { -500.0 });
    let mut setup = setup(10_000.0);
    setup.terrain = Terrain { columns, rows: 2, spacing: 1.0, heights: heights.collect() };
    setup.clearance = 2000.0;
    setup.station = Station { at: km(1.0, 0.0), bearings: vec![0.0], ..setup.station };
    setup.clinics = vec![Clinic { at: km(4.0, 0.0), zone_radius: 25.0 }];
    setup.fleet[0].parachute_sink_rate = 1.0;

    let mut base = Base::new(&setup, &Weather { readings: vec![], gusts: 0.0 }).unwrap();
    base.launch(&Order { energy: 1_000_000_000, ..order(1) }).unwrap();
    base.advance(800).unwrap();
    let gale = WindReading { at: km(0.0, 0.0), from: 270.0, speed: 100.0 };
    base.set_weather(&Weather { readings: vec![gale], gusts: 0.0 }).unwrap();
    let forecast = base.forecast_grounding(0).unwrap();
    assert!(forecast.distance_from_station > 1_140_000.0);

    base.open_parachute(0).unwrap();
    base.advance(86_400).unwrap();
    assert_eq!(base.reports(0).unwrap().pop().unwrap().event, Event::Grounded(forecast));
}
