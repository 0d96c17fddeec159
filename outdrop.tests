// What the trainer is shown: statuses and reports, checked against a replay of every second. The
// replay reads the wind and the ground from inside a Base. Other whole exercises are in tests/.

import ./src/samples { at, blowing, calm, freighter, glider, hills, home, map_of, plain }
import ./src/vector { Bearing, turn_between }
import ./src/weather { WindSpeed }
import ./tests/helpers {
  advance_until, charged, district, events_of, expect_no_fetch, full, launched, one_way, order,
  setup_over,
}

// Advances by a second, and checks what the trainer sees of it. Parcel n flies in the fleet's type
// n, counting round.
fn Base.advance_checked(edit self) {
  (before, seen) = (@flights(), @traffic.reports.size)
  @advance(1)
  after = @flights()
  for number, was in before {
    model = @fleet[Int(u64(was.parcel)) % @fleet.size]
    @expect_flown_within_limits(model, was, after[number])
    @expect_changes_reported(number, was, after[number], @reports(seen))
  }
}

fn Base.expect_flown_within_limits(self, model: Performance, was: Status, now: Status) {
  if was.has_ended() {
    expect (now.phase, now.pose, now.energy) == (was.phase, was.pose, was.energy)
    return
  }

  if was.phase is :parachuting {
    @expect_drifted(model, was, now)
    return
  }

  if now.phase is :lost(:out_of_energy) {
    expect now.pose == was.pose and now.energy == 0
    expect was.energy < model.cruise_power + model.climb_power
    return
  }

  expect turn_between(was.pose.heading, now.pose.heading).abs() <= model.turn_rate + 1e-9
  climb = now.pose.altitude - was.pose.altitude
  expect -model.descent_rate - 1e-9 <= climb <= model.climb_rate + 1e-9
  power = F64(model.cruise_power) + F64(model.climb_power) * max(climb, 0.0) / model.climb_rate
  expect F64(was.energy - now.energy).is_near(power + 0.5, 0.51)

  from = was.pose.position
  to = from + toward(now.pose.heading) * model.airspeed + @sky.wind.actual(from, @now())
  if now.phase is :recovered {
    station = @airfield.station
    expect now.pose.position == station.at
    sideways = station.at.nearest_between(from, to).distance_to(station.at)
    upward = now.pose.altitude - @sky.airspace.ground.height(station.at) - station.wire_height
    expect sideways.hypot(upward) <= station.catch_radius
    expect from.distance_to(to) <= station.max_catch_speed + 1e-6
  } else {
    expect now.pose.position.distance_to(to) < 1e-6
  }
}

fn Status.has_ended(self) -> Bool { @phase is :recovered | :lost(_) | :grounded }

fn Base.expect_drifted(self, model: Performance, was: Status, now: Status) {
  expect (now.pose.heading, now.energy) == (was.pose.heading, was.energy)
  seconds = (was.pose.altitude - now.pose.altitude) / model.parachute_sink_rate
  drift = @sky.wind.actual(was.pose.position, @now()) * seconds
  expect now.pose.position.distance_to(was.pose.position + drift) < 1e-4

  height = now.pose.altitude - @sky.airspace.ground.height(now.pose.position)
  if now.phase is :parachuting {
    expect seconds.is_near(1.0, 1e-9) and height > 0.0
  } else {
    expect now.phase == :grounded and -1e-6 <= seconds <= 1.0 + 1e-6 and height == 0.0
  }
}

// Replays a second's reports on a flight's old status, which has to lead to its new one.
fn Base.expect_changes_reported(self, number: Size, was: Status, now: Status, reports: [Report]) {
  var phase = was.phase, is_aboard = was.cargo is :aboard, is_down = was.cargo is :landed(_)
  var is_fetched = was.cargo is :fetched
  for report in reports {
    if report.flight != number { continue }
    expect (report.time, report.parcel) == (@now(), now.parcel)
    expect (report.position, report.energy) == (now.pose.position, now.energy)

    match (report.event, phase) {
      (:released, :outbound) => (phase, is_aboard) = (:returning, false)
      (:drop_called_off, :outbound) => {}
      (:gave_up, :outbound) => {
        expect events_of(self, number).count(event => event is :drop_called_off) == 3
        phase = :returning
      }
      (:parcel_landed(landing), _) => {
        expect not is_down and now.cargo == :landed(landing)
        is_down = true
      }
      (:turned_back(estimate), :outbound) => {
        expect now.energy_to_home == estimate
        phase = :returning
      }
      (:joined_stack(level), :returning) => phase = :holding(level)
      (:given_slot, :holding(level)) => phase = :approaching(level)
      (:missed_recovery(_), :approaching(level)) => phase = :holding(level)
      (:recovered, :approaching(_)) => phase = :recovered
      (:lost(why), :outbound | :returning | :holding(_) | :approaching(_)) => phase = :lost(why)
      (:recalled, :outbound) => phase = :returning
      (:parachute_opened, :outbound | :returning | :holding(_) | :approaching(_)) =>
        phase = :parachuting
      (:grounded(grounding), :parachuting) => {
        expect grounding.spot == now.pose.position
        expect grounding.distance_from_station == grounding.spot.distance_to(@airfield.station.at)
        phase = :grounded
      }
      (:parcel_fetched, :grounded) => {
        expect is_aboard
        (is_aboard, is_fetched) = (false, true)
      }
      else => panic("{report.event} can't happen to a flight that's {phase}")
    }
  }

  expect (phase, is_aboard, is_down) == (now.phase, now.cargo is :aboard, now.cargo is :landed(_))
  expect is_fetched == (now.cargo is :fetched)
}

fn Base.finish_checked(edit self) {
  while @flights().any(flight => not flight.has_ended()) { @advance_checked() }
}

// Replays the reports, to check that they tell a story in which the slot and the parcels are never
// used twice over, and that it ends where the flights are.
fn Base.expect_consistent_reports(self) {
  var holder: Size? = none, released = Set<ParcelId>(), landed = Set<ParcelId>()
  var away = Set<ParcelId>()
  for report in @reports(0) {
    if report.event is :launched { expect away.add(report.parcel) }
    if report.event is :recovered | :parcel_fetched and not released.has(report.parcel) {
      _ = away.swap_remove(report.parcel)
    }

    match report.event {
      :given_slot => expect replace(edit holder, report.flight) is none
      :recovered | :missed_recovery(_) => expect holder.take() == report.flight
      :lost(_) | :parachute_opened => if holder == report.flight { holder = none }
      :launched | :parcel_fetched => expect not released.has(report.parcel)
      :released => expect released.add(report.parcel)
      :parcel_landed(_) => expect released.has(report.parcel) and landed.add(report.parcel)
      :drop_called_off
        | :gave_up
        | :turned_back(_)
        | :recalled
        | :joined_stack(_)
        | :grounded(_) => {}
    }
  }

  expect holder == @slot_holder()
  expect released.size == @flights().count(flight => flight.cargo is :falling(_) | :landed(_))
  expect landed.size == @flights().count(flight => flight.cargo is :landed(_))
}

fn Base.expect_orderly_end(edit self) {
  deadline = @now() + 4000
  @finish_checked()
  expect @now() <= deadline
  @expect_consistent_reports()
}

// Works out from a flight's reports alone why a fetch from it would be refused.
fn Base.expected_fetch_refusal(self, number: Size) -> FlightRefusal? {
  events = events_of(self, number)
  if events.is_empty() { return :unknown_flight }
  if not events.any(event => event is :grounded(_)) { return :not_grounded }
  if events.has(:released) or events.has(:parcel_fetched) { :cannot_fetch } else { none }
}

// Works out where a parcel is from its reports alone. That's none if it's at the base.
fn Base.expected_whereabouts(self, parcel: ParcelId) -> Whereabouts? {
  var place: Whereabouts? = none
  for report in @reports(0) {
    if report.parcel != parcel { continue }
    match report.event {
      :launched => place = :in_flight
      :released => return :dropped
      :lost(_) => place = :lost
      :grounded(_) => place = :stranded
      :recovered | :parcel_fetched => place = none
      else => {}
    }
  }

  place
}

fn Base.send_checked(edit self, parcel: u64) {
  expected = @expected_whereabouts(ParcelId(parcel))
  _ = @launch(order(parcel, charged)) catch :parcel_unavailable(place) {
    expect expected == place
    return
  }

  expect expected is none
}

type Choice = Int where 0 <= it <= 2
type Wait = Int where 1 <= it <= 4

// Something that the trainer does. There are few parcels, so that orders often repeat one.
type Action =
  | send(Choice, Choice, Choice)
  | change_weather(Bearing, Choice, Choice)
  | storm(Bearing, WindSpeed)
  | wait_minutes(Wait)

fn mixed_fleet_over_hills() -> Base {
  nimble = Performance {
    ..freighter,
    airspeed: 22.0,
    turn_rate: 35.0,
    climb_rate: 5.0,
    parachute_sink_rate: 1.5,
  }

  Base(setup_over(hills(), fleet: [glider, nimble]), calm)
}

fn Base.act(edit self, action: Action) {
  match action {
    :send(parcel, clinic, charge) => {
      energy = [50_000, 800_000, 1_500_000][charge]
      _ = @launch(order(u64(parcel), energy, clinic, parcel % 2)) catch :parcel_unavailable(_)
          | :no_way_home {
        return
      }
    }
    :change_weather(from, speed, gusts) =>
      @set_weather(blowing(from, F64(speed) * 9.0, F64(gusts) * 6.0))
    :storm(from, speed) => @set_weather(blowing(from, speed, gusts: speed))
    :wait_minutes(minutes) => for _ in 0..minutes * 60 { @advance_checked() }
  }
}

type Number = Int where 0 <= it <= 4
type Command = recall(Number) | open_parachute(Number) | bring_down_slot_holder | fetch(Number)

// Gives a command, which has to move nothing, and to report all that it changes.
fn Base.command_checked(edit self, command: Command) {
  (before, seen, time) = (@flights(), @reports(0).size, @now())
  {
    match command {
      :recall(number) => @recall(number)
      :open_parachute(number) => @open_parachute(number)
      :bring_down_slot_holder => if @slot_holder() is some(number) { @open_parachute(number) }
      :fetch(number) => @fetch_parcel(number)
    }
  } catch _ {
    expect @flights() == before and @reports(seen).is_empty()
  }

  after = @flights()
  expect @now() == time and after.size == before.size
  expect @slot_holder() is not none or not after.any(flight => flight.phase is :holding(_))
  for number, was in before {
    now = after[number]
    expect (now.pose, now.energy) == (was.pose, was.energy)
    expect now.cargo == was.cargo or (command == :fetch(number) and now.cargo is :fetched)
    @expect_changes_reported(number, was, now, @reports(seen))
  }
}

test "a delivery is reported from launch to recovery" {
  var base = Base(setup_over(hills()), blowing(100.0, 8.0))
  expect base.launch(order(7)) == 0
  base.advance(1200)
  expect events_of(base, 0)
      is [:launched, :released, :parcel_landed(landing), :joined_stack(0), :given_slot, :recovered]
    and landing.spot.distance_to(at(9000.0, 2830.0)) < 2.0

  last = base.reports(5)[0]
  expect (last.parcel, last.position, last.energy)
    == (ParcelId(7), home().at, base.flights()[0].energy)
  expect base.reports(6).is_empty() and base.slot_holder() is none and base.now() == 1200
}

test "a status gives the endurance of the flight's own type of aircraft" {
  var base = Base(setup_over(plain()), calm)
  for aircraft in 0..2 {
    _ = base.launch(order(u64(aircraft), energy: 1_200_599, aircraft: aircraft))
  }

  expect base.flights().map(flight => flight.endurance) == [2000, 1000]
}

test "a landing's report has the aircraft's position and energy at the report's time" {
  var base = launched(setup_over(plain()), calm, full)
  advance_until(edit base, now => now.flights()[0].cargo is :landed(_))
  (report, flight) = (base.reports(2)[0], base.flights()[0])
  expect report.event is :parcel_landed(_) and report.time == base.now()
  expect (report.position, report.energy) == (flight.pose.position, flight.energy)
}

test "advancing in one call is the same as advancing second by second" {
  var whole = Base(setup_over(hills()), blowing(30.0, 9.0, gusts: 7.0))
  for parcel in 0..3 { _ = whole.launch(order(u64(parcel), clinic: parcel)) }
  var stepped = copy whole
  whole.advance(1200)
  for _ in 0..1200 { stepped.advance(1) }
  expect whole.reports(0) == stepped.reports(0) and whole.flights() == stepped.flights()
}

test "a battery that runs out in the second of the catch leaves the aircraft short of the wire" {
  var rehearsal = Base(setup_over(plain()), calm), base = copy rehearsal
  _ = rehearsal.launch(order(0, energy: 200_000))
  rehearsal.finish_checked()
  just_enough = 200_000 - rehearsal.flights()[0].energy

  (short_by, ending) = each<(Int, Phase)>((0, :recovered), (1, :lost(:out_of_energy)))
  _ = base.launch(order(0, energy: just_enough - short_by))
  base.finish_checked()
  last = base.reports(0).last() else panic("it was launched")
  expect base.now() == rehearsal.now() and base.flights()[0].phase == ending
  expect (last.position == home().at) == (ending is :recovered)
}

test "an aircraft that's launched on an empty battery goes nowhere" {
  var base = Base(setup_over(plain()), calm)
  _ = base.launch(order(0, energy: 0))
  base.finish_checked()
  expect base.flights()[0].pose.position == home().at
}

test "an aircraft that's caught high on a wide wire doesn't drop onto it" {
  station = Station { ..home(), bearings: [90.0], catch_radius: 15.0, max_catch_speed: 100.0 }
  var base = Base(setup_over(plain(), station: station), calm)
  _ = base.launch(order(0))
  advance_until(
    edit base,
    now => now.slot_holder() == 0 and now.flights()[0].pose.altitude < 1560.0,
  )

  // This tailwind brings the wire sooner than the aircraft can come down to it.
  base.set_weather(blowing(270.0, 35.0))
  base.finish_checked()
  expect base.flights()[0].phase == :recovered and base.flights()[0].pose.altitude > 1512.0
}

test "an aircraft that's caught doesn't hit the bank behind the wire" {
  bank = map_of(place => 1500.0 + 0.07 * (place.east - 2800.0).clamp(0.0, 400.0))
  station = Station { ..one_way(60.0).station, at: at(2800.0, 2800.0), wire_height: 2.0 }
  model = Performance { ..glider, airspeed: 50.0, climb_rate: 6.0, descent_rate: 6.0 }
  setup = setup_over(bank, station: station, fleet: [model])
  var base = Base(setup, blowing(270.0, F64(each(0..8))))
  _ = base.launch(order(0))
  base.finish_checked()
  expect base.flights()[0].phase == :recovered
}

test "whatever the trainer does, the limits hold, the reports agree and every flight ends" (
  actions: [Action; 12],
) {
  set_time_limit(120s)
  var base = mixed_fleet_over_hills()
  for action in actions { base.act(action) }
  base.expect_orderly_end()
}

test "the same holds whatever the operator commands meanwhile" (turns: [(Action, Command); 6]) {
  set_time_limit(120s)
  var base = mixed_fleet_over_hills()

  // Two of these turn back at once, so there's soon a stack to give commands to.
  for parcel, energy in [1_500_000, 290_000, 280_000, 1_200_000] {
    _ = base.launch(order(u64(parcel), energy, aircraft: parcel % 2))
  }

  base.act(:wait_minutes(1))
  for (action, command) in turns {
    base.act(action)
    base.command_checked(command)
  }

  base.expect_orderly_end()
}

// How many times ten seconds pass.
type Spell = Int where 0 <= it <= 5

test "however often parcels are put down, fetched and sent, each is where its reports say" (
  turns: [(Spell, Command); 16],
) {
  // The clinic is so near that some parcels are released before their aircraft are put down.
  clinics: List<Clinic> = [Clinic { at: at(6500.0, 5000.0), zone_radius: 25.0 }]
  var base = Base(Setup { ..district(), clinics }, calm)
  for parcel in 0..3 {
    base.send_checked(u64(parcel))
    base.advance(10)
  }

  base.open_parachute(0)
  for (spell, command) in turns {
    for _ in 0..spell * 10 { base.advance_checked() }
    if command is :fetch(number) and base.expected_fetch_refusal(number) is some(reason) {
      expect_no_fetch(edit base, number, reason)
    } else {
      base.command_checked(command)
      if command is :fetch(number) { expect base.flights()[number].cargo is :fetched }
    }

    for parcel in 0..3 { base.send_checked(u64(parcel)) }
  }

  base.expect_orderly_end()
}
