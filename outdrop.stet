// Flies winged delivery drones out to clinics, drops their parcels, and brings them home to one
// recovery station. Make a `Base`, `launch` flights, `advance` the time, and read its `reports`.

// A panic would cost the trainer its whole exercise, so each index and sum has to be proved.
must only panic explicitly

import ./src/aircraft { Joules, Performance, Pose }
import ./src/airfield { Airfield, Blocked }
import ./src/airspace { Airspace, Clearance }
import ./src/delivery { Clinic }
import ./src/flight { Cargo, Flight, Grounding, Load, ParcelId, Phase }
import ./src/homeward { Estimate }
import ./src/parachute { Parachute }
import ./src/pilot { Sky }
import ./src/station { Station }
import ./src/terrain { Terrain }
import ./src/traffic { Report, Traffic, Whereabouts }
import ./src/vector { toward }
import ./src/weather { Weather, Wind }

// All that stays the same through an exercise.
pub data Setup {
  terrain: Terrain,
  // The metres by which aircraft aim to clear the hills.
  clearance: Clearance,
  station: Station,
  clinics: List<Clinic>,
  // The types of aircraft. Any number of each may be in the air.
  fleet: List<Performance>,
  parachute: Parachute,
}

pub type BadSetup =
  | station_off_map
  // This is an index into the clinics.
  | clinic_off_map(Size)
  // The ground is in the way on the station's bearing at this index.
  | bearing_blocked(Size)

BadSetup is Shown {
  fn text(self) -> Text {
    match self {
      :station_off_map => "the station is off the map"
      :clinic_off_map(index) => "clinic {index} is off the map"
      :bearing_blocked(index) => "the ground is in the way on the station's bearing {index}"
    }
  }
}

pub data Order {
  parcel: ParcelId,
  // An index into the setup's clinics.
  clinic: Size,
  // An index into the setup's fleet.
  aircraft: Size,
  // What's in the battery at launch.
  energy: Joules,
}

// Why a launch is refused. If there are several reasons, it's the first of these.
pub type Refusal =
  | unknown_clinic
  | unknown_aircraft
  | parcel_unavailable(Whereabouts)
  // The steady wind rules out the way home or the wire, however much energy the aircraft has.
  | no_way_home

Refusal is Shown {
  fn text(self) -> Text {
    match self {
      :unknown_clinic => "there's no such clinic"
      :unknown_aircraft => "there's no such type of aircraft"
      :parcel_unavailable(:in_flight) => "that parcel is already in the air"
      :parcel_unavailable(:dropped) => "that parcel has already been dropped"
      :parcel_unavailable(:lost) => "that parcel was lost with its aircraft"
      :parcel_unavailable(:stranded) => "that parcel is on the ground with its aircraft"
      :no_way_home => "the wind leaves that aircraft no way home"
    }
  }
}

// Why a call about one flight is refused. If there are several reasons, it's the first of these.
pub type FlightRefusal =
  | unknown_flight
  // Only a flight that's taking its parcel to the clinic can be recalled.
  | not_outbound
  // It has been recovered or lost, or its parachute has already been opened.
  | not_flying
  // It's less than 30 m above the ground beneath it.
  | too_low
  // A parcel can only be fetched from an aircraft that has come down by parachute.
  | not_grounded
  // The parcel isn't aboard: it was released, or has been fetched from that aircraft already.
  | cannot_fetch

FlightRefusal is Shown {
  fn text(self) -> Text {
    match self {
      :unknown_flight => "there's no such flight"
      :not_outbound => "that flight isn't outbound"
      :not_flying => "that aircraft isn't flying"
      :too_low => "that aircraft is too low for its parachute"
      :not_grounded => "that aircraft isn't grounded"
      :cannot_fetch => "that parcel can't be fetched"
    }
  }
}

// How one flight stands now.
pub data Status {
  parcel: ParcelId,
  phase: Phase,
  cargo: Cargo,
  pose: Pose,
  energy: Joules,
  // The whole seconds of level flight that its energy would last.
  endurance: Int,
  // What getting home would take from here. It's only given while it's outbound or returning.
  energy_to_home: Estimate?,
}

// One call can advance the time by up to a day.
pub type Seconds = Int where 0 <= it <= 86_400

// A delivery base, and everything that it has launched.
pub type Base {
  sky: Sky,
  airfield: Airfield,
  clinics: List<Clinic>,
  fleet: List<Performance>,
  parachute: Parachute,
  traffic: Traffic,
}
  // **No drone flies on once getting home would eat into its reserve.**
  claim @traffic.outbound_can_afford_home(@sky, @airfield)
  // **No aircraft is kept waiting while the slot is free.**
  claim not @traffic.is_slot_wasted()
  // A report is never changed or removed, so the trainer can count those that it has seen.
  claim every method { @traffic.has_kept_reports_of(old @traffic) }
  // Nothing is ever fetched by itself.
  claim every method except [fetch_parcel] {
    @traffic.has_fetched_nothing(since: old @traffic.reports.size)
  }

export fn Base.new(take setup: Setup, weather: Weather) -> Base fails BadSetup {
  Setup { terrain, clearance, station, clinics, fleet, parachute } = take setup
  if not terrain.covers(station.at) { fail :station_off_map }
  if clinics.find_where(clinic => not terrain.covers(clinic.at)) is some(index) {
    fail :clinic_off_map(index)
  }

  airspace = Airspace(terrain, clearance, fleet)
  airfield = Airfield(airspace, fleet, station) catch Blocked(blocked) {
    fail :bearing_blocked(blocked.index)
  }

  sky = Sky { airspace, wind: Wind(weather), now: 0 }
  Base { sky, airfield, clinics, fleet, parachute, traffic: Traffic() }
}

// Replaces the weather, from now on. Flights that can't afford the new wind turn back at once.
export fn Base.set_weather(edit self, weather: Weather) {
  claim identical(@sky, Sky { ..old @sky, wind: Wind(weather) })
  claim @traffic.has_only_turned_back_since(old @traffic, @sky, @airfield)
  claim @traffic.has_explained_turnbacks_since(old @traffic, @sky, @airfield)

  @sky.wind = Wind(weather)
  @traffic.review_energy(@sky, @airfield)
}

// Launches an aircraft now, and returns its flight's number. Flights are numbered from 0. A parcel
// can only be sent again if its last flight brought it back, or it was fetched from that flight.
export fn Base.launch(edit self, order: Order) -> Size fails Refusal {
  spec is_in_order = order.clinic < old @clinics.size
    and order.aircraft < old @fleet.size
    and every flight in old @traffic.flights {
      if flight.parcel == order.parcel {
        (flight.phase, flight.cargo) is (:recovered, :aboard) | (:grounded, :fetched)
      }
    }

  claim succeeds == (is_in_order and @estimate_at_launch(order) is :joules(_))
  claim (fails :no_way_home) == (is_in_order and @estimate_at_launch(order) is :no_way_home)
  claim if fails { identical(self, old self) }

  // **No drone is launched into a wind that leaves it no way home.**
  claim if succeeds {
    @traffic.flights[result].energy_to_home(@sky, @airfield) is :joules(_)
  }

  // Whatever the estimate says, none is launched that the steady wind leaves too fast for the wire.
  claim if succeeds {
    @is_slow_enough_for_wire(@traffic.flights[result].pilot.model)
  }

  // It adds the flight that was ordered, and touches no other.
  claim if succeeds {
    result == old @traffic.flights.size
      and @traffic.flights.size == result + 1
      and @carries_out(order, @traffic.flights[result])
      and every number, before in old @traffic.flights {
        identical(@traffic.flights[number], before)
      }
  }

  clinic = @clinics.get(order.clinic) else fail :unknown_clinic
  model = @fleet.get(order.aircraft) else fail :unknown_aircraft
  if @traffic.whereabouts(order.parcel) is some(place) { fail :parcel_unavailable(place) }

  load = Load { parcel: order.parcel, clinic, parachute: @parachute, energy: order.energy }
  flight = Flight.launch(@sky, @airfield, model, load)
  if flight.energy_to_home(@sky, @airfield) is :no_way_home { fail :no_way_home }

  number = @traffic.add(@sky, flight)
  @traffic.review_energy(@sky, @airfield)
  number
}

// Returns the estimate that an order's aircraft would have on the catapult. It's for claims.
fn Base.estimate_at_launch(self, order: Order) -> Estimate {
  require order.clinic < @clinics.size, order.aircraft < @fleet.size

  clinic = @clinics[order.clinic]
  load = Load { parcel: order.parcel, clinic, parachute: @parachute, energy: order.energy }
  Flight.launch(@sky, @airfield, @fleet[order.aircraft], load).energy_to_home(@sky, @airfield)
}

spec fn Base.is_slow_enough_for_wire(self, model: Performance) -> Bool {
  (station, inward) = (@airfield.station, toward(@airfield.approach_in_use(@sky).line.bearing))
  model.ground_speed(inward, @sky.wind.steady(station.at)) is some(speed)
    and station.can_catch_at(speed)
}

spec fn Base.carries_out(self, order: Order, flight: Flight) -> Bool {
  order.aircraft < @fleet.size
    and order.clinic < @clinics.size
    and identical(flight.pilot.model, @fleet[order.aircraft])
    and identical(flight.delivery.clinic, @clinics[order.clinic])
    and identical(flight.delivery.parachute, @parachute)
    and flight.parcel == order.parcel
    and flight.energy == order.energy
    and flight.cargo is :aboard
    and flight.phase == if flight.can_afford_home(@sky, @airfield) { :outbound } else { :returning }
}

// Sends an outbound flight home with its parcel, just as if it had turned back now.
export fn Base.recall(edit self, number: Size) fails FlightRefusal {
  spec before = old @traffic.flights

  claim (fails :unknown_flight) == (number >= before.size)
  claim (fails :not_outbound) == (number < before.size and before[number].phase is not :outbound)
  claim succeeds == (number < before.size and before[number].phase is :outbound)
  claim if fails { identical(self, old self) }

  // It turns that flight back, reports why, and does nothing else.
  claim identical(self, Base { ..old self, traffic: @traffic })
  claim if succeeds {
    @traffic.flights.size == before.size and every i, flight in @traffic.flights {
      identical(flight, if i == number { before[i].turned_back() } else { before[i] })
    }
  }

  claim if succeeds { @traffic.has_added(old @traffic, number, [:recalled]) }
  claim @traffic.has_true_reports(@sky, since: old @traffic.reports.size)

  flight = @traffic.flights.get(number) else fail :unknown_flight
  if flight.phase is not :outbound { fail :not_outbound }
  @traffic.recall(@sky, number)
}

// Opens a flying aircraft's parachute, after which it only drifts down. If it had the recovery
// slot, that's offered to those that are waiting.
export fn Base.open_parachute(edit self, number: Size) fails FlightRefusal {
  claim succeeds == (old self).can_open_parachute(number)
  claim (fails :unknown_flight) == (number >= old @traffic.flights.size)
  claim (fails :not_flying)
    == (number < old @traffic.flights.size and not (old self).is_flying(number))
  claim (fails :too_low)
    == ((old self).is_flying(number) and not (old self).can_open_parachute(number))
  claim if fails { identical(self, old self) }

  claim identical(self, Base { ..old self, traffic: @traffic })
  claim if succeeds {
    @traffic.has_only_opened_parachute_since(old @traffic, number)
  }

  claim @traffic.has_given_slot_fairly(since: old @traffic.reports.size)
    and @traffic.has_true_reports(@sky, since: old @traffic.reports.size)

  flight = @traffic.flights.get(number) else fail :unknown_flight
  if parachute_refusal(@sky, flight) is some(reason) { fail reason }
  @traffic.open_parachute(@sky, number)
}

// Returns where the steady wind would bring an aircraft down if its parachute were opened now, or
// will if that's already open. Gusts and later weather aren't foreseen.
export fn Base.forecast_grounding(self, number: Size) -> Grounding fails FlightRefusal {
  spec is_parachuting =
    number < @traffic.flights.size and @traffic.flights[number].phase is :parachuting

  claim succeeds == (is_parachuting or @can_open_parachute(number))
  claim (fails :unknown_flight) == (number >= @traffic.flights.size)
  claim (fails :not_flying)
    == (number < @traffic.flights.size and not is_parachuting and not @is_flying(number))
  claim (fails :too_low) == (@is_flying(number) and not @can_open_parachute(number))
  claim if succeeds {
    identical(result.distance_from_station, result.spot.distance_to(@airfield.station.at))
  }

  flight = @traffic.flights.get(number) else fail :unknown_flight
  if flight.phase is not :parachuting and parachute_refusal(@sky, flight) is some(reason) {
    fail reason
  }

  flight.expected_grounding(@sky, @airfield)
}

fn parachute_refusal(sky: Sky, flight: Flight) -> FlightRefusal? {
  if not flight.is_flying() { return :not_flying }
  if flight.is_too_low_for_parachute(sky) { :too_low } else { none }
}

spec fn Base.is_flying(self, number: Size) -> Bool {
  number < @traffic.flights.size
    and @traffic.flights[number].phase is :outbound | :returning | :holding(_) | :approaching(_)
}

spec fn Base.can_open_parachute(self, number: Size) -> Bool {
  if not @is_flying(number) { return false }

  pose = @traffic.flights[number].pilot.pose
  not (pose.altitude < @sky.airspace.ground.height(pose.position) + 30.0)
}

// Says that a crew is back with a grounded aircraft's parcel, which can now be launched again. The
// aircraft stays where it is.
export fn Base.fetch_parcel(edit self, number: Size) fails FlightRefusal {
  spec before = old @traffic.flights
  spec is_grounded = number < before.size and before[number].phase is :grounded

  claim (fails :unknown_flight) == (number >= before.size)
  claim (fails :not_grounded) == (number < before.size and not is_grounded)
  claim (fails :cannot_fetch) == (is_grounded and before[number].cargo is not :aboard)
  claim succeeds == (is_grounded and before[number].cargo is :aboard)
  claim if fails { identical(self, old self) }

  // **It moves no aircraft, and leaves every other flight as it was.**
  claim identical(self, Base { ..old self, traffic: @traffic })
  claim if succeeds {
    @traffic.flights.size == before.size and every i, flight in @traffic.flights {
      identical(flight, if i == number { before[i].with_parcel_fetched() } else { before[i] })
    }
  }

  claim if succeeds { @traffic.has_added(old @traffic, number, [:parcel_fetched]) }
  claim @traffic.has_true_reports(@sky, since: old @traffic.reports.size)

  // No other flight has the parcel, so it can be launched at once.
  claim if succeeds { @traffic.whereabouts(before[number].parcel) is none }

  flight = @traffic.flights.get(number) else fail :unknown_flight
  if flight.phase is not :grounded { fail :not_grounded }
  if flight.cargo is not :aboard { fail :cannot_fetch }
  @traffic.fetch_parcel(@sky, number)
}

// Flies everything for this long, one second at a time.
export fn Base.advance(edit self, seconds: Seconds) {
  claim @sky.now == old @sky.now + seconds and @traffic.flights.size == old @traffic.flights.size

  claim identical(self, Base {
    ..old self,
    sky: Sky { ..old @sky, now: @sky.now },
    traffic: @traffic,
  })

  claim @traffic.has_left_slot_with_holder_of(old @traffic)

  // A longer call is this one repeated.
  claim if seconds == 1 {
    every number, flight in @traffic.flights {
      flight.has_flown_from((old @traffic.flights)[number], @sky, @airfield)
    }
  }

  claim if seconds == 1 {
    @traffic.has_explained_turnbacks_since(old @traffic, @sky, @airfield)
      and @traffic.has_given_slot_fairly(since: old @traffic.reports.size)
      and @traffic.has_true_reports(@sky, since: old @traffic.reports.size)
  }

  for _ in 0..seconds {
    @sky.now += 1
    @traffic.tick(@sky, @airfield)
  }
}

// Returns the seconds since the exercise began.
export fn Base.now(self) -> Size { @sky.now }

// Returns every flight so far, including those that have ended, in the order of their numbers.
export fn Base.flights(self) -> List<Status> {
  claim result.size == @traffic.flights.size
  claim every number, flight in @traffic.flights { @shows(result[number], flight) }

  // The trainer never sees two aircraft going for the wire.
  claim every i, a in result {
    every j, b in result {
      if a.phase is :approaching(_) and b.phase is :approaching(_) { i == j }
    }
  }

  @traffic.flights.map(flight => @status(flight))
}

// The status is true of the flight in every field.
spec fn Base.shows(self, status: Status, flight: Flight) -> Bool {
  power = flight.pilot.model.cruise_power
  status.parcel == flight.parcel
    and status.phase == flight.phase
    and identical(status.cargo, flight.cargo)
    and identical(status.pose, flight.pilot.pose)
    and status.energy == flight.energy
    and status.endurance * power <= flight.energy < (status.endurance + 1) * power
    and if flight.phase is :outbound | :returning {
      status.energy_to_home == flight.energy_to_home(@sky, @airfield)
    } else {
      status.energy_to_home is none
    }
}

// Returns the number of the flight that holds the recovery slot.
export fn Base.slot_holder(self) -> Size? {
  claim if result is some(number) { number < @traffic.flights.size }
  claim every number, flight in @traffic.flights {
    (result == number) == (flight.phase is :approaching(_))
  }

  @traffic.slot_holder()
}

// Returns all that has happened, oldest first, apart from the first `seen` reports.
export fn Base.reports(self, seen: Size) -> List<Report> {
  require seen <= @traffic.reports.size, "there haven't been that many reports"

  claim identical(result, @traffic.reports[seen..])

  copy @traffic.reports[seen..]
}

fn Base.status(self, flight: Flight) -> Status {
  is_away = flight.phase is :outbound | :returning
  Status {
    parcel: flight.parcel,
    phase: flight.phase,
    cargo: flight.cargo,
    pose: flight.pilot.pose,
    energy: flight.energy,
    endurance: flight.endurance(),
    energy_to_home: if is_away { flight.energy_to_home(@sky, @airfield) } else { none },
  }
}
