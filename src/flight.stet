// One aircraft's trip from the catapult to the wire, and what becomes of its parcel.

import ./aircraft { Joules, Performance }
import ./airfield { Airfield }
import ./bypass
import ./circuit { Attempt, Circuit, Miss }
import ./delivery { Clinic, Delivery, Pass }
import ./homeward { Estimate }
import ./parachute { Falling, Parachute }
import ./pilot { Pilot, Sky }
import ./terrain { Path }
import ./vector { Vector }

// The trainer's own number for a parcel.
pub type ParcelId = distinct u64

pub type Phase =
  // It's taking its parcel to the clinic.
  | outbound
  // It has dropped its parcel or is bringing it home, and is heading for the stack.
  | returning
  // It's waiting for the recovery slot, and has this level of the stack.
  | holding(Size)
  // It holds the recovery slot, and keeps this level in case it misses.
  | approaching(Size)
  | recovered
  | lost(Loss)
  // The operator has opened its parachute, and it's drifting down.
  | parachuting
  // It has come down by parachute, and stays where it is.
  | grounded

pub type Loss = out_of_energy | hit_ground

// Where a parcel came down, and how many metres that is from its clinic.
pub data Landing { spot: Vector, miss_distance: F64 }

// Where an aircraft comes down by parachute, and how many metres that is from the station.
pub data Grounding { spot: Vector, distance_from_station: F64 }

pub type Cargo =
  | aboard
  | falling(Falling)
  | landed(Landing)
  // A crew has taken it from the grounded aircraft to the base. It may have flown again since.
  | fetched

pub type Event =
  | launched
  // It let its parcel go.
  | released
  // It kept its parcel on this pass, since it expected to miss the clinic or was blown off its run.
  // It goes round, unless that was its third.
  | drop_called_off
  // It has just called off its third pass, and is bringing its parcel home.
  | gave_up
  | parcel_landed(Landing)
  // It couldn't afford to go on with its delivery, and had this estimate for getting home.
  | turned_back(Estimate)
  // The operator ended its delivery, and it's bringing its parcel home.
  | recalled
  // It was given this level of the stack.
  | joined_stack(Size)
  | given_slot
  | missed_recovery(Miss)
  | recovered
  | lost(Loss)
  // The operator opened its parachute, which ends its delivery and frees its level and its slot.
  | parachute_opened
  | grounded(Grounding)
  // A crew has taken its parcel to the base. The aircraft stays where it came down.
  | parcel_fetched

// A flight gives up when it has called off this many passes.
const max_passes = 3

// A parachute needs this many metres between the aircraft and the ground beneath it.
const min_opening_height = 30.0

pub type PassCount = Int where 0 <= it <= max_passes

pub type Flight {
  pub readonly parcel: ParcelId,
  pub readonly phase: Phase = :outbound,
  pub readonly cargo: Cargo = :aboard,
  pub readonly energy: Joules,
  pub readonly pilot: Pilot,
  pub readonly delivery: Delivery,
  pub readonly passes_called_off: PassCount = 0,
  circuit: Circuit,
  // The pilot's haven before its latest second out, from which it could still afford to get home.
  earlier_haven: Vector? = none,
}
  claim if @phase is :outbound { @cargo is :aboard }
  claim if @cargo is :fetched { @phase is :grounded }
  // Giving up is final.
  claim if @passes_called_off == max_passes {
    @phase is not :outbound and @cargo is :aboard | :fetched
  }

// What a second of flying can end in.
type Outcome = pass(Pass) | attempt(Attempt)

// What a flight sets out with.
pub data Load { parcel: ParcelId, clinic: Clinic, parachute: Parachute, energy: Joules }

pub fn Flight.launch(sky: Sky, airfield: Airfield, model: Performance, load: Load) -> Flight {
  claim result.parcel == load.parcel and result.phase is :outbound

  approach = airfield.approach_in_use(sky)
  Flight {
    parcel: load.parcel,
    energy: load.energy,
    pilot: circuit.launch(sky, model, approach),
    circuit: :climbing_out(approach),
    delivery: Delivery(airfield.station.at, load.clinic, load.parachute),
  }
}

pub fn Flight.is_flying(self) -> Bool {
  @phase is :outbound | :returning | :holding(_) | :approaching(_)
}

pub fn Flight.endurance(self) -> Int {
  claim result == @energy / @pilot.model.cruise_power

  @pilot.model.endurance(@energy)
}

// Returns whether the base got its parcel back, either over the wire or from a crew.
pub fn Flight.has_handed_parcel_back(self) -> Bool {
  (@phase is :recovered and @cargo is :aboard) or @cargo is :fetched
}

pub fn Flight.has_given_up(self) -> Bool { @passes_called_off == max_passes }

// Returns the level of the stack that's set aside for this flight.
pub fn Flight.level(self) -> Size? {
  if @phase is :holding(level) | :approaching(level) { level } else { none }
}

// **It has kept to its aircraft's limits in the second since then, and has paid for what it flew.**
pub spec fn Flight.has_flown_from(self, before: Flight, sky: Sky, airfield: Airfield) -> Bool {
  // Most proofs only pass this on, and are much quicker for not looking inside.
  opaque

  (model, from, to) = (before.pilot.model, before.pilot.pose, @pilot.pose)
  if not identical(@pilot.model, model) { return false }
  if before.phase is :parachuting { return @has_drifted_from(before, sky) }
  if not before.is_flying() {
    return identical(to, from) and @energy == before.energy and @phase == before.phase
  }

  // A parachute never opens by itself.
  if @phase is :parachuting | :grounded { return false }
  if @phase is :lost(:out_of_energy) { return identical(to, from) and @energy == 0 }
  if @energy > before.energy - model.cruise_power { return false }
  if @phase is :recovered {
    // **Only the holder of the slot is caught.**
    return before.phase is :approaching(_)
      and model.keeps_limits(from, to)
      and identical(to.position, airfield.station.at)
  }

  @pilot.has_flown_from(before.pilot, sky)
}

// **It has only sunk and drifted in the second since then, and has stopped if it met the ground.**
spec fn Flight.has_drifted_from(self, before: Flight, sky: Sky) -> Bool {
  (from, to, ground) = (before.pilot.pose, @pilot.pose, sky.airspace.ground)
  (wind, sink) = (sky.wind.actual(from.position, sky.now), before.pilot.model.parachute_sink_rate)
  if @energy != before.energy or not identical(to.heading, from.heading) { return false }

  path = Path { start: from.position, altitude: from.altitude, travel: wind, descent: sink }
  if ground.first_contact(path) is some(fraction) {
    return @phase is :grounded
      and identical(to.position, from.position + wind * fraction)
      and identical(to.altitude, ground.height(to.position))
  }

  @phase is :parachuting
    and identical(to.position, from.position + wind)
    and identical(to.altitude, from.altitude - sink)
}

// Flies or drifts for one second, and returns what happened, if anything did.
pub fn Flight.fly(edit self, sky: Sky, airfield: Airfield) -> Event? {
  claim @has_flown_from(old self, sky, airfield)

  // It's lost to the ground just when it meets it.
  claim if (old self).is_flying() and @phase is not (:recovered | :lost(:out_of_energy)) {
    (@phase is :lost(:hit_ground))
      == (@pilot.pose.altitude <= sky.airspace.ground.height(@pilot.pose.position))
  }

  // A release is reported just when the parcel leaves, and the parcel never comes back aboard.
  claim (result is some(:released)) == (old @cargo is :aboard and @cargo is not :aboard)
  claim if old @cargo is not :aboard { identical(@cargo, old @cargo) }

  // Only an outbound flight releases, so one that's recalled or parachuting never does.
  claim if result is some(:released) { old @phase is :outbound and @phase is :returning }

  // The parcel that falls is the one whose forecast was in the zone.
  claim if result is some(:released) {
    @cargo is :falling(parcel) and @delivery.is_forecast_in_zone(sky, parcel)
  }

  claim identical(@delivery.clinic, old @delivery.clinic)
    and identical(@delivery.parachute, old @delivery.parachute)

  // A flight never gives itself a level or the slot, and nothing restarts one that has ended.
  claim result is not some(:joined_stack(_) | :given_slot)
  claim @level() is none or @level() == (old self).level()
  claim if @phase is :approaching(_) { old @phase is :approaching(_) }
  claim if old @phase is :recovered | :lost(_) | :grounded { identical(self, old self) }
  claim @parcel == old @parcel

  // Its phase only changes with an event, and a loss, a catch or a miss is one that happened.
  claim match result {
    none => @phase == old @phase
    some(:lost(why)) => (old self).is_flying() and @phase == :lost(why)
    some(:recovered | :missed_recovery(_)) => old @phase is :approaching(_)
    else => result is some(:released | :drop_called_off | :grounded(_))
  }

  // It gives up the slot only by being caught, missing or being lost, and says which.
  claim if old @phase is :approaching(level) {
    match result {
      none => @phase == :approaching(level)
      some(:recovered) => @phase is :recovered and old @circuit is :on_final(_)
      some(:missed_recovery(_)) => @phase == :holding(level) and old @circuit is :on_final(_)
      some(:lost(why)) => @phase == :lost(why)
      else => false
    }
  }

  // Only calling off its last pass makes it abandon its delivery here, and the result is that pass.
  claim result is not some(:gave_up | :turned_back(_) | :recalled | :parachute_opened)
  claim @passes_called_off
    == old @passes_called_off + if result is some(:drop_called_off) { 1 } else { 0 }
  claim if result is some(:drop_called_off) {
    old @phase is :outbound and @phase == if @has_given_up() { :returning } else { :outbound }
  }

  claim if old @phase is :outbound and @cargo is :aboard {
    @phase is :outbound | :lost(_) or @has_given_up()
  }

  // Coming down by parachute is reported just when it happens, with the spot and its true distance.
  claim (result is some(:grounded(_))) == (old @phase is :parachuting and @phase is :grounded)
  claim if result is some(:grounded(grounding)) {
    identical(grounding.spot, @pilot.pose.position)
      and identical(
        grounding.distance_from_station,
        grounding.spot.distance_to(airfield.station.at),
      )
  }

  if @phase is :parachuting { return @drift(sky, airfield) }
  if not @is_flying() { return none }

  before = @pilot
  outcome = @steer(sky, airfield)

  // A second that the battery can't pay for isn't flown, so it has no release or catch in it.
  spent = @pilot.model.energy_for(1.0, @pilot.pose.altitude - before.pose.altitude)
  if spent > @energy {
    (@pilot, @energy) = (before, 0)
    return @lose(:out_of_energy)
  }

  @energy -= spent

  // An aircraft that's caught never gets to the ground beyond the wire.
  if outcome is some(:attempt(:caught)) {
    @pilot.stop_at(airfield.station.at)
  } else if @pilot.pose.altitude <= sky.airspace.ground.height(@pilot.pose.position) {
    return @lose(:hit_ground)
  }

  match try outcome {
    :pass(:release(parcel)) => {
      (@cargo, @phase) = (:falling(parcel), :returning)
      :released
    }
    :pass(:called_off) => {
      @passes_called_off += 1
      if @passes_called_off == max_passes { @phase = :returning }
      :drop_called_off
    }
    :attempt(attempt) => @end_attempt(attempt)
  }
}

// Lets a released parcel fall for one second. It carries on whatever happens to the aircraft.
pub fn Flight.let_parcel_fall(edit self, sky: Sky) -> Event? {
  claim (@cargo is :aboard) == (old @cargo is :aboard) and result is not some(:released)
  claim @phase == old @phase and @parcel == old @parcel
  claim if old @cargo is not :falling(_) { identical(self, old self) }
  claim if old @cargo is :falling(_) { @cargo is :falling(_) | :landed(_) }

  // A landing is reported just when it happens, with its true distance from the clinic.
  claim if old @cargo is not :landed(_) and @cargo is :landed(landing) {
    identical(result, some(:parcel_landed(landing)))
      and identical(landing.miss_distance, landing.spot.distance_to(@delivery.clinic.at))
  } else {
    result is none
  }

  if edit @cargo is :falling(parcel) {
    spot = try @delivery.parachute.fall(sky, edit parcel)
    landing = Landing { spot, miss_distance: spot.distance_to(@delivery.clinic.at) }
    @cargo = :landed(landing)
    return :parcel_landed(landing)
  }

  none
}

pub fn Flight.energy_to_home(self, sky: Sky, airfield: Airfield) -> Estimate {
  homeward.estimate(sky, airfield, @pilot, @circuit)
}

pub spec fn Flight.can_afford_home(self, sky: Sky, airfield: Airfield) -> Bool {
  @energy_to_home(sky, airfield) is :joules(needed) and @energy - needed >= @pilot.model.reserve
}

pub spec fn Flight.turned_back(self) -> Flight { Flight { ..self, phase: :returning } }

// Turns an outbound flight back if getting home would eat into its reserve.
pub fn Flight.review_energy(edit self, sky: Sky, airfield: Airfield) -> Event? {
  spec must_turn = old @phase is :outbound and not (old self).can_afford_home(sky, airfield)

  claim (result is some(:turned_back(_))) == must_turn and (result is none) == not must_turn
  claim if result is some(:turned_back(given)) { given == (old self).energy_to_home(sky, airfield) }
  claim identical(self, if must_turn { (old self).turned_back() } else { old self })

  if @phase is not :outbound { return none }

  estimate = @energy_to_home(sky, airfield)
  if estimate is :joules(needed) and needed <= @energy - @pilot.model.reserve { return none }

  @phase = :returning
  :turned_back(estimate)
}

pub fn Flight.recall(edit self) {
  require @phase is :outbound

  @phase = :returning
}

pub fn Flight.is_too_low_for_parachute(self, sky: Sky) -> Bool {
  // Subtracting the ground's height could round an aircraft on a 30 m wire to just under the limit.
  @pilot.pose.altitude < sky.airspace.ground.height(@pilot.pose.position) + min_opening_height
}

pub spec fn Flight.with_parachute_open(self) -> Flight { Flight { ..self, phase: :parachuting } }

pub fn Flight.open_parachute(edit self) {
  require @is_flying()

  @phase = :parachuting
}

pub spec fn Flight.with_parcel_fetched(self) -> Flight { Flight { ..self, cargo: :fetched } }

pub fn Flight.fetch_parcel(edit self) {
  require @phase is :grounded, @cargo is :aboard

  @cargo = :fetched
}

// Returns where the steady wind would bring the aircraft down, if it drifted from where it is.
pub fn Flight.expected_grounding(self, sky: Sky, airfield: Airfield) -> Grounding {
  grounding_at(airfield, @own_parachute().expected_landing(sky, @as_falling()))
}

pub fn Flight.needs_level(self, sky: Sky, airfield: Airfield) -> Bool {
  claim if result { @phase is :returning }

  @phase is :returning and @pilot.has_reached(sky, airfield.joining_circle(sky))
}

pub spec fn Flight.holding_at(self, level: Size) -> Flight {
  Flight { ..self, phase: :holding(level) }
}

pub fn Flight.join_stack(edit self, level: Size) {
  require @phase is :returning

  @phase = :holding(level)
}

pub spec fn Flight.with_slot(self, level: Size) -> Flight {
  Flight { ..self, phase: :approaching(level) }
}

pub fn Flight.take_slot(edit self) {
  :holding(level) = @phase else panic("the slot is only offered to an aircraft in the stack")
  @phase = :approaching(level)
}

// Moves the aircraft on by one second, toward whatever its phase calls for.
fn Flight.steer(edit self, sky: Sky, airfield: Airfield) -> Outcome? {
  claim if (old self).is_flying() { @pilot.has_flown_from(old @pilot, sky) }

  // Whatever its phase, it isn't high enough to turn until it has climbed out.
  if @circuit is :climbing_out(approach) {
    @circuit = circuit.climb_out(sky, edit @pilot, approach)
    return none
  }

  match @phase {
    :outbound => {
      @earlier_haven = @pilot.haven
      return :pass(try @delivery.fly(sky, airfield, edit @pilot))
    }
    :returning => {
      // The last second out may have put a peak across the way home.
      if @earlier_haven.take() is some(haven) {
        homeward.route_from_if_cheaper(sky, airfield, edit @pilot, haven)
      }

      bypass.arrive(sky, airfield, edit @pilot)
    }
    :holding(level) => @circuit = circuit.hold(sky, airfield, edit @pilot, level)
    :approaching(_) => return :attempt(try @circuit.fly_to_wire(sky, airfield, edit @pilot))
    :recovered | :lost(_) | :parachuting | :grounded => {}
  }

  none
}

// Lets the aircraft fall under its parachute for one second, just as a parcel would.
fn Flight.drift(edit self, sky: Sky, airfield: Airfield) -> Event? {
  var falling = @as_falling()
  spot = @own_parachute().fall(sky, edit falling) else {
    @pilot.drift_to(falling.position, falling.altitude)
    return none
  }

  @pilot.drift_to(spot, sky.airspace.ground.height(spot))
  @phase = :grounded
  :grounded(grounding_at(airfield, spot))
}

fn Flight.own_parachute(self) -> Parachute {
  Parachute { sink_rate: @pilot.model.parachute_sink_rate, forward_throw: 0.0 }
}

fn Flight.as_falling(self) -> Falling {
  Falling { position: @pilot.pose.position, altitude: @pilot.pose.altitude }
}

fn grounding_at(airfield: Airfield, spot: Vector) -> Grounding {
  Grounding { spot, distance_from_station: spot.distance_to(airfield.station.at) }
}

fn Flight.end_attempt(edit self, attempt: Attempt) -> Event {
  :approaching(level) = @phase else panic("only the slot's holder makes an attempt")
  match attempt {
    :caught => {
      @phase = :recovered
      :recovered
    }
    :missed(why) => {
      @phase = :holding(level)
      :missed_recovery(why)
    }
  }
}

fn Flight.lose(edit self, why: Loss) -> Event {
  proved require @is_flying()

  @phase = :lost(why)
  :lost(why)
}
