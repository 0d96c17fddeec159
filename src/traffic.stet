// All the flights together: who holds where, who has the recovery slot, and what has happened.

import ./aircraft { Joules }
import ./airfield { Airfield }
import ./flight { Event, Flight, ParcelId }
import ./pilot { Sky }
import ./vector { Vector }

// Something that happened, with the aircraft's position and remaining energy at that time.
pub data Report {
  // Seconds from the start of the exercise.
  time: Size,
  flight: Size,
  parcel: ParcelId,
  event: Event,
  position: Vector,
  energy: Joules,
}

// A flight's number is its index, so flights are kept after they end.
pub type Traffic {
  pub readonly flights: List<Flight> = [],
  pub readonly reports: List<Report> = [],
}
  // # Promises about reports
  // Each report is of a flight that exists, and has its parcel. The other claims rely on this one.
  claim every report in @reports {
    report.flight < @flights.size and @flights[report.flight].parcel == report.parcel
  }

  // # Promises about the stack and the slot
  // **Only one aircraft holds the recovery slot.**
  claim every i, a in @flights {
    every j, b in @flights {
      if a.phase is :approaching(_) and b.phase is :approaching(_) { i == j }
    }
  }
  // **No two aircraft are given the same holding circle.**
  claim every i, a in @flights {
    every j, b in @flights {
      if a.level() is not none and a.level() == b.level() { i == j }
    }
  }

  // # Promises about parcels
  // **Each parcel is dropped once at most.**
  claim every i, a in @reports {
    every j, b in @reports {
      if a.event is :released and b.event is :released and a.parcel == b.parcel { i == j }
    }
  }
  // A parcel that was dropped, or lost with its aircraft, is never fetched or launched again.
  claim every i, a in @reports {
    every j, b in @reports {
      if i < j and a.event is :released | :lost(_) and a.parcel == b.parcel {
        b.event is not (:parcel_fetched | :launched)
      }
    }
  }
  // **A stranded parcel flies again only after it's reported as fetched** from that aircraft.
  claim every i, a in @reports {
    every j, b in @reports {
      if i < j and a.event is :grounded(_) and b.event is :launched and a.parcel == b.parcel {
        any k, c in @reports {
          i < k < j and c.event is :parcel_fetched and c.flight == a.flight
        }
      }
    }
  }
  // A parcel is shown as fetched just when that has been reported, which happens once at most.
  claim every number, flight in @flights {
    fetches(@reports, number) == if flight.cargo is :fetched { 1 } else { 0 }
  }

  // # Promises about how a delivery ends
  // **The reports always say why a delivery ended,** and never give two reasons for heading home.
  claim every number, flight in @flights {
    match flight.phase {
      :outbound => reasons_to_return(@reports, number) == 0
      :returning | :holding(_) | :approaching(_) | :recovered =>
        reasons_to_return(@reports, number) == 1
      :lost(_) | :parachuting | :grounded => reasons_to_return(@reports, number) <= 1
    }
  }
  claim every number, flight in @flights {
    reasons_to_stop(@reports, number)
      == if flight.phase is :lost(_) | :parachuting | :grounded { 1 } else { 0 }
  }
  // **No flight calls off more than three passes, or stays out for a fourth.**
  claim every number, flight in @flights {
    calls_off(@reports, number) <= if flight.phase is :outbound { 2 } else { 3 }
  }
  // **A flight reports giving up just once, when it has called off three.**
  claim every number, flight in @flights {
    calls_off(@reports, number) == flight.passes_called_off
      and givings_up(@reports, number) == if flight.passes_called_off == 3 { 1 } else { 0 }
  }
  // That report comes straight after the pass's.
  claim every i, report in @reports {
    if report.event is :gave_up {
      i > 0
        and @reports[i - 1].flight == report.flight
        and @reports[i - 1].event is :drop_called_off
    }
  }
  // A turnback is final, and no flight both turns back and gives up.
  claim every report in @reports {
    flight = @flights[report.flight]
    if report.event is :turned_back(_) {
      flight.phase is not :outbound and not flight.has_given_up()
    }
  }
  // **A recalled drone never drops its parcel.**
  claim every report in @reports {
    flight = @flights[report.flight]
    if report.event is :recalled {
      flight.phase is not :outbound and flight.cargo is :aboard | :fetched
    }
  }

  // # Promises about parachutes
  // **Once its parachute is open, an aircraft never uses energy, or has a level or the slot.**
  claim every report in @reports {
    flight = @flights[report.flight]
    if report.event is :parachute_opened {
      flight.phase is :parachuting | :grounded and flight.energy == report.energy
    }
  }
  // Nor does it release a parcel, or do anything else but come down and have its parcel fetched.
  claim every i, a in @reports {
    every j, b in @reports {
      if i < j and a.event is :parachute_opened and a.flight == b.flight {
        b.event is :grounded(_) | :parcel_landed(_) | :parcel_fetched
      }
    }
  }

  // # What only helps to prove the promises about parcels
  claim has_one_carrier_for_each_parcel(@flights)
  claim every report in @reports { is_borne_out_by(report.event, @flights[report.flight]) }
  claim has_each_fetch_after_its_grounding(@reports, @flights)

// A parcel only flies again after it has been brought back or fetched.
spec fn has_one_carrier_for_each_parcel(flights: [Flight]) -> Bool {
  every i, a in flights {
    every j, b in flights {
      if i < j and a.parcel == b.parcel { a.has_handed_parcel_back() }
    }
  }
}

// A release, a grounding or a loss that was reported still shows in its flight.
spec fn is_borne_out_by(event: Event, flight: Flight) -> Bool {
  match event {
    :released => flight.cargo is :falling(_) | :landed(_)
    :grounded(_) => flight.phase is :grounded
    :lost(_) => flight.phase is :lost(_)
    else => true
  }
}

// A parcel only counts as fetched once there's a report of that, after the grounding's.
spec fn has_each_fetch_after_its_grounding(reports: [Report], flights: [Flight]) -> Bool {
  every i, a in reports {
    if a.event is :grounded(_) and flights[a.flight].cargo is :fetched {
      any k, c in reports {
        i < k and c.event is :parcel_fetched and c.flight == a.flight
      }
    }
  }
}

// Returns how many times a flight is reported to have ended its delivery and set out for home.
spec fn reasons_to_return(reports: [Report], number: Int) -> Int {
  reports.count(report => {
    report.flight == number and report.event is :released | :turned_back(_) | :gave_up | :recalled
  })
}

// Returns how many times a flight is reported to have stopped flying short of the wire.
spec fn reasons_to_stop(reports: [Report], number: Int) -> Int {
  reports.count(report => report.flight == number and report.event is :lost(_) | :parachute_opened)
}

// Returns how many passes a flight is reported to have called off.
spec fn calls_off(reports: [Report], number: Int) -> Int {
  reports.count(report => report.flight == number and report.event is :drop_called_off)
}

// Returns how many times a flight is reported to have given up.
spec fn givings_up(reports: [Report], number: Int) -> Int {
  reports.count(report => report.flight == number and report.event is :gave_up)
}

// Returns how many times a flight is reported to have had its parcel fetched.
spec fn fetches(reports: [Report], number: Int) -> Int {
  reports.count(report => report.flight == number and report.event is :parcel_fetched)
}

pub spec fn Traffic.has_fetched_nothing(self, since: Int) -> Bool {
  every i, report in @reports { i < since or report.event is not :parcel_fetched }
}

pub spec fn Traffic.outbound_can_afford_home(self, sky: Sky, airfield: Airfield) -> Bool {
  every flight in @flights {
    if flight.phase is :outbound { flight.can_afford_home(sky, airfield) }
  }
}

// The flights that couldn't afford to go on have turned back, and no other flight was touched.
pub spec fn Traffic.has_only_turned_back_since(
  self,
  earlier: Traffic,
  sky: Sky,
  airfield: Airfield,
) -> Bool {
  @flights.size == earlier.flights.size and every number, before in earlier.flights {
    if before.phase is :outbound and not before.can_afford_home(sky, airfield) {
      identical(@flights[number], before.turned_back())
    } else {
      identical(@flights[number], before)
    }
  }
}

// A flight that has abandoned its delivery since then, with a pass left, couldn't afford to go on,
// and has reported that with its estimate.
pub spec fn Traffic.has_explained_turnbacks_since(
  self,
  earlier: Traffic,
  sky: Sky,
  airfield: Airfield,
) -> Bool {
  @flights.size == earlier.flights.size and every number, flight in @flights {
    was_outbound = earlier.flights[number].phase is :outbound
    has_abandoned = flight.cargo is :aboard and flight.phase is not (:outbound | :lost(_))
    if was_outbound and has_abandoned and not flight.has_given_up() {
      not flight.can_afford_home(sky, airfield) and any i, report in @reports {
        i >= earlier.reports.size
          and report.flight == number
          and report.event == :turned_back(flight.energy_to_home(sky, airfield))
      }
    }
  }
}

// Reports are only ever added.
pub spec fn Traffic.has_kept_reports_of(self, earlier: Traffic) -> Bool {
  @reports.size >= earlier.reports.size
    and every i, report in earlier.reports { identical(@reports[i], report) }
}

// **Whoever held the slot then still holds it, unless it was caught, missed or was lost since.**
pub spec fn Traffic.has_left_slot_with_holder_of(self, earlier: Traffic) -> Bool {
  @flights.size == earlier.flights.size and every number, before in earlier.flights {
    if before.phase is :approaching(_) {
      @flights[number].phase == before.phase or any i, report in @reports {
        i >= earlier.reports.size
          and report.flight == number
          and report.event is :recovered | :missed_recovery(_) | :lost(_)
      }
    }
  }
}

// This flight's parachute was opened and reported. No other flight was touched, unless this one
// had the slot and the next report gives it to one that was waiting.
pub spec fn Traffic.has_only_opened_parachute_since(self, earlier: Traffic, number: Size) -> Bool {
  first = earlier.reports.size
  if @flights.size != earlier.flights.size or number >= @flights.size { return false }
  if not (first < @reports.size <= first + 2) { return false }

  is_passed_on = @reports.size == first + 2
  @reports[first].flight == number
    and @reports[first].event is :parachute_opened
    and (if is_passed_on {
      earlier.flights[number].phase is :approaching(_) and @reports[first + 1].event is :given_slot
    })
    and every i, before in earlier.flights {
      if i == number {
        identical(@flights[i], before.with_parachute_open())
      } else if is_passed_on and @reports[first + 1].flight == i {
        before.phase is :holding(level) and identical(@flights[i], before.with_slot(level))
      } else {
        identical(@flights[i], before)
      }
    }
}

// The slot is free although an aircraft is waiting for it.
pub spec fn Traffic.is_slot_wasted(self) -> Bool {
  (any flight in @flights { flight.phase is :holding(_) })
    and not any flight in @flights { flight.phase is :approaching(_) }
}

spec fn Traffic.is_most_urgent(self, flight: Flight) -> Bool {
  every other in @flights {
    if other.phase is :holding(_) { flight.endurance() <= other.endurance() }
  }
}

pub spec fn Traffic.has_given_slot_fairly(self, since: Int) -> Bool {
  every i, report in @reports {
    if i >= since and report.event is :given_slot {
      report.flight < @flights.size and @is_most_urgent(@flights[report.flight])
    }
  }
}

// The reports from this one on were made now, and agree with their flights as those stand.
pub spec fn Traffic.has_true_reports(self, sky: Sky, since: Int) -> Bool {
  every i, report in @reports {
    if i >= since {
      report.time == sky.now
        and report.flight < @flights.size
        and report.parcel == @flights[report.flight].parcel
        and report.energy == @flights[report.flight].energy
        and identical(report.position, @flights[report.flight].pilot.pose.position)
    }
  }
}

// Why a parcel isn't at the base to be loaded.
pub type Whereabouts = in_flight | dropped | lost | stranded

pub fn Traffic.new() -> Traffic { Traffic {} }

// Returns where a parcel is, or none if it's at the base: it has never flown, or was handed back.
pub fn Traffic.whereabouts(self, parcel: ParcelId) -> Whereabouts? {
  carrier = try @flights.first_where(flight => {
    flight.parcel == parcel and not flight.has_handed_parcel_back()
  })

  if carrier.cargo is not :aboard { return :dropped }
  match carrier.phase {
    :lost(_) => :lost
    :grounded => :stranded
    else => :in_flight
  }
}

// Adds a flight that's leaving the catapult, and returns its number.
pub fn Traffic.add(edit self, sky: Sky, take flight: Flight) -> Size {
  proved require @whereabouts(flight.parcel) is none
  proved require flight.phase is :outbound, flight.passes_called_off == 0

  number = @flights.size
  @reports.push(report(sky, number, flight, :launched))
  @flights.push(flight)
  number
}

// Flies everything through the second that ends at `sky.now`.
pub fn Traffic.tick(edit self, sky: Sky, airfield: Airfield) {
  claim @outbound_can_afford_home(sky, airfield) and not @is_slot_wasted()

  claim @has_kept_reports_of(old self) and @has_true_reports(sky, since: old @reports.size)
  claim @has_left_slot_with_holder_of(old self) and @has_fetched_nothing(since: old @reports.size)

  claim @flights.size == old @flights.size
  claim every number, flight in @flights {
    flight.has_flown_from((old @flights)[number], sky, airfield)
  }

  // Whoever gains the slot has no more endurance than anyone who's left waiting.
  claim every number, flight in @flights {
    if flight.phase is :approaching(_) and (old @flights)[number].phase is not :approaching(_) {
      @is_most_urgent(flight)
    }
  }

  // That goes for one that has just missed, too, which may be given the slot straight back.
  claim @has_given_slot_fairly(since: old @reports.size)

  // No drone abandons a delivery that it could afford to go on with, while it has a pass left.
  claim @has_explained_turnbacks_since(old self, sky, airfield)

  for number in 0..@flights.size {
    invariant every i, flight in @flights {
      if (old @flights)[i].phase is :outbound and flight.cargo is :aboard {
        flight.phase is :outbound | :lost(_) or flight.has_given_up()
      }
    }

    invariant every i, flight in @flights {
      if flight.phase is :approaching(_) { (old @flights)[i].phase is :approaching(_) }
    }

    invariant every i, flight in @flights {
      if i < number {
        flight.has_flown_from((old @flights)[i], sky, airfield)
      } else {
        identical(flight, (old @flights)[i])
      }
    }

    invariant @has_kept_reports_of(old self) and @has_left_slot_with_holder_of(old self)
    invariant @has_fetched_nothing(since: old @reports.size)

    // The new reports stay true, since they're all of flights that have had their second.
    invariant @has_true_reports(sky, since: old @reports.size)
    invariant every i, report in @reports {
      i < old @reports.size or (report.event is not :given_slot and report.flight < number)
    }

    @fly(sky, airfield, number)
    if @flights[number].needs_level(sky, airfield) { @stack(sky, number) }
  }

  @review_energy(sky, airfield)
  prove every i, flight in @flights { flight.has_flown_from((old @flights)[i], sky, airfield) }

  // Only the offer gives anyone the slot. Saying so keeps the proof quick.
  prove every i, report in @reports { i < old @reports.size or report.event is not :given_slot }
  @offer_slot(sky)
}

// Turns back every flight that can no longer afford to go on.
pub fn Traffic.review_energy(edit self, sky: Sky, airfield: Airfield) {
  claim @outbound_can_afford_home(sky, airfield)
  claim @has_only_turned_back_since(old self, sky, airfield)
  claim @has_explained_turnbacks_since(old self, sky, airfield)
  claim @has_true_reports(sky, since: old @reports.size)
  claim @has_kept_reports_of(old self)
  claim every i, report in @reports { i < old @reports.size or report.event is :turned_back(_) }

  for number in 0..@flights.size {
    if @flights[number].review_energy(sky, airfield) is some(event) {
      @reports.push(report(sky, number, @flights[number], event))
    }
  }
}

// Sends an outbound flight home with its parcel.
pub fn Traffic.recall(edit self, sky: Sky, number: Size) {
  require number < @flights.size, @flights[number].phase is :outbound

  @flights[number].recall()
  @reports.push(report(sky, number, @flights[number], :recalled))
}

// Opens a flight's parachute, and passes the slot on if it had that.
pub fn Traffic.open_parachute(edit self, sky: Sky, number: Size) {
  require number < @flights.size, @flights[number].is_flying()

  @flights[number].open_parachute()
  @reports.push(report(sky, number, @flights[number], :parachute_opened))
  @offer_slot(sky)
}

// Takes a stranded parcel to the base.
pub fn Traffic.fetch_parcel(edit self, sky: Sky, number: Size) {
  require number < @flights.size
  require @flights[number].phase is :grounded, @flights[number].cargo is :aboard

  @flights[number].fetch_parcel()
  @reports.push(report(sky, number, @flights[number], :parcel_fetched))
}

// Returns the number of the flight that holds the recovery slot.
pub fn Traffic.slot_holder(self) -> Size? {
  @flights.find_where(flight => flight.phase is :approaching(_))
}

fn Traffic.fly(edit self, sky: Sky, airfield: Airfield, number: Size) {
  require number < @flights.size

  // It flies just this flight, which only abandons its delivery here by giving up.
  claim every i, before in old @flights { i == number or identical(@flights[i], before) }
  claim @flights[number].has_flown_from((old @flights)[number], sky, airfield)
  claim if (old @flights)[number].phase is :outbound and @flights[number].cargo is :aboard {
    @flights[number].phase is :outbound | :lost(_) or @flights[number].has_given_up()
  }

  // It never gains the slot here, and only loses it with a report.
  claim if @flights[number].phase is :approaching(_) {
    (old @flights)[number].phase is :approaching(_)
  }

  claim @has_left_slot_with_holder_of(old self) and @has_fetched_nothing(since: old @reports.size)
  claim every i, report in @reports {
    i < old @reports.size or (report.flight == number and report.event is not :given_slot)
  }

  // All that happens to the flight is reported, in order, and nothing else is.
  claim @has_kept_reports_of(old self)
  claim match events_of_second(sky, airfield, (old @flights)[number]) {
    (none, none) => @reports.size == old @reports.size
    (_, some(:drop_called_off)) if @flights[number].has_given_up() =>
      @has_added(old self, number, [:drop_called_off, :gave_up])
    (some(event), none) | (none, some(event)) => @has_added(old self, number, [event])
    (some(landing), some(event)) => @has_added(old self, number, [landing, event])
  }

  claim @has_true_reports(sky, since: old @reports.size)

  edit flight = @flights[number]
  (landing, outcome) = (flight.let_parcel_fall(sky), flight.fly(sky, airfield))
  if landing is some(event) { @reports.push(report(sky, number, flight, event)) }
  if outcome is some(event) { @reports.push(report(sky, number, flight, event)) }

  // Giving up is only reported here. Saying so keeps the proof quick.
  prove every other in 0..old @flights.size {
    givings_up(@reports, other) == givings_up(old @reports, other)
  }

  if outcome is some(:drop_called_off) and flight.has_given_up() {
    // This second has given no other reason to head home. That keeps the proof quick too.
    prove every other in 0..old @flights.size {
      reasons_to_return(@reports, other) == reasons_to_return(old @reports, other)
    }

    @reports.push(report(sky, number, flight, :gave_up))
  }
}

// Returns what the coming second holds for a flight's parcel, and for its aircraft. It's for
// claims.
fn events_of_second(sky: Sky, airfield: Airfield, flight: Flight) -> (Event?, Event?) {
  var trial = copy flight
  (trial.let_parcel_fall(sky), trial.fly(sky, airfield))
}

// The new reports are of just these events, which happened to this flight.
pub spec fn Traffic.has_added(self, earlier: Traffic, number: Size, events: [Event]) -> Bool {
  first = earlier.reports.size
  @reports.size == first + events.size and every i, event in events {
    @reports[first + i].flight == number and identical(@reports[first + i].event, event)
  }
}

// Gives a flight the lowest level that's free.
fn Traffic.stack(edit self, sky: Sky, number: Size) {
  require number < @flights.size, @flights[number].phase is :returning

  claim @flights.size == old @flights.size
    and every i, before in old @flights { i == number or identical(@flights[i], before) }

  claim @flights[number].phase is :holding(level)
    and identical(@flights[number], (old @flights)[number].holding_at(level))
    and @has_added(old self, number, [:joined_stack(level)])
  claim @has_kept_reports_of(old self) and @has_true_reports(sky, since: old @reports.size)

  var level: Size = 0
  while @flights.any(flight => flight.level() == level) { level += 1 }
  @flights[number].join_stack(level)
  @reports.push(report(sky, number, @flights[number], :joined_stack(level)))
}

fn Traffic.offer_slot(edit self, sky: Sky) {
  claim @has_kept_reports_of(old self) and @has_given_slot_fairly(since: old @reports.size)
  claim @has_true_reports(sky, since: old @reports.size)
  claim if (old self).slot_holder() is not none { identical(self, old self) }
  claim if (old self).slot_holder() is none and @slot_holder() is some(number) {
    @is_most_urgent(@flights[number])
  }

  if @slot_holder() is not none { return }
  number = least_endurance(@flights) else return
  @flights[number].take_slot()
  @reports.push(report(sky, number, @flights[number], :given_slot))
}

// Returns the holding flight with the least endurance. A tie goes to the one launched first.
fn least_endurance(flights: [Flight]) -> Size? {
  claim (result is none) == every flight in flights { flight.phase is not :holding(_) }
  claim if result is some(chosen) {
    chosen < flights.size
      and flights[chosen].phase is :holding(_)
      and every number, other in flights {
        if other.phase is :holding(_) {
          (flights[chosen].endurance(), chosen) <= (other.endurance(), number)
        }
      }
  }

  var best: Size? = none
  for number, flight in flights {
    if flight.phase is not :holding(_) { continue }
    if best is some(rival) and flights[rival].endurance() <= flight.endurance() { continue }
    best = number
  }

  best
}

fn report(sky: Sky, number: Size, flight: Flight, event: Event) -> Report {
  Report {
    time: sky.now,
    flight: number,
    parcel: flight.parcel,
    event,
    position: flight.pilot.pose.position,
    energy: flight.energy,
  }
}
