// The autopilot, which crosses the hills, flies circles and follows lines, a second at a time.

import ./aircraft { Command, Performance, Pose }
import ./airspace { Airspace }
import ./route
import ./vector { Line, Vector, toward, turn_between }
import ./weather { Wind }

// What all aircraft fly through. `now` counts seconds from the start of the exercise.
pub data Sky { airspace: Airspace, wind: Wind, now: Size }

// Returns the radius of the tightest circle that the whole fleet can hold in a fair wind.
pub fn Sky.circle_radius(self) -> F64 { @airspace.turning_room / 2.0 }

// A circle over the ground.
pub data Circle { centre: Vector, radius: F64, altitude: F64, is_clockwise: Bool = true }

// An aircraft can turn onto a circle from this many turning rooms outside it. That's two turning
// radii, which leaves a tight circle's whole reach over ground that its safe altitude covers.
const reach = 0.4

fn Circle.is_in_reach_of(self, sky: Sky, place: Vector) -> Bool {
  place.distance_to(@centre) <= @radius + reach * sky.airspace.turning_room
}

pub type Pilot {
  pub readonly model: Performance,
  pub readonly pose: Pose,
  // The wind of the last second. The pilot corrects for it, so it's a gust's change that upsets it.
  felt_wind: Vector,
  // The last place that the aircraft was high enough to circle. It moves along each planned line,
  // and not with the aircraft, so that a turn can't lead a route up the side of a hill.
  pub readonly haven: Vector,
}

// An aircraft within this many metres of an altitude counts as being at it.
const level_tolerance = 2.0

pub fn Pilot.new(sky: Sky, model: Performance, pose: Pose) -> Pilot {
  Pilot { model, pose, felt_wind: sky.wind.actual(pose.position, sky.now), haven: pose.position }
}

// Returns the velocity over the ground.
pub fn Pilot.velocity(self) -> Vector { toward(@pose.heading) * @model.airspeed + @felt_wind }

pub fn Pilot.is_level_at(self, altitude: F64) -> Bool {
  (@pose.altitude - altitude).abs() <= level_tolerance
}

// It has flown for just one second since then, within its limits, in the wind that really blew.
pub spec fn Pilot.has_flown_from(self, before: Pilot, sky: Sky) -> Bool {
  identical(@model, before.model)
    and @model.can_fly(before.pose, @pose, sky.wind.actual(before.pose.position, sky.now))
}

// Flies to a tight circle over whatever hills are in the way, and then round it.
pub fn Pilot.fly_circle(edit self, sky: Sky, circle: Circle) {
  claim @has_flown_from(old self, sky)

  if @has_reached(sky, circle) and @can_circle(sky, circle.centre) {
    @haven = circle.centre
    @orbit(sky, circle)
  } else {
    @cross_hills(sky, circle.centre, circle.altitude)
  }
}

// Does the same for a wide circle, whose ground the safe altitude at its centre doesn't cover. An
// aircraft that arrives below `safe` climbs where it is, since dodging the hills one by one could
// swing it out of reach of its haven.
pub fn Pilot.fly_wide_circle(edit self, sky: Sky, circle: Circle, safe: F64) {
  claim @has_flown_from(old self, sky)

  is_high_enough = sky.airspace.is_high_enough(@pose.altitude, safe)
  if is_high_enough and @has_reached(sky, circle) {
    @haven = circle.centre + toward(circle.centre.bearing_to(@pose.position)) * circle.radius
    @orbit(sky, circle)
  } else if not is_high_enough and circle.is_in_reach_of(sky, @haven) {
    @circle_haven(sky, circle.altitude)
  } else {
    @cross_hills(sky, circle.centre, circle.altitude)
  }
}

// Returns whether the aircraft is near enough to a circle to turn onto it.
pub fn Pilot.has_reached(self, sky: Sky, circle: Circle) -> Bool {
  circle.is_in_reach_of(sky, @pose.position)
}

// Closes on a line and flies along it. The caller has to know that the ground there is low enough.
pub fn Pilot.follow(edit self, sky: Sky, line: Line, altitude: F64) {
  claim @has_flown_from(old self, sky)

  @steer_along(sky, line, altitude)
  @route_by(sky, line)
}

// Makes the next route start from a line that's known to be good, if the aircraft is safely on it.
pub fn Pilot.route_by(edit self, sky: Sky, line: Line) {
  if @is_safe_on(sky, line) { @haven = sky.airspace.nearest_waypoint(line, @pose.position) }
}

// Makes the next route start from a haven that the aircraft has only just left.
pub fn Pilot.route_from(edit self, haven: Vector) { @haven = haven }

// Leaves the aircraft hanging on the wire, at the height that it came in at.
pub fn Pilot.stop_at(edit self, position: Vector) { @pose.position = position }

// Moves an aircraft that's hanging from its parachute, which doesn't turn it.
pub fn Pilot.drift_to(edit self, position: Vector, altitude: F64) {
  @pose = Pose { ..@pose, position, altitude }
}

// Returns whether the aircraft is placed to leave a circle along a line through its centre.
pub fn Pilot.can_leave(self, sky: Sky, circle: Circle, line: Line) -> Bool {
  is_lined_up = turn_between(@velocity().bearing(), line.bearing).abs() <= 60.0
  is_lined_up
    and @has_reached(sky, circle)
    and @is_level_at(circle.altitude)
    and @is_safe_on(sky, line)
}

// Returns whether the aircraft is near enough to a line, and high enough, to clear the hills.
pub fn Pilot.is_safe_on(self, sky: Sky, line: Line) -> Bool {
  line.offset(@pose.position).abs() <= sky.airspace.turning_room
    and @can_circle(sky, sky.airspace.nearest_waypoint(line, @pose.position))
}

// Returns the same of a path that starts at a circle's centre. An aircraft may leave the circle
// short of there, where the line was never surveyed. It's the centre's safe altitude that counts.
pub fn Pilot.is_safe_from(self, sky: Sky, start: Vector, line: Line) -> Bool {
  is_near = @pose.position.distance_to(start) <= sky.airspace.turning_room
  (is_near and @can_circle(sky, start)) or @is_safe_on(sky, line)
}

// Returns where a route to a new goal would begin. That's the haven, unless the wind has carried
// the aircraft away from it.
pub fn Pilot.route_start(self, sky: Sky) -> Vector {
  is_near = @pose.position.distance_to(@haven) <= sky.airspace.turning_room
  if is_near { @haven } else { @pose.position }
}

fn Pilot.can_circle(self, sky: Sky, place: Vector) -> Bool {
  sky.airspace.is_high_enough(@pose.altitude, sky.airspace.safe_altitude(place))
}

// Heads straight for the goal if the aircraft can outclimb every hill on the way. Otherwise it
// circles where it was last safe until it can.
pub fn Pilot.cross_hills(edit self, sky: Sky, goal: Vector, arrival_altitude: F64) {
  claim @has_flown_from(old self, sky)

  start = @route_start(sky)
  ahead = route.survey(sky.airspace, sky.wind, @model, start, goal)
  altitude = max(ahead.highest, arrival_altitude)
  if sky.airspace.is_high_enough(@pose.altitude, ahead.lowest_start) {
    @steer_along(sky, Line { through: start, bearing: start.bearing_to(goal) }, altitude)
    @haven = @pose.position.nearest_between(start, goal)
  } else {
    @circle_haven(sky, altitude)
  }
}

fn Pilot.circle_haven(edit self, sky: Sky, altitude: F64) {
  @orbit(sky, Circle { centre: @haven, radius: sky.circle_radius(), altitude })
}

fn Pilot.steer_along(edit self, sky: Sky, line: Line, altitude: F64) {
  @steer(sky, line.bearing - @closing_angle(sky, line.offset(@pose.position)), altitude)
}

fn Pilot.orbit(edit self, sky: Sky, circle: Circle) {
  // A second's flight is a chord, which points inside the tangent by half the arc that it spans.
  half_arc = (@velocity().length() / circle.radius / 2.0).to_degrees()
  outside = circle.centre.distance_to(@pose.position) - circle.radius
  turn = 90.0 + half_arc + @closing_angle(sky, outside)
  outward = circle.centre.bearing_to(@pose.position)
  @steer(sky, if circle.is_clockwise { outward + turn } else { outward - turn }, circle.altitude)
}

// Returns the angle at which to close on a path from this far off it, so as not to overshoot.
fn Pilot.closing_angle(self, sky: Sky, offset: F64) -> F64 {
  lookahead = 0.2 * sky.airspace.turning_room * max(@velocity().length() / @model.airspeed, 0.5)
  offset.atan2(lookahead).to_degrees()
}

fn Pilot.steer(edit self, sky: Sky, track: F64, altitude: F64) {
  claim @has_flown_from(old self, sky)

  // It knows how the steady wind here differs from where it felt it, or it would lag in a shear.
  change = sky.wind.steady(@pose.position) - sky.wind.steady(@pose.position - @velocity())
  command = Command { heading: @model.heading_for(track, @felt_wind + change), altitude }
  @felt_wind = sky.wind.actual(@pose.position, sky.now)
  @pose = @model.fly(@pose, command, @felt_wind)
}
