import ./samples { at, blowing, calm, glider, hills, plain, ridge, sky_over }

fn pilot_at(sky: Sky, position: Vector, heading: F64) -> Pilot {
  Pilot(sky, glider, Pose { position, altitude: sky.airspace.safe_altitude(position), heading })
}

// Flies until it reaches the circle, and returns the seconds that took.
fn Pilot.fly_to(edit self, edit sky: Sky, centre: Vector) -> Int {
  circle = Circle { centre, radius: 200.0, altitude: sky.airspace.safe_altitude(centre) }
  while not (@has_reached(sky, circle) and @is_level_at(circle.altitude)) {
    @fly_circle(sky, circle)
    sky.now += 1
    expect @pose.altitude >= sky.airspace.ground.height(@pose.position) + 30.0
    expect sky.now < 3000
  }

  sky.now
}

test "over a plain it flies straight" {
  var sky = sky_over(plain(), calm), pilot = pilot_at(sky, at(0.0, 0.0), 90.0)
  expect pilot.fly_to(edit sky, at(8760.0, 0.0)) == 300  // It arrives 360 m short, after 8,400 m.
}

test "it circles up before a ridge that it can't outclimb, in about the surveyed time" {
  var sky = sky_over(ridge(), blowing(each(0.0, 90.0, 270.0), each(0.0, 12.0)))
  (from, to) = (at(5100.0, 3000.0), at(9000.0, 3000.0))
  var pilot = pilot_at(sky, from, each(90.0, 270.0))
  effort = route.survey(sky.airspace, sky.wind, glider, from, to).effort(glider, 1560.0, 1560.0)
  expect effort is some(planned) and F64(pilot.fly_to(edit sky, to)).is_near(planned.seconds, 30.0)
}

test "it crosses the hills between any two places, in a gusty wind" (
  from: (u8, u8),
  to: (u8, u8),
  heading: vector.Bearing,
  wind_from: vector.Bearing,
) {
  var sky = sky_over(hills(), blowing(wind_from, 14.0, gusts: 5.0))
  var pilot = pilot_at(sky, at(F64(from.0), F64(from.1)) * 30.0, heading)
  _ = pilot.fly_to(edit sky, at(F64(to.0), F64(to.1)) * 30.0)
}

test "a circle stays put in a wind" {
  var sky = sky_over(plain(), blowing(45.0, each(0.0, 14.0), gusts: each(0.0, 3.0)))
  circle = Circle { centre: at(3000.0, 3000.0), radius: 200.0, altitude: 1600.0 }
  var pilot = pilot_at(sky, circle.centre, 0.0)
  for second in 0..300 {
    pilot.fly_circle(sky, circle)
    sky.now += 1
    if second > 60 {
      expect pilot.pose.position.distance_to(circle.centre).is_near(200.0, 20.0)
    }
  }
}

test "it settles onto a line in a crosswind" {
  sky = sky_over(plain(), blowing(each(90.0, 270.0), 14.0))
  line = Line { through: at(3000.0, 3000.0), bearing: 0.0 }
  var pilot = pilot_at(sky, at(3200.0, 2000.0), 60.0)
  for _ in 0..50 { pilot.follow(sky, line, 1560.0) }
  expect line.offset(pilot.pose.position).abs() < 0.5
  expect turn_between(pilot.velocity().bearing(), 0.0).abs() < 1.0
}
