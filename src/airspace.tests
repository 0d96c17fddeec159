import ./samples { at, glider, plain, ridge }

test "the safe altitude rises within turning room of a ridge" {
  airspace = Airspace(ridge(), 60.0, [glider])
  expect airspace.turning_room.is_near(401.0, 0.1)
  expect airspace.safe_altitude(at(5000.0, 3000.0)) == 1560.0
  expect airspace.safe_altitude(at(5600.0, 3000.0)) == 2060.0
  expect airspace.safe_altitude_between(at(1000.0, 0.0), at(11_000.0, 0.0)) == 2060.0
}

test "the widest turn in the fleet sets the turning room" {
  clumsy = Performance { ..glider, turn_rate: 10.0 }
  expect Airspace(plain(), 60.0, [glider, clumsy]).turning_room.is_near(802.1, 0.1)
}

test "waypoints stay put as an aircraft approaches" {
  airspace = Airspace(plain(), 60.0, [glider])
  early = airspace.waypoints(at(0.0, 0.0), at(0.0, 1000.0))
  expect early.size == 5 and early.last() == at(0.0, 1000.0)
  expect airspace.waypoints(at(0.0, 450.0), at(0.0, 1000.0)) == early[2..]
  expect airspace.waypoints(at(0.0, 1000.0), at(0.0, 1000.0)).is_empty()
}

test "an aircraft may dip into half of the clearance, and no further" {
  airspace = Airspace(plain(), 60.0, [glider])
  expect airspace.is_high_enough(1530.0, 1560.0) and not airspace.is_high_enough(1529.9, 1560.0)
}
