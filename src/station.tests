import ./samples { at, glider, hills, home, map_of, plain }
import ./terrain { Terrain }

fn approach_over(take terrain: Terrain, bearing: Bearing) -> Approach? {
  Approach.of(Airspace(terrain, 60.0, [glider]), [glider], home(), bearing)
}

test "over a plain the path glides down to the wire from the first waypoint that's high enough" {
  approach = approach_over(plain(), 90.0) else panic("nothing is in the way")
  expect approach.gate_altitude.is_near(1510.0 + 802.1 * 0.075, 0.1)
  expect approach.gate.distance_to(home().at - at(802.1 + 601.6, 0.0)) < 1.0
  expect approach.altitude_at(approach.gate) == approach.gate_altitude
  expect approach.altitude_at(home().at - at(400.0, 0.0)).is_near(1510.0 + 30.0, 1e-6)
  expect approach.altitude_at(home().at + at(20.0, 0.0)) == 1510.0
}

test "the slope suits the aircraft that's slowest to climb or to descend" {
  poor =
    each(Performance { ..glider, descent_rate: 1.0 }, Performance { ..glider, climb_rate: 1.0 })
  fleet = each([poor, glider], [glider, poor])
  approach =
    Approach.of(Airspace(plain(), 60.0, fleet), fleet, home(), 90.0) else panic("it's a plain")
  expect approach.altitude_at(home().at - at(400.0, 0.0)).is_near(1510.0 + 10.0, 1e-6)
}

test "the funnel narrows toward the wire, and ends at the gate" {
  approach = approach_over(plain(), 90.0) else panic("nothing is in the way")
  expect approach.covers(home().at + at(-600.0, 40.0))
  expect not approach.covers(home().at + at(-100.0, 40.0))
  expect not approach.covers(approach.gate - at(1.0, 0.0))
}

test "a hill blocks both the glide and the climb-out on its side, but not a path beside it" {
  terrain =
    map_of(place => if place.distance_to(at(3400.0, 2800.0)) < 1.0 { 1600.0 } else { 1500.0 })
  expect approach_over(terrain, each(90.0, 270.0)) is none
  expect approach_over(terrain, each(0.0, 180.0)) is not none
}

test "the ground has to stay half of the wire's height below the path, right across the funnel" {
  // The path is at 1,553 m over this mound, which is 30 m to one side, where the funnel has 43 m.
  (height, is_clear) = each((1546.0, true), (1550.0, false))
  mound = at(each(2260.0, 3400.0), each(2800.0, 2860.0))
  terrain = map_of(columns: 201, rows: 201, spacing: 20.0, height: place => {
    if place == mound { height } else { 1500.0 }
  })

  expect (approach_over(terrain, 90.0) is not none) == is_clear
}

test "a low wire needs room behind it to pull up in a strong tailwind" {
  // At 44.8 m/s the glider climbs 26.8 m in 400 m. The slope that's checked anyway rises 30 m.
  (wire_height, rise, is_clear) =
    each<(WireHeight, F64, Bool)>((2.0, 28.2, true), (2.0, 28.4, false), (10.0, 34.9, true))
  station = Station { ..home(), at: at(2800.0, 2800.0), wire_height }
  bank = map_of(place => if place.east >= 3200.0 { 1500.0 + rise } else { 1500.0 })
  fleet = [Performance { ..glider, climb_rate: 6.0 }, glider]
  airspace = Airspace(bank, 60.0, fleet)
  expect (Approach.of(airspace, fleet, station, 90.0) is not none) == is_clear

  // The other way, the bank is only under the glide.
  expect Approach.of(airspace, fleet, station, 270.0) is not none
}

test "a hilltop can be approached from any side" (bearing: Bearing) {
  expect approach_over(hills(), bearing) is not none
}
