import ./helpers { fabric_of }

fn last_legs(text: Str) -> List<Leg> {
  courses = fabric_of(text).courses
  legs_of(courses[courses.size - 1].stitches).flat_map(legs => legs)
}

test "a fan leans evenly both ways from one point" {
  legs = last_legs("Start: ch 3\nRow 1: sc, 5 dc in next, sc")
  expect legs.map(leg => leg.position) == [0.0, 1.0, 1.0, 1.0, 1.0, 1.0, 2.0]
  expect legs[1].lean < legs[2].lean < legs[3].lean
  expect legs[1].lean == -legs[5].lean
  expect [0, 3, 6].all(index => legs[index].lean == 0.0)
}

test "feet spread along a space, and stay on it" {
  legs = last_legs("Start: ch 2\nRow 1: sc, ch 3, sc\nRow 2: (3 dc, ch, 3 dc) in sp")
  expect legs.map(leg => leg.position).is_sorted()
  expect 0.5 < legs[0].position < 1.5 and 2.5 < legs[5].position < 3.5
}

test "legs that are worked together lean inward" {
  legs = last_legs("Start: ch 3\nRow 1: dc3tog")
  expect legs[0].lean > 0.0 and legs[1].lean == 0.0 and legs[2].lean < 0.0
}
