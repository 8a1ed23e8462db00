fn at(longitude: F64, latitude: F64) -> Point { Point { longitude, latitude } }

test "a degree of longitude is half as long at 60 degrees south" {
  expect at(147.0, -60.0).metres_to(at(147.0, -59.0)).round() == 111_195.0
  expect (at(147.0, -60.0).metres_to(at(148.0, -60.0)) / 100.0).round() == 556.0
}

test "bearings go clockwise from north" {
  expect at(147.0, -60.0).degrees_to(at(147.0, -59.0)).round() == 0.0
  expect at(147.0, -60.0).degrees_to(at(147.2, -60.1)).round() == 135.0
}

test "a ray crosses only an edge that's in front of it" {
  (a, b) = (at(0.01, -1.0), at(0.01, 1.0))
  expect Ray(at(0.0, 0.0), 90.0).crossing(a, b)?.round() == 1112.0
  expect Ray(at(0.0, 0.0), 30.0).crossing(b, a)?.round() == 2224.0
  expect Ray(at(0.0, 0.0), each(0.0, 180.0, 270.0)).crossing(a, b) is none
}

test "a ray through a corner crosses just one of its edges" {
  ray = Ray(at(0.0, 0.0), 0.0)
  expect ray.crossing(at(-1.0, 1.0), at(0.0, 1.0)) is none
  expect ray.crossing(at(0.0, 1.0), at(1.0, 1.0)) == 111_195.0
}

test "a ray at a whole degree is the same as one made from that angle" {
  degrees = each(0..360)
  expect Ray.at_whole_degree(at(147.0, -43.0), degrees) == Ray(at(147.0, -43.0), F64(degrees))
}
