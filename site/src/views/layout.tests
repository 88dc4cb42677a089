import ../rules/circuit { places }

test "every route joins its place's nodes, with the part in line" {
  has_tag = each(false, true)
  for place in places(has_tag) {
    way = route(place, has_tag)
    expect way.before.first() == position(place.start) and way.after.last() == position(place.end)
    expect (way.before[way.before.size - 1].degrees_to(way.seat) - way.degrees()).abs() % 360.0
      < 0.01
  }
}
