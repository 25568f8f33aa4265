// Lemmas for the claims that each meaning counts what it should.
part of answer

spec fn ends_before(ring: [Bool], end: Int) -> Int {
  if not (0 < end <= ring.size) { return 0 }
  ends_before(ring, end - 1) + Int(ring[end - 1] and not ring[end % ring.size])
}

// Each cluster has one first cone and one end, unless it fills the ring.
proof fn ends_match_firsts(ring: [Bool]) {
  claim if ring.size == 8 {
    firsts_before(ring, 8)
      == if ends_before(ring, 8) == 0 and ring.has(true) { 1 } else { ends_before(ring, 8) }
  } by {
    unfold firsts_before(ring, 8) 9
  }
}

// If a list has no bay twice, counting along it is the same as counting over the field.
proof fn counts_each_once(places: [Bay?], cones: [Bay]) {
  require every j in 0..places.size {
    every i in 0..j { places[i] is none or places[i] != places[j] }
  }

  claim places.count(place => place is some(bay) and cones.has(bay))
    == field.count(bay => places.has(bay) and cones.has(bay))

  last = places.last() else return
  rest = places[..places.size - 1]
  counts_each_once(rest, cones)
  if last is some(added) and field.find(added) is some(at) {
    count_differs_at(
      field,
      at,
      bay => places.has(bay) and cones.has(bay),
      bay => rest.has(bay) and cones.has(bay),
    )
  } else {
    count_same(
      field,
      bay => places.has(bay) and cones.has(bay),
      bay => rest.has(bay) and cones.has(bay),
    )
  }
}

proof fn counts_the_line(bay: Bay, line: [Bay], cones: [Bay]) {
  require line.all_distinct(other => other)
    and every other: Bay { line.has(other) == are_in_line(bay, other) }
  claim line.count(other => cones.has(other))
    == field.count(other => are_in_line(bay, other) and cones.has(other))

  counts_each_once(line.map(other => some(other)), cones)
}
