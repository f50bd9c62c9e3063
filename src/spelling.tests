import ./legacy

// A test in round_trip.tests shows that no higher character is white space.
test "a character is white space exactly when it ends a marker for the old parser" {
  set_time_limit(120s)
  for number in 0..0x3100 {
    c = Char.of(u32(number)) else continue
    expect is_space(c) == (legacy.parse("-{c}a").blocks[0] is :list(_))
  }
}
