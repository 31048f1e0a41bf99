test "numbers come first, and addresses follow them" {
  expect point_of("0") == 0 and point_of("18446744073709551615") == first_address - 1
  expect point_of("0.0.0.0") == first_address and point_of("255.255.255.255") == last_address
  expect point_of("10.1.2.3") == first_address + 0x0a01_0203
}

test "a number is only read in plain decimal" {
  expect point_of(each("", "00", "01", "+1", "-0", " 1", "1 ", "1_0", "0x1", "1e3", "١")) is none
  expect point_of("18446744073709551616") is none
}

test "an address is only read as four plain numbers" {
  expect point_of(each("1.2.3", "1.2.3.4.5", "1.2.3.", "1..2.3", "1.2.3.256", "1.02.3.4")) is none
  expect point_of(each("1.2.3.4 ", "1.2.3.+4", "1.2.3.4/32", "::1", "::ffff:1.2.3.4")) is none
}

test "a point's text reads back" (number: u64, address: u32) {
  point: Point = each(i128(number), first_address + address)
  expect point_of(text_of(point)) == point
}
