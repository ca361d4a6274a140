import ../word { pair }

test "a near miss gains the call's letter in the wrong place" {
  book = Songbook("pin pine pal peal pale pink")
  expect near_misses(Call(pair("TAP TAPE"), :village), book) == [pair("PAL PEAL")]
}
