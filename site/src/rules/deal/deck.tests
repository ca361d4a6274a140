import ../word { pair }

test "the big band's misses have the right letter in the wrong place, while there are such pairs" {
  book = Songbook("pink pin beat bat")
  var rng = random.new(1)
  expect tempting_misses(Call(pair("TAPE TAP"), :big), book, edit rng)
    == [pair("BEAT BAT"), pair("PINK PIN")]
}
