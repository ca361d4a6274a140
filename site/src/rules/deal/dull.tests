import ../word { pair }

test "only the Ss that both words end in are taken off" {
  expect dull_answer(pair("TIMERS TIGERS")) == pair("TIMER TIGER")
  expect dull_answer(pair("MASS PASS")) == pair("MA PA")
  expect dull_answer(pair("HISS HITS")) == pair("HIS HIT")
  expect dull_answer(pair("BUS BUG")) == pair("BUS BUG")
}
