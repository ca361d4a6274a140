import ../word { pair }

test "only the Ss that both words end in are taken off" {
  expect without_final_ss(pair("TIMERS TIGERS")) == pair("TIMER TIGER")
  expect without_final_ss(pair("MASS PASS")) == pair("MA PA")
  expect without_final_ss(pair("HISS HITS")) == pair("HIS HIT")
  expect without_final_ss(pair("BUS BUG")) == pair("BUS BUG")
}
