import ../call { Call }
import ../word { pair }

test "only the last round's calls take two steps" {
  for round, choices in choices_by_round {
    for text in choices {
      expect Call(pair(text), :village).recipes[0].size
        == if round == call_count - 1 { 2 } else { 1 }
    }
  }
}
