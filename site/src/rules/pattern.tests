import ./step { Change }
import ./word { spell, word }

fn made_by(steps: Recipe, text: Str) -> List<Text> {
  patterns_of([steps], text.size).filter_map(it => fill(it, word(text))).map(made => spell(made))
}

test "a pattern needs the letters that its steps name, wherever earlier steps have moved them" {
  steps: Recipe = [:reverse, :drop('S', 1), :replace(Change { from: 'T', to: 'N' }, -1)]
  expect made_by(steps, "TIPS") == ["PIN"]
  expect made_by(steps, each("TIPI", "LIPS", "SPIT", "S")) == []
}

test "a step can name a letter that an earlier one added" {
  expect made_by([:insert('S', 1), :drop('S', -4)], "TOP") == ["TOP"]
  expect made_by([:insert('S', 1), :drop('T', -4)], "TOP") == []
}
