import ./step { Change, Places }
import ./word { pair, word }

fn steps_needed(text: Str, band: Band = :village) -> Int? {
  simplest_recipes(pair(text), band).first().map(found => found.size)
}

test "TAP to TAPE can be read in two ways" {
  expect simplest_recipes(pair("TAP TAPE"), :village) == [[:insert('E', 4)], [:insert('E', -1)]]
}

test "turning three letters around is also a swap of the outer two, which has four readings" {
  found = simplest_recipes(pair("TOP POT"), :village)
  expect found.size == 5
  expect found.has([:reverse]) and found.has([:swap(Places { low: -1, high: 1 })])
}

test "a recipe has as few steps as it can" {
  expect steps_needed("TAP TAP") == 0
  expect steps_needed("STRESSED DESSERTS") == 1
  expect steps_needed("TOP SPOT") == 2
  expect steps_needed("LISTEN SILENT") == 3
  expect steps_needed("EARTH HEART") == 3
  expect steps_needed("TAP STRAPS") == 3
}

test "the village band has no recipe that loses a letter or takes four steps" {
  expect steps_needed("TAPE TAP") is none
  expect steps_needed("CAT COT") is none
  expect steps_needed("TAP STRAPES") is none
  expect steps_needed("TRIANGLE INTEGRAL") is none
}

// The steps that could matter to words of up to five letters, all of them A or B.
fn small_steps() -> List<Step> {
  places: List<Int> = [-5, -4, -3, -2, -1, 1, 2, 3, 4, 5]
  var steps: List<Step> = [:reverse]
  for high in places {
    steps.extend([:insert('A', high), :insert('B', high)])
    for low in places {
      if low < high { steps.push(:swap(Places { low, high })) }
    }
  }

  steps
}

test "the search finds just what trying every step or two does" {
  first = each("A", "AB", "AAB", "ABAB")
  second = each("BA", "ABA", "BAB", "BBAA", "ABBA", "BAABA")
  call = Pair { first: word(first), second: word(second) }
  steps = small_steps()
  singles: List<Recipe> = steps.map(only => [only])
  doubles: List<Recipe> = steps.flat_map(one => steps.map(other => [one, other]))
  tried = if singles.any(recipe => follow(recipe, call.first) == call.second) {
    singles
  } else {
    doubles
  }

  expected = tried.filter(recipe => follow(recipe, call.first) == call.second)
  found = simplest_recipes(call, :village).filter(recipe => recipe.size <= 2)
  expect found.size == expected.size and expected.all(recipe => found.has(recipe))
}

test "the big band's recipes have as few steps as they can, of all five kinds" {
  expect simplest_recipes(pair("TAPE TAP"), :big) == [[:drop('E', 4)], [:drop('E', -1)]]
  expect steps_needed("CAT BAT", :big) == 1
  expect steps_needed("STRESSED DESSERTS", :big) == 1
  expect steps_needed("EARTH HEART", :big) == 2
  expect steps_needed("CAT DOG", :big) == 3
  expect steps_needed("STRAPS TAP", :big) == 3
  expect steps_needed("BLACK WHITE", :big) is none
  expect steps_needed("STRAPES TAP", :big) is none
}

test "a string between two steps may have nine letters" {
  expect simplest_recipes(pair("TROMBONE STROMBON"), :big).has([:insert('S', 1), :drop('E', 9)])
}

// The same for the big band, which could also bring in a C and take it away again.
fn small_big_band_steps() -> List<Step> {
  var steps = small_steps()
  for place in [-5, -4, -3, -2, -1, 1, 2, 3, 4, 5] {
    steps.push(:insert('C', place))
    for from in word("ABC") {
      steps.push(:drop(from, place))
      for to in word("ABC") {
        if to != from { steps.push(:replace(Change { from, to }, place)) }
      }
    }
  }

  steps
}

// The recipes of the first length that has any, by trying every step in turn.
fn found_by_brute_force(call: Pair, steps: [Step]) -> List<Recipe> {
  var reached: List<(Recipe, Word)> = [([], copy call.first)]
  for _ in 0..longest_recipe {
    reached = reached.flat_map(
      ((taken, letters)) => steps.filter_map(next => (taken + [next], try next.apply(letters)))
    )
    fitting = reached.filter(((_, letters)) => letters == call.second)
    if not fitting.is_empty() { return fitting.map(((taken, _)) => copy taken) }
  }

  []
}

test "the big band's search finds just what trying up to three steps does" {
  set_time_limit(2m)
  first = each("A", "AB", "AAA", "AAB")
  second = each("B", "BA", "BB", "BBB", "ABA", "BBAA", "BBBB", "BABBA")
  call = Pair { first: word(first), second: word(second) }
  expected = found_by_brute_force(call, small_big_band_steps())
  found = simplest_recipes(call, :big)
  expect found.size == expected.size and expected.all(recipe => found.has(recipe))
}
