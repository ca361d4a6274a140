import ./step { Places }
import ./word { pair, word }

fn steps_needed(text: Str) -> Int? {
  simplest_recipes(pair(text)).first().map(found => found.size)
}

test "TAP to TAPE can be read in two ways" {
  expect simplest_recipes(pair("TAP TAPE")) == [[:insert('E', 4)], [:insert('E', -1)]]
}

test "turning three letters around is also a swap of the outer two, which has four readings" {
  found = simplest_recipes(pair("TOP POT"))
  expect found.size == 5
  expect found.has([:reverse]) and found.has([:swap(Places { low: -1, high: 1 })])
}

test "a recipe has as few steps as it can" {
  expect steps_needed("TAP TAP") == 0
  expect steps_needed("STRESSED DESSERTS") == 1
  expect steps_needed("TOP SPOT") == 2
  expect steps_needed("LISTEN SILENT") == 3
  expect steps_needed("EARTH HEART") == 3
  expect steps_needed("TAP STRAPS") == 3
}

test "there's no recipe that loses a letter or takes four steps" {
  expect steps_needed("TAPE TAP") is none
  expect steps_needed("CAT COT") is none
  expect steps_needed("TAP STRAPES") is none
  expect steps_needed("TRIANGLE INTEGRAL") is none
}

// The steps that could matter to words of up to five letters, all of them A or B.
fn small_steps() -> List<Step> {
  places: List<Int> = [-5, -4, -3, -2, -1, 1, 2, 3, 4, 5]
  var steps: List<Step> = [:reverse]
  for high in places {
    steps.extend([:insert('A', high), :insert('B', high)])
    for low in places {
      if low < high { steps.push(:swap(Places { low, high })) }
    }
  }

  steps
}

test "the search finds just what trying every step or two does" {
  first = each("A", "AB", "AAB", "ABAB")
  second = each("BA", "ABA", "BAB", "BBAA", "ABBA", "BAABA")
  call = Pair { first: word(first), second: word(second) }
  steps = small_steps()
  singles: List<Recipe> = steps.map(only => [only])
  doubles: List<Recipe> = steps.flat_map(one => steps.map(other => [one, other]))
  tried = if singles.any(recipe => follow(recipe, call.first) == call.second) {
    singles
  } else {
    doubles
  }

  expected = tried.filter(recipe => follow(recipe, call.first) == call.second)
  found = simplest_recipes(call).filter(recipe => recipe.size <= 2)
  expect found.size == expected.size and expected.all(recipe => found.has(recipe))
}
