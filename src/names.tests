fn sites(scopes: [Size]) -> List<Site> { scopes.map(scope => Site.scope(scope)) }

fn local(uses: Size, scopes: [Size]) -> Request {
  Request { spelling: "original", is_kept: false, uses, reach: sites(scopes) }
}

fn kept(spelling: Str, scopes: [Size]) -> Request {
  Request { spelling, is_kept: true, uses: 1, reach: sites(scopes) }
}

test "the busiest goes first, and a tie goes to the earlier" {
  expect Names.assign([local(1, [1]), local(5, [1]), local(1, [1])]).given == ["b", "a", "c"]
  expect Names.assign([]).given.is_empty()
}

test "a name is reused, except where two reaches meet" {
  variables = [local(9, [1, 2]), local(1, [2]), local(1, [3]), kept("a", [0, 4]), local(1, [4])]
  expect Names.assign(variables).given == ["a", "b", "a", "a", "b"]
}

test "a crowded scope gets every shorter name before a longer one, and no keyword" {
  given = Names.assign(List.filled(3400, local(1, [1]))).given
  expect Set.of(given).size == 3400 and given.map(name => name.size).is_sorted()
  expect given.count(name => name.size == 1) == 52
  expect given.count(name => name.size == 2) == 52 * 63 - 5
  expect not given.any(name => name is "as" | "if" | "in" | "is" | "or")
}

type Small = Size where it <= 3
data Sample { kept_letter: Small?, uses: Small, reach: List<Small> }

test "a name is passed over only for a neighbor that's kept or at least as busy" (
  samples: List<Sample>,
) {
  variables = samples.map(sample => Request {
    spelling: if sample.kept_letter is some(at) { "abcd"[at..at + 1] } else { "original" },
    is_kept: sample.kept_letter is not none,
    uses: sample.uses,
    reach: sample.reach.map(scope => Site.scope(scope)),
  })

  given = Names.assign(variables).given
  for id, variable in variables {
    if variable.is_kept {
      expect given[id] == variable.spelling
      continue
    }

    var blocked = Set<Text>()
    for other_id, other in variables {
      if other_id == id or not other.reach.any(scope => variable.reach.has(scope)) { continue }
      expect given[other_id] != given[id]
      if other.is_kept or other.uses >= variable.uses { blocked.add(given[other_id]) }
    }

    for letter in "abcdefghijklmnopqrstuvwxyz".chars {
      if given[id] == "{letter}" { break }
      expect blocked.has("{letter}")
    }
  }
}
