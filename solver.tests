fn variances(given: [Variance], rules: [Rule]) -> List<Variance> {
  solution = solve(given, rules)
  List.filled_by(given.size, variable => solution.variance(variable))
}

test "directions flow along the rules, in whatever order those are listed" {
  rules = [Rule { target: 2, outer: 1, inner: 0 }, Rule { target: 1, outer: 0, inner: 0 }]
  expect variances([:consumed, :unused, :unused], rules) == [:consumed, :produced, :consumed]
}

test "a variable that only depends on itself stays unused" {
  expect variances([:both, :unused], [Rule { target: 1, outer: 0, inner: 1 }]) == [:both, :unused]
}

test "a loop that flips a used variable gives it both directions" {
  rules = [Rule { target: 1, outer: 0, inner: 1 }]
  expect variances([:consumed, :produced], rules) == [:consumed, :both]
}

test "a finding names the rule and the findings that led to it" {
  solution = solve([:produced, :consumed, :unused], [Rule { target: 2, outer: 1, inner: 0 }])
  expect solution.find(2, :produced) is none and solution.find(2, :consumed) == 2
  expect solution.findings[2].cause == Cause { rule: 0, outer: 1, inner: 0 }
  expect solution.findings[1] == Finding { variable: 1, direction: :consumed, cause: none }
}
