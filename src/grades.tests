fn grade(name: Str, min_percent: Percent) -> Grade { Grade { name, min_percent } }

fn letters() -> Scale {
  Scale.new([grade("F", 0), grade("A", 95), grade("B", 87.5)], "B")
}

test "a share that's exactly on a threshold earns that grade" {
  expect letters().score(19, 20) == Score { percent: 95, grade: "A", passes: true }
  expect letters().score(7, 8) == Score { percent: 87.5, grade: "B", passes: true }
  expect letters().score(0, 8) == Score { percent: 0, grade: "F", passes: false }
}

test "a share just under a threshold isn't rounded up to it" {
  expect letters().score(949_999, 1_000_000) == Score { percent: 94.99, grade: "B", passes: true }
  expect letters().score(874_999, 1_000_000) == Score { percent: 87.49, grade: "F", passes: false }
}

test "a scale has to give every share exactly one grade" {
  expect Scale.new([], "A") fails :no_lowest_grade
  expect Scale.new([grade("A", 90)], "A") fails :no_lowest_grade
  expect Scale.new([grade("A", 90), grade("A", 0)], "A") fails :repeated_name
  expect Scale.new([grade("A", 0), grade("F", 0)], "A") fails :repeated_threshold
  expect Scale.new([grade("A", 90), grade("F", 0)], "B") fails :unknown_passing_grade
}
