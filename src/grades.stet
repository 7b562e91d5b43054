// Turns a share of on-time minutes into a grade.

pub type Percent = Decimal(2) where 0 <= it <= 100

pub data Grade { name: Text, min_percent: Percent }

// The grades go from best to worst, and `pass_percent` is the threshold of the lowest that passes.
pub type Scale { pub readonly grades: List<Grade>, pub readonly pass_percent: Percent }
  claim any grade in @grades { grade.min_percent == 0 }
  claim every i in 0..@grades.size {
    every j in i + 1..@grades.size { @grades[i].min_percent >= @grades[j].min_percent }
  }

pub type ScaleProblem = repeated_name | repeated_threshold | no_lowest_grade | unknown_passing_grade

pub ScaleProblem is Shown {
  fn text(self) -> Text {
    match self {
      :repeated_name => "two grades have the same name"
      :repeated_threshold => "two grades have the same min_percent"
      :no_lowest_grade => "the lowest grade must have a min_percent of 0"
      :unknown_passing_grade => "passing_grade isn't one of the grades"
    }
  }
}

// The grades may be in any order.
pub fn Scale.new(grades: [Grade], passing_grade: Str) -> Scale fails ScaleProblem {
  claim if succeeds { is_permutation(result.grades, grades) }
  claim if succeeds {
    any grade in grades {
      grade.name == passing_grade and grade.min_percent == result.pass_percent
    }
  }

  if Set.of(grades.map(grade => grade.name)).size < grades.size { fail ScaleProblem.repeated_name }
  if Set.of(grades.map(grade => grade.min_percent.units)).size < grades.size {
    fail ScaleProblem.repeated_threshold
  }

  if not grades.any(grade => grade.min_percent == 0) { fail ScaleProblem.no_lowest_grade }
  passing = grades.first_where(grade => grade.name == passing_grade)
    else fail ScaleProblem.unknown_passing_grade
  Scale {
    grades: grades.sorted_by(grade => -grade.min_percent.units),
    pass_percent: passing.min_percent,
  }
}

pub data Score { percent: Percent, grade: Text, passes: Bool }

// Whether `on_time` out of `graded` reaches the threshold, in exact arithmetic.
pub spec fn meets(on_time: Int, graded: Int, threshold: Percent) -> Bool {
  on_time * 10_000 >= threshold.units * graded
}

pub fn Scale.score(self, on_time: Int, graded: Int) -> Score {
  require 0 <= on_time <= graded, graded > 0

  claim result.percent.units == on_time * 10_000 / graded
  claim result.passes == meets(on_time, graded, @pass_percent)
  claim any given in @grades {
    given.name == result.grade
      and meets(on_time, graded, given.min_percent)
      and every other in @grades {
        if meets(on_time, graded, other.min_percent) { other.min_percent <= given.min_percent }
      }
  }

  // Rounding down to a threshold's own places can't move a share across it.
  percent = Percent.units(10_000.mul_div(on_time, graded, :floor) else never)
  grade = @grades.first_where(grade => percent >= grade.min_percent) else never
  Score { percent, grade: grade.name, passes: percent >= @pass_percent }
}
