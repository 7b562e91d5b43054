// Grades bus journeys against a promise of frequent service. This is all that another project sees.
pub module

import csv
import json
import ./src/assess
import ./src/card
import ./src/clock
import ./src/corridors
import ./src/gaps
import ./src/grades
import ./src/input
import ./src/plan
import ./src/service
import ./src/spacing
import ./src/strays
import ./src/survey
import ./src/tally
import ./src/timeline
import ./src/traffic
import ./src/trips

// Grades each period of each of the plan's journeys.
pub fn study(plan: Plan, survey: Survey) -> List<JourneyReport> fails SkipProblem | SurveyProblem {
  assess.study(plan, survey)
}

// Gives each of the plan's corridors a card.
pub fn cards(plan: Plan, survey: Survey) -> List<Card>
    fails SkipProblem | CorridorProblem | SurveyProblem {
  card.cards(plan, survey)
}

// Counts the rows that are dated before the plan's first date or after its last, if there are any.
pub fn outside_study(plan: Plan, stop_times: [StopTime]) -> Strays? {
  strays.among(stop_times, plan.dates)
}

// These read the text of the three files that README.md describes.
pub fn read_plan(text: Str) -> (Plan, List<Pattern>)
    fails ScaleProblem | SkipProblem | CorridorProblem | json.Error {
  input.read_plan(text)
}

pub fn read_stop_times(text: Str) -> List<StopTime>
    fails csv.ParseError | csv.RecordError | ColumnProblem | LineBreakProblem {
  input.read_stop_times(text)
}

pub fn read_watches(text: Str) -> List<Watch>
    fails csv.ParseError | csv.RecordError | ColumnProblem | LineBreakProblem {
  input.read_watches(text)
}

// Returns the minute that `Timeline.wait_at` takes.
pub fn at(date: ServiceDate, clock_time: ClockTime) -> Minute { clock.at(date, clock_time) }

// Times.
pub type ClockTime = clock.ClockTime
pub type ExactTime = clock.ExactTime
pub type Minute = clock.Minute
pub type Second = clock.Second
pub type ServiceDate = clock.ServiceDate
pub type Span = clock.Span
pub type Stretch = clock.Stretch

// What to grade, and by which standard.
pub type Corridor = corridors.Corridor
pub type Dates = plan.Dates
pub type Grade = grades.Grade
pub type Journey = service.Journey
pub type MinuteCount = plan.MinuteCount
pub type Percent = grades.Percent
pub type Period = plan.Period
pub type Plan = plan.Plan
pub type Promise = tally.Promise
pub type Scale = grades.Scale
pub type Standard = plan.Standard
pub type Weekday = plan.Weekday

// What was observed.
pub type Bus = timeline.Bus
pub type Departure = service.Departure
pub type Pattern = service.Pattern
pub type Run = timeline.Run
pub type StopLog = service.StopLog
pub type StopTime = trips.StopTime
pub type Survey = survey.Survey
pub type Timeline = timeline.Timeline
pub type Watch = survey.Watch

// What was found.
pub type AverageWait = tally.AverageWait
pub type Bunch = spacing.Bunch
pub type BusCounts = traffic.BusCounts
pub type Card = card.Card
pub type CardVerdict = card.CardVerdict
pub type DayGrade = card.DayGrade
pub type Edge = gaps.Edge
pub type Finding = assess.Finding
pub type Gap = gaps.Gap
pub type JourneyGrade = card.JourneyGrade
pub type JourneyReport = assess.JourneyReport
pub type PeriodReport = assess.PeriodReport
pub type Score = grades.Score
pub type Strays = strays.Strays
pub type Tally = tally.Tally
pub type Tenths = tally.Tenths
pub type Verdict = assess.Verdict
pub type Wait = timeline.Wait

// Why the data was refused.
pub type ColumnProblem = input.ColumnProblem
pub type CorridorProblem = corridors.CorridorProblem
pub type LineBreakProblem = input.LineBreakProblem
pub type ScaleProblem = grades.ScaleProblem
pub type Sighting = trips.Sighting
pub type SkipProblem = plan.SkipProblem
pub type SurveyProblem = survey.SurveyProblem
pub type TripProblem = trips.TripProblem
