// A generated street: what its buses really did, and the CSV files that its observers hand in.
// It has loops, journeys that start partway along a pattern, and trip names that recur each date.
import ./sketch { Early, Length }

// Each letter is a stop.
pub table Course | route: Str | stops: Str {
  local          | "14"       | "ABCD"
  short          | "14"       | "AB"
  back           | "14"       | "DCBA"
  express        | "X"        | "EAC"
  clover         | "7"        | "ABACAD"
  spur           | "9"        | "ABCBD"
}

pub fn Course.stop(self, position: Int) -> Str { @stops[position..position + 1] }

// Days are counted from Friday 2027-01-08, and minutes from its start. Everything happens from
// 23:30 on, so that it runs across midnight.
pub type Day = Int where 0 <= it <= 2
type Position = Int where 0 <= it <= 5

pub const evening = 23 * 60 + 30

pub fn date_text(day: Int) -> Text { "2027-01-{(8 + day).zero_pad(2)}" }

pub fn time_text(minutes: Int) -> Text {
  "{(minutes / 60).zero_pad(2)}:{(minutes % 60).zero_pad(2)}"
}

// One run of a bus, which takes two minutes from each stop to the next.
data Run {
  course: Course,
  day: Day,
  start: Early,
  turns_back_at: Position?,
  missed: List<Position>,  // Nobody recorded these calls.
  is_noted_early: Bool,    // The turn-back is on the first row, and not on the last.
  is_recorded_twice: Bool,
  uses_calendar_date: Bool,  // If it starts after midnight, it's written under the next date.
}

fn Run.days_on(self) -> Int {
  if @uses_calendar_date { (evening + @start) / 1440 } else { 0 }
}

fn Run.written_day(self) -> Int { @day + @days_on() }

fn Run.time_at(self, position: Int) -> Int { evening + @start + 2 * position }

fn Run.end(self) -> Int { min(@turns_back_at else 5, @course.stops.size - 1) }

fn Run.recorded(self) -> List<Int> {
  List.filled_by(@end() + 1, i => i).filter(i => not @missed.any(missed => missed == i))
}

// A row names a stop and not a visit, so the bus is only credited with the earliest that fits.
fn Run.credited_end(self) -> Int {
  if @turns_back_at is none { return @end() }

  var position = @recorded().last() else 0
  while @course.stop(position) != @course.stop(@end()) { position += 1 }
  position
}

// Returns each row with its stop.
fn Run.rows(self, trip: Str) -> List<(Text, Text)> {
  var rows = List<(Text, Text)>()
  recorded = @recorded()
  for i, position in recorded {
    stop = @course.stop(position)
    visit = if @course.stops.count(stop) > 1 {
      "{@course.stops[..=position].count(stop)}"
    } else {
      ""
    }

    has_note = @turns_back_at is not none
      and i == if @is_noted_early { 0 } else { recorded.size - 1 }
    time = time_text(@time_at(position) - @days_on() * 1440)
    row = "{date_text(@written_day())},{time},{stop},{trip},{@course.name},{visit}"
    rows.push((stop, "{row},{if has_note { @course.stop(@end()) } else { "" }}\n"))
    if @is_recorded_twice { rows.push((stop, "{row},\n")) }
  }

  rows
}

type Post = a | b | c | everywhere

// A watch is written on the date that the evening began, or else on the date that it began itself.
data Shift { post: Post, day: Day, start: Early, length: Length, uses_calendar_date: Bool }

fn Shift.stops(self) -> List<Text> {
  if @post is :everywhere { ["A", "B", "C"] } else { [@post.name.upper_ascii()] }
}

pub type RowOrder = by_trip | by_stop | by_stop_reversed

pub data Street { runs: List<Run>, shifts: List<Shift>, order: RowOrder }

fn Street.trip_name(self, i: Int) -> Text {
  prefix = if @runs[i].days_on() == 0 { "t" } else { "u" }
  "{prefix}{@runs[..i].count(earlier => earlier.day == @runs[i].day)}"
}

pub fn Street.stop_times_csv(self) -> Text {
  var rows = List<(Text, Text)>()
  for i, run in @runs { rows += run.rows(@trip_name(i)) }

  if @order is not :by_trip { rows.sort_by(row => row.0[..]) }
  if @order is :by_stop_reversed { rows.reverse() }
  "date,time,stop,trip,pattern,visit,last_stop\n" + rows.map(row => row.1).join("")
}

pub fn Street.watches_csv(self) -> Text {
  var text = "date,stop,from,to\n"
  for shift in @shifts {
    days_on = if shift.uses_calendar_date { (evening + shift.start) / 1440 } else { 0 }
    from = evening + shift.start - days_on * 1440
    hours = "{time_text(from)},{time_text(from + shift.length)}"
    for stop in shift.stops() { text += "{date_text(shift.day + days_on)},{stop},{hours}\n" }
  }

  text
}

// What a rider finds at a stop. The minutes of the useful buses are in order. `runs` says which run
// each of them was, `routes` its route, and `days` which day it's written under. Each other bus has
// its minute and day.
pub data Curb {
  useful: List<Int>,
  runs: List<Int>,
  routes: List<Text>,
  days: List<Int>,
  other: List<(Int, Int)>,
  watched: Set<Int>,
}

// `calls` are the minutes of all of its run's useful calls.
data UsefulBus { minute: Int, run: Int, route: Text, day: Int, calls: List<Int> }

// A bus with no earlier call has been away for longer than any study here lasts.
fn UsefulBus.minutes_away(self) -> Int {
  @minute - (@calls.filter(call => call < @minute).last() else -1_000_000)
}

// Works from the runs themselves, and never from their rows or their names.
pub fn Street.curb(self, from: Str, to: Str) -> Curb {
  var useful = List<UsefulBus>(), other = List<(Int, Int)>(), watched = Set<Int>()
  for i, run in @runs {
    var calls = List<Int>()
    day = run.written_day()
    for position in run.recorded() {
      if run.course.stop(position) != from { continue }
      minute = run.day * 1440 + run.time_at(position)
      goes_on = run.course.stops[position + 1..=run.credited_end()].contains(to)
      if goes_on { calls.push(minute) } else { other.push((minute, day)) }
    }

    useful += calls.map(minute => UsefulBus { minute, run: i, route: run.course.route, day, calls })
  }

  for shift in @shifts {
    if not shift.stops().has(from) { continue }
    for i in 0..shift.length { watched.add(shift.day * 1440 + evening + shift.start + i) }
  }

  useful.sort_by(bus => (bus.minute, -bus.minutes_away(), bus.route, bus.day, bus.calls))
  Curb {
    useful: useful.map(bus => bus.minute),
    runs: useful.map(bus => bus.run),
    routes: useful.map(bus => bus.route),
    days: useful.map(bus => bus.day),
    other: other.sorted(),
    watched,
  }
}
