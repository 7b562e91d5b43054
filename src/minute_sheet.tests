import server/scenarios
import ./input
import ./study_files { Study, journey, on_machine, regular_buses }

test "the sheet keeps a spreadsheet from running a name, and the other outputs show it as given"
    with scenarios {
  on_machine(() => {
    names = ["=1+1", "@home", "-1 Express", "Out, fast"]
    study = Study { journeys: names.map(name => journey(name, "A", "C")), rows: regular_buses() }
    for name in names {
      expect study.report().contains("\n{name}: A to C, ")
      expect study.run("--cards").stdout.lines().has("{name}: grade A, 100.00% on time. Passes.")
    }

    rows = study.run("--minutes").stdout.lines()
    expect rows[1] == `"'=1+1","AM","2027-01-18","07:00","on_time","0",""`
    expect rows[61] == `"'@home","AM","2027-01-18","07:00","on_time","0",""`
    expect rows[121] == `"'-1 Express","AM","2027-01-18","07:00","on_time","0",""`
    expect rows[181] == `"Out, fast",AM,2027-01-18,07:00,on_time,0,`
  })
}

test "the sheet has no row if a later journey is refused, even one that the survey hasn't checked" {
  journeys = [journey("Out", "A", "C"), journey("Lost", "A", "Z")]
  (plan, patterns) = input.read_plan(Study { journeys }.plan_json())
  survey = Survey.new(patterns, [], [])
  var sheet = List<u8>()
  expect write(plan, survey, piece => sheet.extend(piece)) fails :unlinked_journey(_)
  expect sheet.is_empty()
}
