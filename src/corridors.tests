import server/scenarios
import ./study_files { Study, elm_corridor, on_machine, refusal }

const journeys: List<Journey> = [
  Journey { name: "Out", from: "A", to: "C" },
  Journey { name: "In", from: "C", to: "A" },
  Journey { name: "Hop", from: "A", to: "B" },
  Journey { name: "Last leg", from: "B", to: "C" },
  Journey { name: "Work", from: "A", to: "C" },
  Journey { name: "Twin", from: "B", to: "A" },
  Journey { name: "Twin", from: "C", to: "B" },
]

fn corridor(name: Str, names: [Text]) -> Corridor { Corridor { name, journeys: names } }

fn problem(corridors: [Corridor]) -> Text {
  _ = groups(corridors, journeys) catch e { return "{e}" }
  "none"
}

test "corridors keep their order and their journeys', and may share a journey" {
  listed = [corridor("Oak", ["In", "Out"]), corridor("Elm", ["Last leg", "Out", "Hop"])]
  expect groups(listed, journeys)
    == [Group { name: "Oak", members: [1, 0] }, Group { name: "Elm", members: [3, 0, 2] }]
}

test "with no corridor listed, each journey is one by itself, even if two share a name" {
  expect groups([], journeys[4..]) == [
    Group { name: "Work", members: [0] },
    Group { name: "Twin", members: [1] },
    Group { name: "Twin", members: [2] },
  ]
}

test "a corridor that's unclear is named" {
  oak = corridor("Oak", ["In"])
  expect problem([oak, corridor("Elm", ["Out"]), oak]) == `two corridors have the name "Oak"`
  expect problem([oak, corridor("Elm", [])]) == `corridor "Elm": it has no journeys`
  expect problem([oak, corridor("Elm", ["Out", "in"])]) == `corridor "Elm": there's no journey "in"`
  expect problem([oak, corridor("Elm", ["Twin"])])
    == `corridor "Elm": several journeys have the name "Twin"`
  expect problem([oak, corridor("Elm", ["Out", "In", each("Out", "Work")])])
    == `corridor "Elm": two of its journeys go from "A" to "C"`
}

test "a plan with an unclear corridor is refused" with scenarios {
  on_machine(() => {
    (settings, message) = each(
      (elm_corridor("['Up']"), `there's no journey "Up"`),
      (elm_corridor("['Out', 'Out']"), `two of its journeys go from "A" to "C"`),
      (elm_corridor("[]"), "it has no journeys"),
      ("'corridors': [\{ 'name': 'Elm' }],", "it has no journeys"),
    )
    study = Study { settings }
    expect study.run(each("", "--minutes", "--cards"))
      == refusal("plan: corridor \"Elm\": {message}")
  })
}
