// Works out which of a plan's journeys are graded together.
import ./service { Journey }

// A corridor as the plan lists it, with the names of its journeys.
pub data Corridor { name: Text, journeys: List<Text> = [] }

// A corridor, with the positions of its journeys among the plan's.
pub data Group { name: Text, members: List<Size> }

pub type CorridorProblem =
  | repeated_name(corridor: Text)
  | no_journeys(corridor: Text)
  | unknown_journey(corridor: Text, journey: Text)
  | ambiguous_journey(corridor: Text, journey: Text)
  | repeated_stops(corridor: Text, journey: Journey)

pub CorridorProblem is Shown {
  fn text(self) -> Text {
    match self {
      :repeated_name(corridor) => "two corridors have the name \"{corridor}\""
      :no_journeys(corridor) => "corridor \"{corridor}\": it has no journeys"
      :unknown_journey(corridor, name) => "corridor \"{corridor}\": there's no journey \"{name}\""
      :ambiguous_journey(corridor, name) =>
        "corridor \"{corridor}\": several journeys have the name \"{name}\""
      :repeated_stops(corridor, Journey { from, to, .. }) =>
        "corridor \"{corridor}\": two of its journeys go from \"{from}\" to \"{to}\""
    }
  }
}

// Whether the corridor has journeys, each name fits just one, and no two have the same stops.
spec fn Corridor.is_clear(self, journeys: [Journey]) -> Bool {
  @journeys.size > 0
    and every name in @journeys { journeys.count(journey => journey.name == name) == 1 }
    and every j in 0..@journeys.size {
      every i in 0..j { not share_stops(journeys, @journeys[i], @journeys[j]) }
    }
}

spec fn share_stops(journeys: [Journey], name: Str, other_name: Str) -> Bool {
  any one in journeys {
    one.name == name and any other in journeys {
      other.name == other_name and one.from == other.from and one.to == other.to
    }
  }
}

pub spec fn are_clear(corridors: [Corridor], journeys: [Journey]) -> Bool {
  every j, corridor in corridors {
    corridor.is_clear(journeys) and every i in 0..j { corridors[i].name != corridor.name }
  }
}

// Whether the group has the corridor's name, and its journeys in its order.
spec fn Group.stands_for(self, corridor: Corridor, journeys: [Journey]) -> Bool {
  @name == corridor.name and @members.size == corridor.journeys.size and every i, at in @members {
    at < journeys.size and journeys[at].name == corridor.journeys[i]
  }
}

// If no corridor is listed, each journey is one by itself.
pub fn groups(corridors: [Corridor], journeys: [Journey]) -> List<Group> fails CorridorProblem {
  claim succeeds == are_clear(corridors, journeys)
  claim if succeeds and corridors.is_empty() {
    result.size == journeys.size
      and every at, group in result { group.name == journeys[at].name and group.members == [at] }
  }

  claim if succeeds and not corridors.is_empty() {
    result.size == corridors.size
      and every at, group in result { group.stands_for(corridors[at], journeys) }
  }

  if corridors.is_empty() {
    return List.filled_by(journeys.size, at => Group { name: journeys[at].name, members: [at] })
  }

  var found = List<Group>()
  for corridor in corridors {
    if found.any(group => group.name == corridor.name) {
      fail CorridorProblem.repeated_name(corridor.name)
    }

    found.push(corridor.group(journeys))
  }

  found
}

fn Corridor.group(self, journeys: [Journey]) -> Group {
  claim succeeds == @is_clear(journeys)
  claim if succeeds { result.stands_for(self, journeys) }

  if @journeys.is_empty() { fail CorridorProblem.no_journeys(@name) }

  var members = List<Size>()
  for done, name in @journeys {
    invariant every i, member in members {
      member < journeys.size
        and every other in journeys { (other.name == @journeys[i]) == (other == journeys[member]) }
    }

    invariant every j in 0..done {
      every i in 0..j { not share_stops(journeys, @journeys[i], @journeys[j]) }
    }

    at = journeys.find_where(journey => journey.name == name)
      else fail CorridorProblem.unknown_journey(@name, name)
    if journeys.count(journey => journey.name == name) > 1 {
      fail CorridorProblem.ambiguous_journey(@name, name)
    }

    // Its riders would count twice.
    journey = journeys[at]
    if members.any(
      other => journeys[other].from == journey.from and journeys[other].to == journey.to
    ) {
      fail CorridorProblem.repeated_stops(@name, journey)
    }

    members.push(at)
  }

  Group { name: @name, members }
}
