// Decides which of the buses that left a stop were of use for a journey.
import ./clock { Stretch }
import ./timeline { Bus, Timeline, has_bus_at }
import ./watching { covers, is_watched_throughout }

// One way that a route runs. A short turn, an express or the other direction has its own pattern.
pub data Pattern { id: Text, route: Text, stops: List<Text> }

pub data Journey { name: Text, from: Text, to: Text }

// Whether a bus that runs this whole pattern would make the journey.
pub fn Pattern.links(self, journey: Journey) -> Bool {
  claim result == any from in 0..@stops.size {
    @stops[from] == journey.from and any to in from + 1..@stops.size { @stops[to] == journey.to }
  }

  @stops.find(journey.from) is some(position) and @stops[position + 1..].has(journey.to)
}

// A bus that was seen to leave `stops[position]`, and went no further than `stops[last_position]`.
// These are positions and not names because a loop passes the same stop twice.
pub data Departure { bus: Bus, stops: Frozen<List<Text>>, position: Size, last_position: Size }
  where position <= last_position < stops.size

pub spec fn Departure.carries(self, journey: Journey) -> Bool {
  @stops[@position] == journey.from
    and any later in @position + 1..@last_position + 1 { @stops[later] == journey.to }
}

pub fn Departure.serves(self, journey: Journey) -> Bool {
  claim result == @carries(journey)

  @stops[@position] == journey.from and @stops[@position + 1..=@last_position].has(journey.to)
}

// All that was observed at one stop.
pub data StopLog { departures: List<Departure> = [], watches: List<Stretch> = [] }

// Combines the buses of every route that serves the journey, which starts at this stop.
pub fn StopLog.timeline(self, journey: Journey) -> Timeline {
  claim every minute: Int {
    covers(result.watches, minute) == is_watched_throughout(@watches, minute)
  }

  claim every minute: Int {
    has_bus_at(result.buses, minute) == any departure in @departures {
      departure.bus.minute == minute and departure.carries(journey)
    }
  }

  claim result.buses.size == @departures.count(departure => departure.carries(journey))

  useful = @departures.filter(departure => departure.serves(journey))
  Timeline.new(useful.map(departure => departure.bus), @watches)
}

// The buses that a rider of the journey had to let go by.
pub fn StopLog.other_buses(self, journey: Journey) -> Timeline {
  others = @departures.filter(departure => not departure.serves(journey))
  Timeline.new(others.map(departure => departure.bus), @watches)
}
