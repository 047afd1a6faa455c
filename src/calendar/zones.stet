// Finds the time zone that a calendar's time is in.
import tzdata
import zone { Zone }

pub type Zones { home: Frozen<Zone>, by_name: Map<Text, Frozen<Zone>> }

// `home` is the user's own zone, which applies to a time that names none.
pub fn Zones.new(home: Zone) -> Zones { Zones { home: Frozen.of(home), by_name: Map() } }

pub fn Zones.find(edit self, name: Text?) -> Frozen<Zone>? {
  wanted = name else return @home
  if not @by_name.has(wanted) { @by_name[wanted] = Frozen.of(try tzdata.load(wanted)) }
  @by_name[wanted]
}
