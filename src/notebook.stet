// Lays the days before each sprouting side by side, and finds what they have in common. It reads
// only diaries and notes, and can't see a trigger.
import ./garden { Garden, Patch }
import ./plot { Place, patch_count }
import ./species { Species }
import ./spot { Event, Note }
import ./trigger { Condition }
import ./weather { Day, Light, Warmth, Water }

// Every trigger fits in this many days.
pub const days_compared = weather.settled_days

pub type Milestone = sprouted | swelled | split

// `before` has the last days that the seed went through, up to the morning of `day`.
pub data Record { day: Size, place: Place, before: List<Day> }

// If the event is this milestone, returns the day that its seed was sown.
table sown_if(milestone: Milestone, event: Event) -> Size? {
  :sprouted | :sprouted(sown)          => sown
  :swelled  | :stirred(sown, :swelled) => sown
  :split    | :stirred(sown, :split)   => sown
  _         | _                        => none
}

// Returns a record of each time that this species reached the milestone, newest first.
pub fn records(garden: Garden, kind: Species, milestone: Milestone) -> List<Record> {
  claim every record in result { really_happened(record, garden, kind, milestone) }

  // None is left out, and none is there twice.
  claim every place in 0..patch_count {
    every note in garden.patches[place].spots[Int(kind)].notes {
      if tells_of(note, milestone) {
        any record in result { record.place == place and record.day == note.day }
      }
    }
  }

  claim result.size == garden.patches.sum(patch => times_reached(patch, kind, milestone))
  claim every at in 1..result.size { result[at - 1].day >= result[at].day }

  var found = List<Record>()
  for place in 0..patch_count {
    invariant found.size
      == garden.patches[..place].sum(patch => times_reached(patch, kind, milestone))

    patch = garden.patches[place]
    for note in patch.spot(kind).notes {
      sown = sown_if(milestone, note.event) else continue
      first = max(sown, note.day - days_compared)
      found.push(Record { day: note.day, place, before: patch.diary[first..note.day] })
    }
  }

  found.sorted_by(record => -record.day)
}

// The record is of a noted event, and has its patch's last 21 days, or all since its seed fell.
spec fn really_happened(
  record: Record,
  garden: Garden,
  kind: Species,
  milestone: Milestone,
) -> Bool {
  patch = garden.patches[record.place]
  record.before.size <= record.day <= patch.diary.size
    and record.before == patch.diary[record.day - record.before.size..record.day]
    and any note in patch.spots[Int(kind)].notes {
      note.day == record.day
        and tells_of(note, milestone)
        and record.before.size == min(days_buried(note), 21)
    }
}

spec fn days_buried(note: Note) -> Int {
  match note.event {
    :sprouted(sown) | :stirred(sown, _) => note.day - sown
    else => 0
  }
}

spec fn times_reached(patch: Patch, kind: Species, milestone: Milestone) -> Int {
  patch.spots[Int(kind)].notes.count(note => tells_of(note, milestone))
}

spec fn tells_of(note: Note, milestone: Milestone) -> Bool {
  match milestone {
    :sprouted => note.event is :sprouted(_)
    :swelled => note.event is :stirred(_, :swelled)
    :split => note.event is :stirred(_, :split)
  }
}

// Returns what the records agree on about each day, oldest first, as far back as they all go.
pub fn shared(compared: [Record]) -> List<Condition> {
  claim every record in compared { result.size <= record.before.size }
  claim compared.is_empty() or any record in compared { result.size == record.before.size }
  claim every at in 0..result.size { is_common_ground(result[at], compared, result.size - at) }

  shortest = compared.min_by(record => record.before.size) else return []
  count = shortest.before.size
  List.filled_by(count, at => shared_on(compared, count - at))
}

fn shared_on(compared: [Record], back: Size) -> Condition {
  require compared.size > 0 and every record in compared { 1 <= back <= record.before.size }
  claim is_common_ground(result, compared, back)

  first = compared[0].days_back(back)
  has_one_warmth = compared.all(other => other.days_back(back).warmth == first.warmth)
  has_one_water = compared.all(other => other.days_back(back).water == first.water)
  has_one_light = compared.all(other => other.days_back(back).light == first.light)
  Condition {
    warmth: if has_one_warmth { first.warmth } else { none },
    water: if has_one_water { first.water } else { none },
    light: if has_one_light { first.light } else { none },
  }
}

fn Record.days_back(self, back: Size) -> Day { @before[@before.size - back] }

// The condition names a part of the day exactly when every record had it, that many days before.
spec fn is_common_ground(condition: Condition, compared: [Record], back: Int) -> Bool {
  every record in compared { 1 <= back <= record.before.size }
    and every warmth: Warmth {
      (condition.warmth == some(warmth))
        == every record in compared { record.before[record.before.size - back].warmth == warmth }
    }
    and every water: Water {
      (condition.water == some(water))
        == every record in compared { record.before[record.before.size - back].water == water }
    }
    and every light: Light {
      (condition.light == some(light))
        == every record in compared { record.before[record.before.size - back].light == light }
    }
}

pub data Stretch { condition: Condition, days: Size }

// Joins like days together, and drops those at the start that have nothing in common.
pub fn stretches(days: [Condition]) -> List<Stretch> {
  first = days.find_where(condition => condition != Condition {}) else return []
  days[first..]
    .chunks_by(condition => condition)
    .map(run => Stretch { condition: run[0], days: run.size })
}
