// Helpers that run the readers on a few rows, for a town in London.
import /src/bill { Lamp }
import /src/dimming { Schedule }
import /src/outages { Outage }
import /src/samples { london }
import /src/zone { Zone }
import ./lamps_file { read_lamps }
import ./outages_file { read_outages }
import ./refits_file { read_refits }
import ./schedules_file { read_schedules }

// Returns the message that a reader fails with, or else "accepted".
pub fn mistake_in<T: Owned, E: Shown>(reader: fn() -> T fails E) -> Text {
  _ = reader() catch mistake { return "{mistake}" }
  "accepted"
}

fn london_zone() -> Zone { Zone.new(london(), none) }

pub fn schedules_of(rows: Str) -> Map<Text, Schedule> {
  read_schedules("schedule,from,to,percent\n{rows}")
}

pub fn just_night() -> Map<Text, Schedule> { schedules_of("night,23:00,05:00,50") }

pub fn lamps_of(rows: Str) -> Map<Text, Lamp> {
  read_lamps("lamp,latitude,longitude,watts,schedule\n{rows}", just_night())
}

// Reads a whole file for the lamps a and b, and returns the outages of a.
pub fn outages_in(text: Str, zone: Zone = london_zone()) -> List<Outage> {
  var lamps = lamps_of("a,0,0,1,\nb,0,0,1,")
  read_outages(text, zone, edit lamps)
  lamps["a"].outages
}

pub fn outages_of(rows: Str, zone: Zone = london_zone()) -> List<Outage> {
  outages_in("lamp,start,end\n{rows}", zone)
}

// The lamp a has 70 watts at first, and b is yet to be installed.
pub fn refitted(rows: Str, zone: Zone = london_zone()) -> Map<Text, Lamp> {
  var lamps = lamps_of("a,0,0,70,\nb,0,0,none,")
  read_refits("lamp,at,watts,schedule\n{rows}", zone, just_night(), edit lamps)
  lamps
}
