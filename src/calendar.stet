// The village's day, which decides which dates have passed.
import settings
import tzdata
import zone { Zone }
import ./schedule { Day }

pub fn zone_from_settings() -> Zone {
  name = Env.get("TIME_ZONE") else return Zone.new_utc()
  tzdata.load(name) else fail settings.invalid("TIME_ZONE", "isn't a name like America/Chicago")
}

pub fn today() -> Day {
  settings.Given<Zone>.get().to_local(Clock.now()).date.day_number()
}
