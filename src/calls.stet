// A call, and how it's put together from what was posted about it.
import json { Json }
import ./names { Booking, Name, Team }

// One agent's time on a call.
pub data Leg { agent: Name, team: Team, started_at: Moment, ended_at: Moment }
  where started_at <= ended_at, "can't end before it starts",
    ended_at - started_at <= 24h, "can't last more than a day"

pub Leg is Json

// What has been posted about one call.
pub data Posted { first_leg: Leg, booking: Booking? }
