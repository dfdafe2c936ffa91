// What a household says about itself, as it's sent, stored and shown.
import json { Json }
import sql { Row }
import time { Date }
import ./schedule { Nights }

type AvailableDates = List<Date> where it.size <= 366, "can't have more than 366 dates"

pub data Terms {
  is_ready: Bool,
  available_dates: AvailableDates,
  max_nights: Nights,  // How many nights it agrees to be without a home.
  own_nights: Nights,  // How many of those it can arrange without the guest apartment.
}

pub Terms is Json
pub Terms is Row
