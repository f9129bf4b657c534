// The date where the depot is.
import locale
import time { Date }

pub fn local_date() -> Date { locale.local_date(Clock.now()) else time.date(Clock.now()) }
