// The family that's open.
import locale
import time
import ../rules/album { Album }
import ../rules/calendar { Day }
import ../rules/invented { invented_family }

pub var today: Day = calendar.day_from(locale.local_date(Clock.now()) else time.date(Clock.now()))

pub live family = invented_family
pub live album = Album.of(@family, @today)
