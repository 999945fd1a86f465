// Phrases that several screens share.
import locale

// As in "Friday, Mar 5 at 5:00 PM".
pub fn day_and_time(at: Moment) -> Text {
  day = "{locale.moment_date(at, :weekday)}, {locale.moment_date(at, :month_and_day)}"
  "{day} at {locale.moment_time(at)}"
}
