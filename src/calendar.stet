// The hours that sales are booked in. Turkey is three hours ahead of UTC all year, so its hours
// begin when UTC's do, and each of its days has 24.
import time

const utc_offset_minutes = 180

// Counts hours from the start of 1970, and covers every time that RFC 3339 can write.
pub type Hour = Int where -20_000_000 <= it <= 80_000_000

pub fn start_of(hour: Hour) -> Moment { Moment.from_seconds(hour * 3600) }

pub fn end_of(hour: Hour) -> Moment { Moment.from_seconds((hour + 1) * 3600) }

pub fn hour_of(moment: Moment) -> Hour {
  claim start_of(result) <= moment < end_of(result)

  Hour.of(moment.micros().floor_div(3_600_000_000)) else panic("the clock is out of range")
}

// Returns none unless `timestamp` is on the hour.
pub fn hour_starting(timestamp: time.Timestamp) -> Hour? {
  hour = hour_of(timestamp.moment())
  if time.Timestamp.of(start_of(hour)) == timestamp { hour } else { none }
}

// The hours of a day in Turkey.
pub fn hours_of(date: time.Date) -> List<Hour> {
  midnight = date.day_number() * 24 - utc_offset_minutes / 60
  List<Hour>.filled_by(24, i => midnight + i)
}

// The first hour of the day in Turkey that has `hour`.
pub fn midnight_of(hour: Hour) -> Int {
  claim result <= hour < result + 24 and (result + 3) % 24 == 0

  hour - (hour + utc_offset_minutes / 60).floor_mod(24)
}

pub type HourOfDay = Int where 0 <= it <= 23

pub type HoursOfDay = List<HourOfDay>
  where 1 <= it.size <= 24 and Set.of(it).size == it.size, "must be 1 to 24 different hours"

pub const all_day: HoursOfDay = List<HourOfDay>.filled_by(24, i => i)

// What a clock in Turkey shows as `hour` begins.
pub fn hour_of_day(hour: Hour) -> HourOfDay {
  claim result == (hour + 3).floor_mod(24)

  hour - midnight_of(hour)
}

// It adds the offset first, since a Timestamp can't be before the year 0, and Turkey's 0000-01-01
// begins before UTC's.
pub fn local_text(moment: Moment) -> Text {
  time.Timestamp.of(moment + 1m * utc_offset_minutes).text().replace("Z", "+03:00")
}

pub fn hour_text(hour: Hour) -> Text { local_text(start_of(hour)) }
