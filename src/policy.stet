// What the marketplace's operator decides.
import json { Json }

pub type DealCount = Int where 0 <= it <= 100
pub type DailyDeals = Int where 1 <= it <= 2_400
pub const max_look_back_days = 90
pub type LookBackDays = Int where 1 <= it <= max_look_back_days

// A product may forget what's older than the longest look-back period, so this can't be longer.
pub type ListedDays = Int where 0 <= it <= max_look_back_days

pub type Percent = Int where 0 <= it <= 99

// A name that can stand in a path as it is, and has only one spelling.
pub type CategoryName = Text
  where 1 <= it.size <= 64 and it.bytes.all(c => c is 'a'..='z' | '0'..='9' | '-')

pub data Category is Json { deals_per_hour: DealCount, min_discount_percent: Percent = 0 }

pub data Policy is Json {
  look_back_days: LookBackDays,
  deals_per_hour: DealCount,
  min_listed_days: ListedDays = 0,
  seller_deals_per_day: DailyDeals = 2_400,
}

pub const first_policy = Policy { look_back_days: 30, deals_per_hour: 4 }
