// A turnback can shorten one team's trip alone, which would move part of the bill onto the others.
// So after one, no team pays more than its share of the same landings in fair weather.
import ./bill_rules as rules
import ./chart { longest_trip }
import ./manifest { max_loads }
import ./prices { Prices }
import ./trip { max_legs }

// Lowers `minutes` until dividing them puts no team over its fair-weather share, and no further.
pub fn limit(minutes: Int, as_flown: Prices, fair: Prices) -> Int {
  proved require as_flown.is_in_range() and fair.is_in_range()
  proved require as_flown.solo_times.size == fair.solo_times.size

  claim never panics
  claim min(minutes, 0) <= result
  claim rules.is_lowered_to_fair_shares(result, minutes, as_flown.times(), fair.times())

  var lowered = minutes
  for at in 0..as_flown.solo_times.size {
    lowered = min(lowered, limit_for_team(at, as_flown, fair))
  }

  lowered
}

// The most minutes that can be divided without putting this team over its fair-weather share.
fn limit_for_team(at: Size, as_flown: Prices, fair: Prices) -> Int {
  proved require as_flown.is_in_range() and fair.is_in_range()
  proved require at < as_flown.solo_times.size == fair.solo_times.size

  claim never panics
  claim result >= 0
  claim every minutes: Int {
    rules.is_within_fair_share(minutes, at, as_flown.times(), fair.times()) == (minutes <= result)
  }

  (all_alone, fair_alone) = (as_flown.solo_times.sum(), fair.solo_times.sum())
  fair_bill = min(fair.joint_time, fair_alone)
  spec longest = longest_trip(max_legs)
  prove 0 < all_alone <= max_loads * longest and 0 < fair_alone <= max_loads * longest
  prove 0 < fair_bill * fair.solo_times[at] <= longest * longest
  fair_bill * fair.solo_times[at] * all_alone / (as_flown.solo_times[at] * fair_alone)
}
