// Rounds the teams' parts of a bill to whole minutes.
import json { Json }
import sql { Row }
import ./bill_rules as rules
import ./ids { TeamId }

pub data Share { team_id: TeamId, solo_minutes: Int, minutes: Int }
pub Share is Json
pub Share is Row

type WholeMinutes = Decimal(0)

// Minutes that are left over from rounding go to the shares that lost the most by it.
pub fn split(minutes: Int, teams: [TeamId], solo_times: [Int]) -> List<Share> {
  proved require 0 < teams.size == solo_times.size and every solo in solo_times { solo > 0 }

  spec all_alone = solo_times.sum()
  claim never panics
  claim result.map(share => share.team_id) == teams
  claim result.map(share => share.solo_minutes) == solo_times
  claim result.sum(share => share.minutes) == minutes
  claim result.sum(share => share.solo_minutes) == all_alone
  claim every share in result {
    rules.is_proportional(share.minutes, share.solo_minutes, minutes, all_alone)
  }

  claim every share in result { minutes < 0 or share.minutes >= 0 }
  claim every share in result {
    not 0 <= minutes <= all_alone or share.minutes <= share.solo_minutes
  }

  parts = WholeMinutes.units(minutes).split_by_weights(solo_times)
    else panic("a trip away from the station takes some time")
  List.filled_by(teams.size, at => Share {
    team_id: teams[at],
    solo_minutes: solo_times[at],
    minutes: parts[at].units,
  })
}

// Rounding adds less than a minute to a part that's within its fair-weather share.
pub proof fn rounds_up_at_most(
  charged: Int,
  shares: [Share],
  as_flown: rules.Times,
  fair: rules.Times,
) {
  require shares.map(share => share.solo_minutes) == as_flown.solo
  require as_flown.solo.sum() > 0 and fair.solo.sum() > 0
  require rules.is_within_fair_shares(charged, as_flown, fair)
  require every share in shares {
    rules.is_proportional(share.minutes, share.solo_minutes, charged, as_flown.solo.sum())
  }

  claim every at, share in shares {
    rules.is_at_most_rounded_up(share.minutes, rules.fair_share(at, fair))
  }
}
