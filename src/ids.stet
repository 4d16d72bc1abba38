// Each kind of id has its own type, so that one can't be passed in place of another.
import server/row_ids { Id }
import ./access

pub type SiteId = Id<access.Sites>
pub type AccountId = Id<access.Accounts>
pub type TeamId = Id<access.Teams>
pub type RequestId = Id<access.Requests>
pub type LineId = Id<access.Lines>
pub type FlightId = Id<access.Flights>
pub type LoadId = Id<access.Loads>

// A migration adds this site. Every flight starts and ends there.
pub const station = SiteId(1)
