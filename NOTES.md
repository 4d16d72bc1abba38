# Notes

## Open questions about the spec
1. **Who pays for the rest of a flight that turned back?** The station pays for the leg that turned
   back, and for any flying that served no team. A team that was served on the same flight still
   pays for that, but never more than its trip would have cost alone.
2. **Does a team pay to move cargo to a depot?** Only if the coordinator planned to leave it there.
   If the pilot had to leave it short of the plan, that's free, or weather would make it pay twice.
3. **What does an allowance stop?** Only new bookings, once it's used up. A report is never refused
   over it, since the flying has happened, so a team can be overdrawn.
4. **Can a report be corrected?** The spec doesn't say, so a report is final. A coordinator can make
   up for wrong minutes by changing the allowance, and for wrong loads only by a new request.
5. **How do people and samples come home?** The spec only has cargo going to camps, so every request
   starts at the station and ends at a camp.

## Rules that must always hold
1. Cargo counts as delivered only at its requested camp, even if it was left at a depot on the way.
2. No cargo is lost or counted twice. All that a team asked for is delivered, booked on a flight, or
   open for booking at the place where it lies.
3. The teams' shares and the station's share add up exactly to the minutes flown, and no flight is
   billed twice.
4. Teams share a bill in proportion to what each one's trip would have cost alone.
5. Weather turnbacks never use up a team's allowance.
6. No flight is planned with more weight or more people than the plane can take.
7. A team sees and changes only its own cargo and hours, and a pilot only their own flights.
