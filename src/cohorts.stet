// Riders are kept in cohorts, each of which is small enough for one core to work on in its cache.
import ./fares { Trip, Trips }

pub const cohort_size = 4096

// A trip's minute is in the high 16 bits, then its first zone, and then its last.
pub type PackedTrip = u32

pub fn pack(trip: Trip) -> PackedTrip {
  (u32(trip.minute) << 16) | (u32(trip.from_zone) << 8) | u32(trip.to_zone)
}

pub fn unpack(trip: PackedTrip) -> Trip {
  Trip { minute: u16(trip >> 16), from_zone: u8.wrap(trip >> 8), to_zone: u8.wrap(trip) }
}

// Up to `cohort_size` riders, who are called its members. `groups` has each one's position in the
// month's groups, and `ends` has where each one's trips end.
pub data Cohort { groups: List<u32> = [], ends: List<Size> = [], trips: List<PackedTrip> = [] }

pub fn Cohort.size(self) -> Size { @ends.size }

pub fn Cohort.packed_trips(self, member: Int) -> [PackedTrip] {
  @trips[if member == 0 { 0 } else { @ends[member - 1] }..@ends[member]]
}

pub fn Cohort.trips_of(self, member: Int) -> Trips { @packed_trips(member).map(unpack) }

pub fn Cohort.add_member(edit self, group: u32, trips: [PackedTrip]) {
  @groups.push(group)
  @trips.extend(trips)
  @ends.push(@trips.size)
}

test "a trip survives packing" (trip: Trip) { expect unpack(pack(trip)) == trip }
