// A fare policy as the agency writes it, and the tariff that it gives each group of riders.
import json { Json }
import ./fares { Price, Tariff }
import ./names { Name }

pub type Money = Decimal(2)

// A fare or a cap. In cents, it's a Price.
pub type Amount = Money where 0 <= it <= 100_000, "must be from 0.00 to 100000.00"

pub type Percent = Int where 0 <= it <= 100

pub data GroupTerms {
  discount_percent: Percent = 0,
  daily_cap: Amount? = none,
  weekly_cap: Amount? = none,
  monthly_cap: Amount? = none,
}

pub data Policy {
  name: Name,
  base_fare: Amount,
  zone_fare: Amount = 0,
  transfer_minutes: Size = 0,
  max_transfers: Size? = none,
  daily_cap: Amount? = none,
  weekly_cap: Amount? = none,
  monthly_cap: Amount? = none,
  groups: Map<Name, GroupTerms> = Map(),

  // Only the search gives the lead-in a base fare of its own, to bound what other fares bring in.
  lead_in_fare: Amount? = none,
}

Policy is Json { skip lead_in_fare }

// An unknown field is refused, so that a misspelled cap can't pass for no cap.
pub fn parse(source: [u8]) -> Policy { json.decode_strict<Policy>(source) }

pub fn Policy.tariff(self, group: Name) -> Tariff {
  spec own = @groups.get(group)

  // Everyone's caps apply to each group, and so do the group's own. No other cap does.
  claim is_lowest_of(result.daily_cap, @daily_cap, own?.daily_cap)
  claim is_lowest_of(result.weekly_cap, @weekly_cap, own?.weekly_cap)
  claim is_lowest_of(result.monthly_cap, @monthly_cap, own?.monthly_cap)

  // Each fare has the group's discount taken off, and is rounded down to a cent.
  spec percent_paid = 100 - (own?.discount_percent else 0)
  claim is_share_of(result.base_fare, @base_fare, percent_paid)
  claim is_share_of(result.zone_fare, @zone_fare, percent_paid)
  claim is_share_of(result.lead_in_base(), @lead_in_fare else @base_fare, percent_paid)

  // Being in a group never makes a fare higher.
  claim result.base_fare <= @base_fare.units and result.zone_fare <= @zone_fare.units
  claim result.transfer_minutes == @transfer_minutes and result.max_transfers == @max_transfers

  terms = @groups.get(group) else GroupTerms {}
  Tariff {
    base_fare: discounted(@base_fare, terms.discount_percent),
    zone_fare: discounted(@zone_fare, terms.discount_percent),
    transfer_minutes: @transfer_minutes,
    max_transfers: @max_transfers,
    daily_cap: lower_cap(@daily_cap, terms.daily_cap),
    weekly_cap: lower_cap(@weekly_cap, terms.weekly_cap),
    monthly_cap: lower_cap(@monthly_cap, terms.monthly_cap),
    lead_in_fare: @lead_in_fare.map(fare => discounted(fare, terms.discount_percent)),
  }
}

pub fn Policy.has_weekly_cap(self) -> Bool {
  @weekly_cap is not none or @groups.any((_, terms) => terms.weekly_cap is not none)
}

spec fn is_within(applied: Price?, stated: Amount?) -> Bool {
  if stated is some(cap) { applied is some(cents) and cents <= cap.units }
}

spec fn is_lowest_of(applied: Price?, first: Amount?, second: Amount?) -> Bool {
  is_within(applied, first)
    and is_within(applied, second)
    and if applied is some(cents) {
      (first is some(a) and cents == a.units) or (second is some(b) and cents == b.units)
    }
}

spec fn is_share_of(cents: Int, stated: Amount, percent: Int) -> Bool {
  100 * cents <= stated.units * percent < 100 * (cents + 1)
}

// A part of a cent goes to the rider.
fn discounted(price: Amount, discount: Percent) -> Price { price.units * (100 - discount) / 100 }

fn lower_cap(first: Amount?, second: Amount?) -> Price? {
  cap = if first is some(a) and second is some(b) { min(a, b) } else { try (first else second) }
  cap.units
}
