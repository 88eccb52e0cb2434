// A fare policy as the agency writes it, and the tariff that it gives each group of riders.
import json { Json }
import ./fares { Price, Tariff }
import ./names { Name }

pub type Money = Decimal(2)

// A fare or a cap. In cents, it's a Price.
pub type Amount = Money where 0 <= it <= 100_000, "must be from 0.00 to 100000.00"

pub type Percent = Int where 0 <= it <= 100

pub data GroupTerms {
  discount_percent: Percent = 0,
  daily_cap: Amount? = none,
  weekly_cap: Amount? = none,
}

pub data Policy {
  name: Name,
  base_fare: Amount,
  zone_fare: Amount = 0,
  transfer_minutes: Size = 0,
  max_transfers: Size? = none,
  daily_cap: Amount? = none,
  weekly_cap: Amount? = none,
  groups: Map<Name, GroupTerms> = Map(),
}

Policy is Json

// An unknown field is refused, so that a misspelled cap can't pass for no cap.
pub fn parse(source: [u8]) -> Policy { json.decode_strict<Policy>(source) }

pub fn Policy.tariff(self, group: Name) -> Tariff {
  // Everyone's caps apply to each group, and so do the group's own.
  claim is_within(result.daily_cap, @daily_cap) and is_within(result.weekly_cap, @weekly_cap)
  claim if @groups.get(group) is some(own) {
    is_within(result.daily_cap, own.daily_cap) and is_within(result.weekly_cap, own.weekly_cap)
  }

  claim result.base_fare <= @base_fare.units and result.zone_fare <= @zone_fare.units
  claim result.transfer_minutes == @transfer_minutes and result.max_transfers == @max_transfers

  terms = @groups.get(group) else GroupTerms {}
  Tariff {
    base_fare: discounted(@base_fare, terms.discount_percent),
    zone_fare: discounted(@zone_fare, terms.discount_percent),
    transfer_minutes: @transfer_minutes,
    max_transfers: @max_transfers,
    daily_cap: lower_cap(@daily_cap, terms.daily_cap),
    weekly_cap: lower_cap(@weekly_cap, terms.weekly_cap),
  }
}

spec fn is_within(applied: Price?, stated: Amount?) -> Bool {
  if stated is some(cap) { applied is some(cents) and cents <= cap.units }
}

// A part of a cent goes to the rider.
fn discounted(price: Amount, discount: Percent) -> Price { price.units * (100 - discount) / 100 }

fn lower_cap(first: Amount?, second: Amount?) -> Price? {
  cap = if first is some(a) and second is some(b) { min(a, b) } else { try (first else second) }
  cap.units
}
