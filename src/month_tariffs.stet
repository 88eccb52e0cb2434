// A policy's terms for each of one month's groups. They're worked out once, so that the fast replay
// can find a rider's by the position of their group, and not by its name.
import ./fares { Minute, Price, Tariff }
import ./passes { Offer }
import ./policies { Policy }
import ./ridership { Ridership }

// Each list is in the order of the month's groups.
pub data Tariffs {
  by_group: List<Tariff>,
  offers: List<List<Offer>> = [],  // empty if the policy has no passes
  min_savings: List<Price> = [],   // empty if any saving will do
  month_start: Minute,
}

pub fn Tariffs.has_passes(self) -> Bool { not @offers.is_empty() }

pub fn Tariffs.offers_to(self, group: Size) -> [Offer] {
  if group < @offers.size { @offers[group] } else { [] }
}

pub fn Tariffs.min_saving(self, group: Size) -> Price {
  if group < @min_savings.size { @min_savings[group] } else { 0 }
}

pub fn Tariffs.new(month: Ridership, policy: Policy) -> Tariffs {
  claim are_tariffs_of(result, month, policy)

  Tariffs {
    by_group: month.groups.map(group => policy.tariff(group)),
    offers: if policy.passes.is_empty() {
      []
    } else {
      month.groups.map(group => policy.offers(group))
    },
    min_savings: if policy.may_skip_passes() {
      month.groups.map(group => policy.min_saving(group))
    } else {
      []
    },
    month_start: month.month_start,
  }
}

pub spec fn are_tariffs_of(given: Tariffs, month: Ridership, policy: Policy) -> Bool {
  given.month_start == month.month_start
    and given.by_group.size == month.groups.size
    and every g, name in month.groups {
      given.by_group[g] == policy.tariff(name)
        and given.offers_to(g) == policy.open_offers(name)
        and (policy.passes.is_empty() or given.min_saving(g) == policy.min_saving(name))
    }
}

pub spec fn are_tariffs_of_each(by_policy: [Tariffs], month: Ridership, all: [Policy]) -> Bool {
  by_policy.size == all.size
    and every p, policy in all { are_tariffs_of(by_policy[p], month, policy) }
}
