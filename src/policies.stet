// A fare policy as the agency writes it, and the tariff that it gives each group of riders.
import json { Json }
import ./fares { Price, Tariff }
import ./names { Name }
import ./passes { Offer, PassNumber, no_pass }

pub type Money = Decimal(2)

// A fare, a cap, or a pass's price or saving. In cents, it's a Price.
pub type Amount = Money where 0 <= it <= 100_000, "must be from 0.00 to 100000.00"

pub type Percent = Int where 0 <= it <= 100

pub data GroupTerms {
  discount_percent: Percent = 0,
  daily_cap: Amount? = none,
  weekly_cap: Amount? = none,
  monthly_cap: Amount? = none,
  min_pass_saving: Amount? = none,
}

// What reports call holding none.
pub const no_pass_name = "No pass"

pub type PassName = Name where it != no_pass_name, "can't be \"No pass\""

pub data Buyers { names: Set<Name> }

// A list may name a group twice, which a Set's own reader would refuse.
pub Buyers is StandIn {
  As = List<Name>
  rejection = "can't be empty"

  fn stand_in(self) -> List<Name> { @names.keys() }

  fn from_stand_in(take listed: List<Name>) -> Buyers? {
    if listed.is_empty() { none } else { Buyers { names: Set.of(listed) } }
  }
}

pub data Pass {
  name: PassName,
  price: Amount,
  boundaries: u8 = 255,  // No trip crosses more.
  groups: Buyers? = none,
}

Pass is Json { null_is_none = false }

pub fn Pass.is_open_to(self, group: Name) -> Bool {
  if @groups is some(buyers) { buyers.names.has(group) } else { true }
}

pub type Passes = List<Pass> where have_different_names(it), "two passes can't have the same name"

fn have_different_names(all: [Pass]) -> Bool { Set.of(all.map(pass => pass.name)).size == all.size }

pub data Policy {
  name: Name,
  base_fare: Amount,
  zone_fare: Amount = 0,
  transfer_minutes: Size = 0,
  max_transfers: Size? = none,
  daily_cap: Amount? = none,
  weekly_cap: Amount? = none,
  monthly_cap: Amount? = none,
  groups: Map<Name, GroupTerms> = Map(),
  passes: Passes = [],
  min_pass_saving: Amount = 0,

  // Only the search gives the lead-in a base fare of its own, to bound what other fares bring in.
  lead_in_fare: Amount? = none,
}

Policy is Json { skip lead_in_fare }

// An unknown field is refused, so that a misspelled cap can't pass for no cap.
pub fn parse(source: [u8]) -> Policy { json.decode_strict<Policy>(source) }

// Returns the group that one of `parse`'s failures is about. Its path won't do, since that keeps a
// name's escapes and cuts a long one short. So this takes the last group that begins before it.
pub fn group_of_mistake(source: [u8], mistake: json.Error) -> Text? {
  if not mistake.path.starts_with("groups.") { return none }
  before = source[..try mistake.offset].utf8_lossy()

  // The [] stands for the value that's wrong, since a name with no value would be left out.
  so_far = try json.complete_partial(before.trim_prefix("\u{feff}") + "[]")
  doc = json.parse_with(so_far, json.Options { allow_duplicates: true }) catch _ { return none }
  groups = doc.at("groups").entries() catch _ { return none }
  groups.last()?.name
}

pub fn Policy.tariff(self, group: Name) -> Tariff {
  spec own = @groups.get(group)

  // Everyone's caps apply to each group, and so do the group's own. No other cap does.
  claim is_lowest_of(result.daily_cap, @daily_cap, own?.daily_cap)
  claim is_lowest_of(result.weekly_cap, @weekly_cap, own?.weekly_cap)
  claim is_lowest_of(result.monthly_cap, @monthly_cap, own?.monthly_cap)

  // Each fare has the group's discount taken off, and is rounded down to a cent.
  spec percent_paid = 100 - (own?.discount_percent else 0)
  claim is_share_of(result.base_fare, @base_fare, percent_paid)
  claim is_share_of(result.zone_fare, @zone_fare, percent_paid)
  claim is_share_of(result.lead_in_base(), @lead_in_fare else @base_fare, percent_paid)

  // Only a pass covers any boundaries.
  claim result.covered == 0

  // Being in a group never makes a fare higher.
  claim result.base_fare <= @base_fare.units and result.zone_fare <= @zone_fare.units
  claim result.transfer_minutes == @transfer_minutes and result.max_transfers == @max_transfers

  terms = @groups.get(group) else GroupTerms {}
  Tariff {
    base_fare: discounted(@base_fare, terms.discount_percent),
    zone_fare: discounted(@zone_fare, terms.discount_percent),
    transfer_minutes: @transfer_minutes,
    max_transfers: @max_transfers,
    daily_cap: lower_cap(@daily_cap, terms.daily_cap),
    weekly_cap: lower_cap(@weekly_cap, terms.weekly_cap),
    monthly_cap: lower_cap(@monthly_cap, terms.monthly_cap),
    lead_in_fare: @lead_in_fare.map(fare => discounted(fare, terms.discount_percent)),
  }
}

pub fn Policy.pass(self, number: PassNumber) -> read Pass? {
  if number == no_pass { none } else { @passes[number - 1] }
}

// The passes that a group may buy, as they're listed.
pub fn Policy.offers(self, group: Name) -> List<Offer> {
  claim result == @open_offers(group)

  var offers = List<Offer>()
  for at, pass in @passes {
    if pass.is_open_to(group) {
      offers.push(Offer { pass: at + 1, price: pass.price.units, boundaries: pass.boundaries })
    }
  }

  offers
}

pub spec fn Policy.open_offers(self, group: Name) -> [Offer] {
  offers_among(@passes, group, @passes.size)
}

// The same, among the first `count` passes.
pub spec fn offers_among(all: [Pass], group: Name, count: Size) -> [Offer] {
  require count <= all.size

  if count == 0 { return [] }
  (earlier, pass) = (offers_among(all, group, count - 1), all[count - 1])
  if pass.groups is some(buyers) and not buyers.names.has(group) { return earlier }
  earlier + [Offer { pass: count, price: pass.price.units, boundaries: pass.boundaries }]
}

// The least that a pass has to save one of a group's riders. No discount applies to it.
pub fn Policy.min_saving(self, group: Name) -> Price {
  // A group's own replaces the policy's, whether it's higher or lower.
  spec own = @groups.get(group)?.min_pass_saving
  claim if own is some(stated) { result == stated.units } else { result == @min_pass_saving.units }

  (@groups.get(group)?.min_pass_saving else @min_pass_saving).units
}

// If this is false, every rider pays the least that's open to them.
pub fn Policy.may_skip_passes(self) -> Bool {
  claim result or @passes.is_empty() or every group: Name { @min_saving(group) == 0 }

  not @passes.is_empty()
    and (@min_pass_saving > 0 or @groups.any((_, terms) => (terms.min_pass_saving else 0) > 0))
}

// Each group that has terms or is listed for a pass.
pub fn Policy.named_groups(self) -> Set<Name> {
  var named = Set.of(@groups.keys())
  for pass in @passes {
    if pass.groups is some(buyers) { named.add_all(buyers.names) }
  }

  named
}

pub fn Policy.has_weekly_cap(self) -> Bool {
  @weekly_cap is not none or @groups.any((_, terms) => terms.weekly_cap is not none)
}

spec fn is_within(applied: Price?, stated: Amount?) -> Bool {
  if stated is some(cap) { applied is some(cents) and cents <= cap.units }
}

spec fn is_lowest_of(applied: Price?, first: Amount?, second: Amount?) -> Bool {
  is_within(applied, first)
    and is_within(applied, second)
    and if applied is some(cents) {
      (first is some(a) and cents == a.units) or (second is some(b) and cents == b.units)
    }
}

spec fn is_share_of(cents: Int, stated: Amount, percent: Int) -> Bool {
  100 * cents <= stated.units * percent < 100 * (cents + 1)
}

// A part of a cent goes to the rider.
fn discounted(price: Amount, discount: Percent) -> Price { price.units * (100 - discount) / 100 }

fn lower_cap(first: Amount?, second: Amount?) -> Price? {
  cap = if first is some(a) and second is some(b) { min(a, b) } else { try (first else second) }
  cap.units
}
