// A season: the expeditions that have been paid for, and the equipment that was bought.
import json { Json }
import ./kit { Gear, Grade, Kit, top_grade }
import ./sites { Site }
import ./trip { PastTrip }

// What one expedition paid. The limit is far above what any site's whales are worth.
pub type Grant = Int where 0 <= it <= 1_000_000

// `grants` has one entry for each finished expedition, in the order of the sites.
pub type Season {
  pub readonly seed: u32,
  pub readonly grants: List<Grant> = [],
  pub readonly kit: Kit = Kit {},
  // The expedition that paid the last grant. Saves from earlier versions don't have it.
  pub readonly last_trip: PastTrip? = none,
}
  claim @grants.size <= Site.all.size
  claim @last_trip is none or not @grants.is_empty()
  // The crew is never in debt.
  claim cost_of(@kit) <= @grants.sum()

pub Season is Json

pub type Refusal = already_best | too_dear

pub fn Season.new(seed: u32) -> Season { Season { seed } }

// Returns none when the season is over.
pub fn Season.next_site(self) -> Site? { Site.all.get(@grants.size) }

// The last trip and the seed that it's rebuilt from are as they were, unless a finished season has
// made way for one that has none.
pub spec fn Season.keeps_last_trip(self, before: Season) -> Bool {
  (identical(@last_trip, before.last_trip) and @seed == before.seed and @grants == before.grants)
    or (before.grants.size == 6 and @grants.is_empty() and @last_trip is none)
}

pub fn Season.earned(self) -> Int { @grants.sum() }

pub fn Season.funds(self) -> Int {
  claim result >= 0

  @earned() - cost_of(@kit)
}

fn cost_of(bought: Kit) -> Int {
  cost_up_to(:hydrophones, bought.hydrophones)
    + cost_up_to(:propeller, bought.propeller)
    + cost_up_to(:battery, bought.battery)
}

fn cost_up_to(gear: Gear, grade: Grade) -> Int { gear.price * [0, 1, 3][grade] }

// Returns the price of the next upgrade, or none if there isn't one.
pub fn Season.price(self, gear: Gear) -> Int? {
  claim result == [some(gear.price), some(2 * gear.price), none][@kit.grade(gear)]

  grade = @kit.grade(gear)
  if grade < top_grade { gear.price * (grade + 1) } else { none }
}

pub fn Season.buy(edit self, gear: Gear) {
  claim succeeds == ((old self).price(gear) is some(asked) and asked <= (old self).funds())
  claim if fails { identical(self, old self) }
  claim if succeeds {
    (old self).price(gear) == (old self).funds() - @funds()
      and @kit.grade(gear) == (old @kit).grade(gear) + 1
  }

  claim @grants == old @grants and identical(@last_trip, old @last_trip)
  claim every other in Gear.all {
    if other != gear { @kit.grade(other) == (old @kit).grade(other) }
  }

  price = @price(gear) else fail Refusal.already_best
  if price > @funds() { fail Refusal.too_dear }
  match gear {
    :hydrophones => @kit.hydrophones += 1
    :propeller => @kit.propeller += 1
    :battery => @kit.battery += 1
  }
}

// Takes the pay for the expedition to this site, and keeps its trip in place of the last one,
// unless that isn't the one that's due.
pub fn Season.collect(edit self, site: Site, grant: Grant, take finished: PastTrip) {
  claim @grants == if Int(site) == (old @grants).size { old @grants + [grant] } else { old @grants }
  claim @kit == old @kit
  claim if Int(site) == (old @grants).size { identical(@last_trip, some(old finished)) }

  if @next_site() != site { return }
  @grants.push(grant)
  @last_trip = finished
}

pub fn Season.standing(self) -> Str { standing_for(@earned()) }

table standing_for(earned: Int) -> Str {
  ..=7999         => "Deckhand"
  8000..=17_999   => "Field assistant"
  18_000..=29_999 => "Research fellow"
  30_000..=41_999 => "Chief scientist"
  else            => "Whale whisperer"
}
