// Each client's dated rates, monthly caps and weekend premiums.
import time { Date }

pub type Money = Decimal(2)
pub type Price = Money where 0 <= it <= 10_000_000
pub type Percent = Int where 0 <= it <= 200

// `cap` is the most to charge in a calendar month, and `weekend` is the premium for a Saturday or a
// Sunday.
pub data Rate { from: Date, hourly: Price, cap: Price? = none, weekend: Percent = 0 }

pub fn Rate.percent_on(self, date: Date) -> Percent {
  if date.weekday() >= 6 { @weekend } else { 0 }  // Saturday is 6, and Sunday is 7.
}

pub type Rates { pub readonly by_client: Map<Text, List<Rate>> }
  claim every _, theirs in @by_client { is_in_order(theirs) }

spec fn is_in_order(rates: [Rate]) -> Bool {
  every j in 0..rates.size {
    every i in 0..j { rates[i].from < rates[j].from }
  }
}

spec fn Rates.lists(self, client: Text, rate: Rate) -> Bool {
  @by_client.get(client) is some(theirs) and theirs.has(rate)
}

pub fn Rates.in_force(self, client: Text, date: Date) -> Rate? {
  // It's the latest of the client's rates that has begun, and is none only if none has.
  claim if result is some(found) { @lists(client, found) and found.from <= date }
  claim every rate: Rate {
    if @lists(client, rate) and rate.from <= date {
      result is some(found) and (rate == found or rate.from < found.from)
    }
  }

  theirs = try @by_client.get(client)
  begun = theirs.partition_point(rate => rate.from <= date)
  theirs[..begun].last()
}

pub fn Rates.has_cap(self, client: Text) -> Bool {
  claim result == any rate: Rate { @lists(client, rate) and rate.cap is not none }

  @by_client.get(client) is some(theirs) and theirs.any(rate => rate.cap is not none)
}

pub fn Rates.new() -> Rates { Rates { by_client: Map() } }

// Returns false, and adds nothing, unless the rate begins after all of the client's others.
pub fn Rates.add_later(edit self, client: Text, rate: Rate) -> Bool {
  edit theirs = @by_client.get_or_insert(client, [])
  if theirs.last() is some(latest) and latest.from >= rate.from { return false }
  theirs.push(rate)
  true
}
