// What invoices are made from, and which of them are wanted.
import ./billing { DayBill }
import ./period { Period }
import ./rates { Rates }
import ./terms { Terms }

// `days` is the whole diary, in its own order, as `bill` has it.
pub data Books { days: List<DayBill>, terms: Map<Text, Terms>, rates: Rates }

// With no client, it asks for everyone's invoice.
pub data Request { period: Period, client: Text? }

pub spec fn Request.covers(self, client: Text) -> Bool { @client is none or @client == client }
