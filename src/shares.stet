// What a contact earns from an entry.
import ./events { Campaign, Contact }

// Credit is counted in millionths of an entry.
pub const entry_worth = 1_000_000

pub data Share { contact: Contact, amount: Int }

pub spec fn total(shares: [Share]) -> Int { shares.sum(share => share.amount) }

// A campaign's part of an entry.
pub spec fn owed_to(name: Campaign, shares: [Share]) -> Int {
  shares.sum(share => if share.contact.campaign == name { share.amount } else { 0 })
}
