// A bid while it's sealed, and the accounts in it.
import json { Json }
import ./target { Picks }
import ./terms { Cents, Percent }

pub const max_parties = 10

pub type Amount = Cents where it > 0

// `firm` is the account's id.
pub data Stake is Json { firm: Text, share: Percent, has_agreed: Bool }

// An account that bids alone has the only stake. Nothing in a bid is ever edited except
// `has_agreed`, so a partner knows exactly what it's agreeing to.
pub data Bid { amount: Amount, picks: Picks, sealed_at: Moment, stakes: List<Stake> }

pub fn Bid.names(self, account: Str) -> Bool { @stakes.any(stake => stake.firm == account) }

// Until then it's only a proposal, which can't win, pick or get another bid excluded.
pub fn Bid.is_agreed(self) -> Bool { @stakes.all(stake => stake.has_agreed) }

pub fn Bid.is_shared_out(self) -> Bool {
  claim result
    == (@stakes.all_distinct(stake => stake.firm) and @stakes.sum(stake => stake.share) == 100)

  Set.of(@stakes.map(stake => stake.firm)).size == @stakes.size
    and @stakes.sum(stake => stake.share) == 100
}

pub fn Bid.agreed_by(self, account: Str) -> Bid {
  claim result == Bid { ..self, stakes: result.stakes } and result.stakes.size == @stakes.size
  claim every at, stake in @stakes {
    result.stakes[at]
      == if stake.firm == account { Stake { ..stake, has_agreed: true } } else { stake }
  }

  stakes =
    @stakes.map(stake => Stake { ..stake, has_agreed: stake.has_agreed or stake.firm == account })
  Bid { ..self, stakes }
}

pub data Partner is Json { firm: Text, share: Percent }
pub type Partners = List<Partner> where it.size < max_parties

pub type BadPartners = no_share_left | firm_repeated

// The lead takes the share that its partners leave, and has agreed by sending the bid.
pub fn stakes_for(lead: Str, partners: Partners) -> List<Stake> {
  claim if succeeds {
    result.sum(stake => stake.share) == 100
      and result.all_distinct(stake => stake.firm)
      and every stake in result { stake.has_agreed == (stake.firm == lead) }
  }

  // Each partner gets just the share that was asked for, and nobody else is added.
  claim if succeeds {
    result.size == partners.size + 1 and result[0].firm == lead and every at, partner in partners {
      result[at + 1].firm == partner.firm and result[at + 1].share == partner.share
    }
  }

  // No other partnership is refused.
  claim succeeds
    == (partners.sum(partner => partner.share) < 100
      and partners.all_distinct(partner => partner.firm)
      and every partner in partners { partner.firm != lead })

  share =
    Percent.of(100 - partners.sum(partner => partner.share)) else fail BadPartners.no_share_left
  accounts = Set.of(partners.map(partner => partner.firm))
  if accounts.size < partners.size or accounts.has(lead) { fail BadPartners.firm_repeated }

  invited =
    partners.map(partner => Stake { firm: partner.firm, share: partner.share, has_agreed: false })
  [Stake { firm: lead, share, has_agreed: true }] + invited
}
