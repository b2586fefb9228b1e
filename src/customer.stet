// How a customer chooses an offer. Nothing here is given the dice, only a glimpse of them.
import ./book { Entry, Offer, Seat, Side }
import ./dice { Glimpse, Lean, Peek, dice_count, lean_of, par }

// How many of the others' latest offers a follower looks at.
pub const crowd_size = 3

// A keen insider comes back bigger after only this many trades.
pub const growing_trades = 2

pub type Kind = insider | forced | follower

pub type UsualLots = Int where 1 <= it <= 3
pub data Need { side: Side, lots: UsualLots }
pub type Motive = insider(Peek) | forced(Need) | follower

pub fn Motive.kind(self) -> Kind {
  match self {
    :insider(_) => :insider
    :forced(_) => :forced
    :follower => :follower
  }
}

pub fn Motive.peek(self) -> Peek {
  if self is :insider(peek) { peek } else { [false; dice_count] }
}

pub type Nudge = Int where 0 <= it <= 1

// What a customer wants at one visit, beyond their motive. It blurs the tells, so that it takes
// several offers to read someone. `hunch` is the side they take when nothing else decides it.
pub data Mood { extra_eagerness: Nudge = 0, extra_lots: Nudge = 0, hunch: Side = :buy }

// Why a customer makes an offer. The replay puts it into words.
pub type Reason =
  | knows(lean: Lean, trades: Size)
  | must(need: Need, passes_in_a_row: Size)
  | follows(net_lots_bid: Int)

pub fn reason_for(motive: Motive, seat: Seat, glimpse: Glimpse, record: [Entry]) -> Reason {
  own = record.filter(entry => entry.seat == seat)
  match motive {
    :insider(_) => insider_reason(lean_of(glimpse), own)
    :forced(need) => :must(need, passes_in_a_row(own))
    :follower => {
      others = record.filter(entry => entry.seat != seat)
      :follows(others.last_items(crowd_size).sum(entry => entry.offer.side.sign * entry.offer.lots))
    }
  }
}

// `own` is the insider's part of the record.
pub fn insider_reason(lean: Lean, own: [Entry]) -> Reason {
  :knows(lean, own.count(entry => entry.is_accepted))
}

fn passes_in_a_row(own: [Entry]) -> Size {
  last_trade = own.find_last_where(entry => entry.is_accepted) else return own.size
  own.size - last_trade - 1
}

pub fn Reason.offer(self, mood: Mood) -> Offer {
  match self {
    :knows(lean, trades) => insider_offer(lean, trades, mood)
    :must(need, passes) => forced_offer(need, passes, mood)
    :follows(net_lots_bid) => follower_offer(net_lots_bid, mood)
  }
}

// Whether an insider's dice are far enough from par to be worth pressing. The help calls such an
// insider keen. How much an offer gives up on price is its eagerness.
pub fn is_keen(lean: Lean) -> Bool { lean.abs() >= 4 }

// The better their dice, the more eager they are, but they stop short of their own estimate. A keen
// one comes back bigger after each of their first trades.
fn insider_offer(lean: Lean, trades: Size, mood: Mood) -> Offer {
  edge = lean.abs() / 2
  most_to_give_up = lean.abs().ceil_div(2) - 1
  eagerness = min(1 + edge / 4 + mood.extra_eagerness, most_to_give_up)
  growth = if is_keen(lean) { min(trades, growing_trades) } else { 0 }
  side = side_toward(lean, mood)
  Offer { side, lots: 1 + edge / 2 + growth + mood.extra_lots, price: par + side.sign * eagerness }
}

// They come back bigger and more eager after a pass, and calm down after a trade.
fn forced_offer(need: Need, passes: Size, mood: Mood) -> Offer {
  eagerness = 1 + min(passes, 2) + mood.extra_eagerness
  lots = need.lots + min(passes, 1) + mood.extra_lots
  Offer { side: need.side, lots, price: par + need.side.sign * eagerness }
}

// They join the heavier side, and are more eager the more one-sided it is.
fn follower_offer(net_lots_bid: Int, mood: Mood) -> Offer {
  excitement = min((net_lots_bid / 4).abs(), 2)
  side = side_toward(net_lots_bid, mood)
  eagerness = excitement + mood.extra_eagerness
  Offer { side, lots: 1 + excitement + mood.extra_lots, price: par + side.sign * eagerness }
}

fn side_toward(signal: Int, mood: Mood) -> Side {
  if signal > 0 { :buy } else if signal < 0 { :sell } else { mood.hunch }
}
