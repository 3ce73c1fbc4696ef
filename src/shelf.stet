// The part of the ice store that holds one size of block, and its books.
import ./clock { Minute }

// Blocks from one harvest. They can be sold up to and including the minute `good_until`.
pub data Lot { blocks: Size, good_until: Minute }

// Returns how many blocks were sold.
pub fn Lot.sell(edit self, wanted: Size, now: Minute) -> Size {
  taken = if now <= @good_until { min(wanted, @blocks) } else { 0 }
  @blocks -= taken
  taken
}

pub type Shelf {
  pub readonly lots: List<Lot> = [],  // Oldest first.
  pub readonly harvested: Int = 0,
  pub readonly sold: Int = 0,
  pub readonly melted: Int = 0,
}
  // Blocks harvested always equal blocks sold, stored and written off as melted.
  claim @harvested == @sold + @lots.sum(lot => lot.blocks) + @melted

pub spec fn unmelted(lots: [Lot], now: Minute) -> Int {
  lots.filter(lot => now <= lot.good_until).sum(lot => lot.blocks)
}

pub fn Shelf.new() -> Shelf { Shelf {} }

pub fn Shelf.stored(self) -> Int {
  claim @harvested == @sold + result + @melted

  @lots.sum(lot => lot.blocks)
}

pub fn Shelf.add(edit self, lot: Lot) {
  claim @lots == old @lots + [lot]
  claim @harvested == old @harvested + lot.blocks
  claim @sold == old @sold and @melted == old @melted

  @lots.push(lot)
  @harvested += lot.blocks
}

pub fn Shelf.write_off_melted(edit self, now: Minute) {
  claim @lots.sum(lot => lot.blocks) == unmelted(old @lots, now)
  claim @harvested == old @harvested and @sold == old @sold
  claim every time: Minute { unmelted(@lots, time) == unmelted(old @lots, max(time, now)) }
  claim every time: Minute { unmelted(@lots, time) <= unmelted(old @lots, time) }

  before = @stored()
  @lots.retain(lot => now <= lot.good_until)
  @melted += before - @lots.sum(lot => lot.blocks)
}

fn take_oldest(edit lots: List<Lot>, wanted: Size) -> Size {
  claim result == min(wanted, (old lots).sum(lot => lot.blocks))
  claim lots.sum(lot => lot.blocks) == (old lots).sum(lot => lot.blocks) - result
  claim every time: Minute {
    unmelted(old lots, time) - result <= unmelted(lots, time) <= unmelted(old lots, time)
  }

  var needed: Size = wanted
  while not lots.is_empty() {
    if lots[0].blocks > needed {
      lots[0].blocks -= needed
      return wanted
    }

    needed -= lots.remove(0).blocks
  }

  wanted - needed
}

// Returns how many blocks were sold.
pub fn Shelf.sell(edit self, wanted: Size, now: Minute) -> Size {
  // A boat never gets melted ice, and is never left short while there's good ice on the shelf.
  claim result == min(wanted, unmelted(old @lots, now))
  claim @sold == old @sold + result and @harvested == old @harvested

  // What's sold comes out of the unmelted ice, and no block's life gets longer.
  claim every time: Minute {
    unmelted(@lots, time) + (if time <= now { result } else { 0 }) <= unmelted(old @lots, time)
  }

  @write_off_melted(now)
  taken = take_oldest(edit @lots, wanted)
  @sold += taken
  taken
}
