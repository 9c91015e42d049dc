// Picks the few lowest ranks from many, without sorting the rest.

pub data Entry { rank: Int, id: Size }

// Only a rank under `bar` can get in. Entries pile up to twice the count before they're thinned.
pub type Shortlist { count: Size, pub readonly bar: Int, entries: List<Entry> } where count > 0

pub fn Shortlist.new(count: Size, bar: Int) -> Shortlist {
  require count > 0

  Shortlist { count, bar, entries: [] }
}

// Of two equal ranks, the one that's offered first wins.
pub inline fn Shortlist.offer(edit self, rank: Int, id: Size) {
  if rank < @bar { @admit(Entry { rank, id }) }
}

fn Shortlist.admit(edit self, entry: Entry) {
  @entries.push(entry)
  if @entries.size == 2 * @count {
    @thin()
    @bar = @entries[@count - 1].rank
  }
}

fn Shortlist.thin(edit self) {
  @entries.sort_with((a, b) => a.rank < b.rank)
  @entries.truncate(@count)
}

// Returns the winners, lowest rank first.
pub fn Shortlist.in_order(take self) -> List<Entry> {
  @thin()
  @entries
}
