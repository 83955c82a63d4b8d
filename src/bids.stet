// Gives each copy to one file at most. A file bids for the copies that match it, in the order that
// it prefers them, and goes on to its next bid when another file has a better title to a copy.
import bytes { Bytes }
import io
import ./identity { Stamp }
import ./matching { Route }
import ./records
import ./sorter { Sorter }

// What ties a file to a copy. The greater title wins.
pub data Title {
  is_original: Bool,  // the ledger has this copy for the file
  has_name: Bool,     // the file has a crossed name
}

pub Title is Ordered

pub fn Title.is_best(self) -> Bool { @is_original and @has_name }

pub data Bid { source: Stamp, made: Stamp, path: Text, route: Route, title: Title }

pub Bid is Bytes

data Bidder { inode: Int, title: Title }

Bidder is Bytes

// Takes bids that are sorted by the source's inode numbers, and returns those that win.
pub fn settle(take all_bids: io.File, scratch: io.Folder, memory: Size) -> io.File {
  var bids = all_bids
  loop {
    losers = find_losers(bids, scratch, memory)
    if records.Reader(losers).key is none { return keep_first_bids(bids, scratch) }
    bids = drop_first_bids(bids, losers, scratch)
  }
}

// Returns a sorted run whose keys are the files that lose their first bids.
fn find_losers(bids: io.File, scratch: io.Folder, memory: Size) -> io.File {
  bidders = sort_by_copy(bids, scratch, memory)
  var reader = records.Reader(bidders), losers = Sorter(scratch, memory)
  while reader.key is some(made) {
    var best = next_bidder(edit reader)
    while reader.key == made {
      var other = next_bidder(edit reader)
      if other.title > best.title { swap(edit best, edit other) }
      losers.add(other.inode, [])
    }
  }

  losers.finish()
}

fn next_bidder(edit reader: records.Reader) -> Bidder {
  bidder = bytes.try_decode<Bidder>(reader.value()) else fail reader.damaged()
  reader.advance()
  bidder
}

fn sort_by_copy(bids: io.File, scratch: io.Folder, memory: Size) -> io.File {
  var reader = records.Reader(bids), bidders = Sorter(scratch, memory)
  while reader.key is some(inode) {
    first = bytes.try_decode<Bid>(reader.value()) else fail reader.damaged()
    bidders.add(first.made.inode, bytes.encode(Bidder { inode, title: first.title }))
    reader.each_with_key(inode, _ => {})
  }

  bidders.finish()
}

fn drop_first_bids(bids: io.File, losers: io.File, scratch: io.Folder) -> io.File {
  var reader = records.Reader(bids), loser = records.Reader(losers)
  var out = records.Writer(records.scratch_file(scratch))
  while reader.key is some(inode) {
    if loser.key == inode { loser.advance() } else { out.add(inode, reader.value()) }
    reader.advance()
  }

  out.finish()
}

fn keep_first_bids(bids: io.File, scratch: io.Folder) -> io.File {
  var reader = records.Reader(bids), out = records.Writer(records.scratch_file(scratch))
  while reader.key is some(inode) {
    out.add(inode, reader.value())
    reader.each_with_key(inode, _ => {})
  }

  out.finish()
}
