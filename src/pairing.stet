// Pairs each file at the source with the copy that it should have, for --update. This is settled
// once for the night, since catching up changes where the crossed names lead.
import bytes
import file_details
import io
import ./bids { Bid, Title }
import ./copying { Fidelity }
import ./crossed { Crossed }
import ./identity { Crossing, Evidence }
import ./index { Index }
import ./inventory { Groups }
import ./ledger { Cursor }
import ./matching { EarlierCopy, InDoubt, Policy, Route, Trail, is_recorded_copy }
import ./migration { Migration }
import ./node { Node }
import ./placed { Placed }
import ./records
import ./sorter { Sorter }
import ./walk { project_of }

pub type Pairs {
  bids: Index,
  pub readonly began: Moment,  // before any of the stamps in the bids were taken
  pub readonly placed: Placed,
}

// `names` is an inventory, which may lack those of the `absent` projects. `blame` is called for
// each project with a file that can't be paired because something can't be read.
pub fn Pairs.of<E>(
  migration: Migration,
  crossed: Crossed,
  names: io.File,
  absent: Set<Text>,
  policy: Policy,
  blame: fn(Int, LogLine) fails E,
) -> Pairs {
  claim if succeeds {
    any Clock.now() returned now { now == result.began }
  }

  began = Clock.now()
  keepers = find_keepers(migration, crossed, absent, policy.fidelity)
  var groups = Groups(names), cursor = migration.read_ledger()
  var out = records.Writer(records.scratch_file(migration.state))
  device = file_details.metadata_of(migration.destination).device
  while groups.next() is some(inode) {
    cursor.move_to(inode)
    recorded = cursor.crossing
    if recorded is none and not crossed.has_name_for(inode) { continue }
    {
      original = groups.open_any(migration.source)
      var search = Search { migration, crossed, keepers, device, policy, original, recorded }
      search.bid(edit cursor, edit out)
    } catch e {
      if e is records.Damaged(damage) { fail damage }
      for project in groups.holders() { blame(project, "{e}") }
    }
  }

  settled = bids.settle(out.finish(), migration.state, migration.memory)
  Pairs { bids: Index(settled, migration.memory), began, placed: Placed.of(migration) }
}

// A file that isn't in the inventory makes no bids, but a copy that it rightly has can't go to
// another file too. Returns the numbers of the files that keep such copies, by the copies' numbers.
fn find_keepers(
  migration: Migration,
  crossed: Crossed,
  absent: Set<Text>,
  fidelity: Fidelity,
) -> Index {
  var keepers = Sorter(migration.state, migration.memory), cursor = migration.read_ledger()
  var undecided: Crossing? = none
  crossed.each_name_in(absent, (inode, path) => {
    if cursor.inode != inode {
      cursor.move_to(inode)
      undecided = cursor.crossing

      // The project is only read where another file could take its copy.
      if undecided is some(found) and not crossed.rivals.is_disputed(found) { undecided = none }
    }

    recorded = undecided else return
    keeps = {
      made = node.open(migration.destination, path) else return
      if not is_recorded_copy(made, recorded) { return }
      node.open(migration.source, path) is some(original)
        and identity.may_be_same_file(recorded.source, original.stamp, true)
        and as_match(migration, recorded, original, made, true, fidelity) is not none
    } catch io.Error(_) {
      true  // A second copy is safer than joining separate files.
    }

    if keeps { keepers.add(recorded.destination.inode, bytes.encode(inode)) }
    undecided = none
  })

  Index(keepers.finish(), migration.memory)
}

// Returns the winning bid of the file with this number.
pub fn Pairs.get(self, inode: Int) -> Bid? {
  var won: Bid? = none
  @bids.each_with_key(inode, value => {
    won = bytes.try_decode<Bid>(value) else fail @bids.damaged()
  })

  won
}

spec fn are_untouched(crossing: Crossing?, original: Node, made: Node) -> Bool {
  crossing == Crossing { source: original.stamp, destination: made.stamp, is_settled: true }
}

// Returns the copy that a file was paired with, or that it has been given tonight. By now, the
// file's entry in the ledger is the record of that copy.
pub fn Pairs.find_copy(
  self,
  migration: Migration,
  edit cursor: Cursor,
  original: Node,
  fidelity: Fidelity,
) -> EarlierCopy? {
  // Whatever the bids say, only the judge lets a file be linked, and it's told of this file, its
  // record and the copy that's returned.
  claim if succeeds and result is some(earlier) {
    last identity.judge(told) returned verdict
      and (verdict is :link or (fidelity is :loose and verdict is :conflict(:permissions)))
      and told.crossing == (old cursor).crossing
      and told.source == original.stamp
      and told.destination == earlier.node.stamp
  }

  // No name gets other contents than its file has, or without --loose other permissions.
  claim if succeeds and result is some(earlier) {
    are_untouched((old cursor).crossing, original, earlier.node)
      or any node.have_same_contents(first, second) returned true {
        first.stamp == original.stamp and second.stamp == earlier.node.stamp
      }
  }

  claim if succeeds and result is some(earlier) and fidelity is :exact {
    any node.have_same_permissions(first, second) returned true {
      first.stamp == original.stamp and second.stamp == earlier.node.stamp
    }
  }

  // Nor does it get another modification time, which would leave its project behind.
  claim if succeeds and result is some(earlier) and original.stamp.kind is :file {
    earlier.node.stamp.modified == original.stamp.modified
      or any Migration.time_as_kept(_, time) returned kept {
        time == original.stamp.modified and kept == earlier.node.stamp.modified
      }
  }

  recorded = try cursor.crossing
  (name, path) = try @locate(migration, edit cursor)
  made =
    node.open(migration.destination, path) else fail migration.destination.error(path, :changed)
  if made.stamp.version() != recorded.destination.version()
      or not is_recorded_copy(made, recorded) {
    fail migration.destination.error(path, :changed)
  }

  has_name = original.is_at(migration.source, name) catch _ { false }  // The record is enough.
  earlier = as_match(migration, recorded, original, made, has_name, fidelity)

  // A file that has been edited since the plan gets a new copy, if the budget allows.
  if earlier is none and original.stamp.version() == recorded.source.version() {
    fail migration.source.error(original.path, :changed)
  }

  earlier
}

// Returns a name that the recorded copy has had tonight, and where that name is now.
fn Pairs.locate(self, migration: Migration, edit cursor: Cursor) -> (Text, Text)? {
  recorded = try cursor.crossing
  var arrived: Text? = none
  cursor.each_name(name => {
    if arrived is not none or not migration.arrived.has(project_of(name)) { return }
    if node.look_up(migration.destination, name)?.inode == recorded.destination.inode {
      arrived = name
    }
  })

  if arrived is some(name) { return (name, name) }

  // A file that has moved out of a project may only have its copy in that one's old version by now.
  bid = try @get(recorded.source.inode)
  project = project_of(bid.path)
  top = migration.kept.get(project) else return (bid.path, bid.path)
  (bid.path, "{top}{bid.path.trim_prefix(project)}")
}

// Returns `made` if it's as a new copy of `original` would be. `crossing` is what's recorded under
// the original's number, and `has_name` says whether it has a crossed name.
fn as_match(
  migration: Migration,
  crossing: Crossing?,
  original: Node,
  take made: Node,
  has_name: Bool,
  fidelity: Fidelity,
) -> EarlierCopy? {
  claim if are_untouched(crossing, original, old made) { node.have_same_contents never called }

  if original.stamp.kind is :file and original.stamp.version() != made.stamp.version() {
    if original.stamp.size != made.stamp.size { return none }
    if migration.time_as_kept(original.stamp.modified) != made.stamp.modified { return none }
  }

  var evidence = Evidence {
    crossing,
    source: original.stamp,
    destination: made.stamp,
    has_old_name: has_name,
    is_missed: false,
    has_rival: false,  // The bids settle that.
    has_same_permissions: node.have_same_permissions(original, made),
    has_same_contents: none,
  }

  if fidelity is :exact and not evidence.has_same_permissions { return none }
  if identity.judge(evidence) is :compare {
    evidence.has_same_contents = node.have_same_contents(original, made)
  }

  if identity.judge(evidence) is not :link | :conflict(:permissions) { return none }
  EarlierCopy {
    node: made,
    route: :by_record,
    was_read: evidence.has_same_contents is not none,
    has_same_permissions: evidence.has_same_permissions,
  }
}

// The search for one file's matching copies.
type Search {
  migration: read Migration,
  crossed: read Crossed,
  keepers: read Index,
  device: Int,  // the destination's
  policy: Policy,
  original: Node,
  recorded: Crossing?,
  tried: Set<Int> = Set(),  // the latest copies, so that one with many names is read once
  doubt: InDoubt? = none,   // a matching copy that another file may have
  has_bid: Bool = false,
  is_over: Bool = false,
}

const most_tried = 1024

// Bids first for the copy that a new project would share, and then for any others.
fn Search.bid(edit self, edit cursor: Cursor, edit out: records.Writer) {
  // A name that can't be followed only matters if no other leads to a match.
  var failure: io.Error? = none
  crossed = @crossed
  trail = matching.follow_names(
    @migration,
    crossed,
    edit cursor,
    @original,
  ) catch io.Error(reason) {
    failure = reason
    Trail {}
  }

  @recorded = trail.own_record(@recorded, @original)
  if take trail.found is some(made) { @try_copy(edit out, made, trail.route, trail.has_old_name) }
  if @is_over { return }

  if @recorded is not none {
    cursor.each_name(path => {
      @try_name(edit out, path, :by_record) catch io.Error(reason) { failure = reason }
    })
  }

  crossed.each_name(@original.stamp.inode, path => {
    @try_name(edit out, path, :by_name) catch io.Error(reason) { failure = reason }
  })

  if @has_bid { return }
  if failure is some(reason) { fail reason }
  if @doubt is some(doubt) and not @policy.may_split { fail doubt }
}

fn Search.try_name(edit self, edit out: records.Writer, path: Str, route: Route) {
  if @is_over { return }
  made = node.open(@migration.destination, path) else return
  at_source = node.reach(@migration.source, path) catch e {
    if @policy.may_split { return }
    fail e
  }

  has_name = at_source is some(found) and found.is_same_file(@original.metadata)
  if has_name or route is :by_record { @try_copy(edit out, made, route, has_name) }
}

fn Search.try_copy(
  edit self,
  edit out: records.Writer,
  take made: Node,
  route: Route,
  has_name: Bool,
) {
  if made.metadata.device != @device { fail @migration.destination.error(made.path, :cross_device) }
  if @tried.has(made.stamp.inode) { return }
  if @tried.size == most_tried { @tried.clear() }
  @tried.add(made.stamp.inode)

  title = Title { is_original: is_recorded_copy(made, @recorded), has_name }
  if @loses_to_keeper(made, title) { return }
  bid = Bid { source: @original.stamp, made: made.stamp, path: made.path, route, title }
  if as_match(@migration, @recorded, @original, made, has_name, @policy.fidelity) is none { return }

  // The copy's original would keep it, and may be in the part that can't be read.
  if not title.is_original and @crossed.rivals.find_doubt(bid.made) is some(reason) {
    source = @migration.source.name_of(@original.path)
    @doubt = InDoubt { source, destination: @migration.destination.name_of(bid.path), reason }
    return
  }

  out.add(bid.source.inode, bytes.encode(bid))
  @has_bid = true
  @is_over = title.is_best()
}

// A keeper has the best title, and the lowest number wins a tie, as it does among bids.
fn Search.loses_to_keeper(self, made: Node, title: Title) -> Bool {
  var loses = false
  inode = @original.stamp.inode
  @keepers.each_with_key(made.stamp.inode, value => {
    keeper = bytes.try_decode<Int>(value) else fail @keepers.damaged()
    if keeper < inode or (keeper > inode and not title.is_best()) { loses = true }
  })

  loses
}
