// Finds out, for a night's plan, whether one file has a copy that it can share.
import ./crossed { Crossed }
import ./identity { Crossing, was_timed }
import ./inventory { Groups }
import ./ledger { Cursor }
import ./matching { Policy, Route, Unseen }
import ./migration { Migration }
import ./node { Node }
import ./pairing { Pairs }
import ./renewal { Renewal }

// A file is `confirmed` if it had to be read, or found by name, to show that it has crossed. That
// goes in the ledger, so that a huge file isn't read every night, and its old names may be deleted.
pub type Standing = not_crossed | crossed | confirmed(Crossing, Route)

pub data Examiner {
  migration: read Migration,
  crossed: read Crossed,
  pairs: read Pairs?,  // only on a night that catches up
  policy: Policy,
}

// `groups` and `cursor` are at the file with this number. Fails if the file holds its projects.
pub fn Examiner.examine(self, inode: Int, edit groups: Groups, edit cursor: Cursor) -> Standing {
  from constants

  claim if succeeds and result is :confirmed(fresh, _) { was_timed(fresh, @pairs?.began) }

  pairs = @pairs else return @examine_alone(edit groups, edit cursor)
  @examine_paired(pairs, inode, edit groups, edit cursor)
}

fn Examiner.examine_alone(self, edit groups: Groups, edit cursor: Cursor) -> Standing {
  from constants

  // Stamps are judged by the time before they were taken, and not by when a long comparison ends.
  claim before Clock.now() { Groups.open_any never called }

  now = Clock.now()
  original = groups.open_any(@migration.source)
  matched = matching.find_copy(@migration, @crossed, edit cursor, original, @policy)
  :link(earlier) = matched else {
    @check_all_seen(edit groups, original)
    return :not_crossed
  }

  fresh = Crossing(original.stamp, earlier.node.stamp, now)
  is_news = earlier.route is :by_name or (earlier.was_read and fresh.is_settled)
  if is_news { :confirmed(fresh, earlier.route) } else { :crossed }
}

fn Examiner.examine_paired(
  self,
  pairs: Pairs,
  inode: Int,
  edit groups: Groups,
  edit cursor: Cursor,
) -> Standing {
  from constants

  bid = pairs.get(inode) else {
    original = groups.open_any(@migration.source)
    renewal = Renewal {
      migration: @migration,
      crossed: @crossed,
      placed: pairs.placed,
      policy: @policy,
    }

    if renewal.allow(edit cursor, original) is :new_file { @check_all_seen(edit groups, original) }
    return :not_crossed
  }

  fresh = Crossing(bid.source, bid.made, pairs.began)
  is_news = bid.route is :by_name or cursor.crossing != fresh
  if is_news { :confirmed(fresh, bid.route) } else { :crossed }
}

fn Examiner.check_all_seen(self, edit groups: Groups, original: Node) {
  if @crossed.unread is some(reason) and not @policy.may_split {
    var unseen = original.metadata.links
    groups.each_name(_ => { unseen -= 1 })
    if unseen > 0 {
      fail Unseen { source: @migration.source.name_of(original.path), reason }
    }
  }
}
