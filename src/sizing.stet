// Adds up what an installment would add to the destination, with each shared file counted once.

// A sparse file can be far larger than a Size allows.
pub type Amount = Int where it >= 0

// Bytes that haven't crossed yet, and the projects that have a name for them. A project is an index
// into the list of remaining projects.
pub data Share { size: Amount, holders: List<Int> }

spec fn is_needed_by(share: Share, installment: Set<Int>) -> Bool {
  any project in share.holders { installment.has(project) }
}

// The size of an installment, by definition: every file that any of its projects has, once.
pub spec fn size_of(shares: [Share], installment: Set<Int>) -> Int {
  shares.sum(share => if is_needed_by(share, installment) { share.size } else { 0 })
}

// The same, for the installment with one more project in it.
pub spec fn size_with(shares: [Share], installment: Set<Int>, project: Int) -> Int {
  shares.sum(share => {
    if is_needed_by(share, installment) or share.holders.has(project) { share.size } else { 0 }
  })
}

// When a project joins, the installment takes the size that was foretold, and no other project
// comes any closer to fitting.
pub proof fn joining(shares: [Share], before: Set<Int>, project: Int, after: Set<Int>) {
  require every other: Int { after.has(other) == (before.has(other) or other == project) }
  claim size_of(shares, after) == size_with(shares, before, project)
  claim every other: Int {
    size_with(shares, after, other) >= size_with(shares, before, other)
  }
}

// The size of an installment, and what each project would add to it, for the shares counted so far.
pub type Tally {
  pub readonly installment: Set<Int>,
  pub readonly total: Int = 0,
  pub readonly extra: List<Int>,
  pub readonly counted: ProofOnly<List<Share>> = proof_only([]),
}
  claim @total == size_of(@counted, @installment)
  claim every project in 0..@extra.size {
    @total + @extra[project] == size_with(@counted, @installment, project)
  }

pub fn Tally.new(take installment: Set<Int>, project_count: Size) -> Tally {
  claim result.counted == [] and result.extra.size == project_count
  claim identical(result.installment, old installment)

  Tally { installment, extra: List.filled(project_count, 0) }
}

pub fn Tally.count(edit self, share: Share) {
  claim identical(@counted, old @counted + [share])
  claim identical(@installment, old @installment) and @extra.size == old @extra.size

  if share.holders.any(project => @installment.has(project)) {
    @total += share.size
  } else {
    add_to_each(edit @extra, Set.of(share.holders), share.size)
  }

  @counted = proof_only(@counted + [share])
}

fn add_to_each(edit sizes: [Int], projects: Set<Int>, size: Amount) {
  claim every project in 0..sizes.size {
    sizes[project] == (old sizes)[project] + if projects.has(project) { size } else { 0 }
  }

  for project in projects {
    invariant every other in 0..sizes.size {
      sizes[other]
        == (old sizes)[other] + if projects.has(other) and not _rest.has(other) { size } else { 0 }
    }

    sizes[project] += size
  }
}

// Whether the installment is still within the budget with `project` in it.
pub fn Tally.has_room_for(self, project: Int, budget: Size) -> Bool {
  require 0 <= project < @extra.size
  claim result == (size_with(@counted, @installment, project) <= budget)

  @extra[project] <= budget - @total
}
