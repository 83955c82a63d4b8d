// Runs generated and chosen steps through ferry and the model in model.tests, which have to agree.
import server/scenarios { wait }
import ./disks { FileSystem }
import ./model { Kind, Model, Place, Project, Step }
import ./scenes { on_file_system }

// `is_slow` leaves time for the stamps to settle after each step.
data Conditions { has_birth_times: Bool, is_coarse: Bool, is_loose: Bool, is_slow: Bool }

const first_place = Place { project: :a, slot: :x }

// Every project starts with a name for one file, so that most runs have something to share.
fn check_against_model(conditions: Conditions, shared: Kind, steps: [Step]) {
  var all_steps: List<Step> = [:create(first_place, shared, 50)]
  for project in Project.all {
    all_steps.push(:link(first_place, Place { project, slot: :x }))
  }

  all_steps.extend(steps)
  for project in Project.all {
    for may_split in [false, true] { all_steps.push(:copy_project(project, may_split)) }
  }

  on_file_system(FileSystem { is_coarse: conditions.is_coarse }, () => {
    var model = Model(conditions.has_birth_times, conditions.is_coarse, conditions.is_loose)
    for step in all_steps {
      model.take_step(step)
      if conditions.is_slow { wait(1m) }
    }

    expect model.is_finished()
  })
}

type Steps = List<Step> where it.size <= 20

test "sizes and links match a model, as both ends change between nights" (
  conditions: Conditions,
  shared: Kind,
  steps: Steps,
) with scenarios {
  set_time_limit(120s)
  check_against_model(conditions, shared, steps)
}

const second_place = Place { project: :a, slot: :y }

// What can befall a file that crossed with two names, and that other projects still need.
const upsets: List<Step> = [
  :overwrite(:source, first_place, false),
  :overwrite(:destination, first_place, false),
  :overwrite(:destination, first_place, true),
  :chmod(:source, first_place),
  :chmod(:destination, first_place),
  :remove(:source, first_place),
  :remove(:source, second_place),
  :remove(:destination, first_place),
  :remove(:destination, Place { project: :b, slot: :x }),
  :replace_copy(first_place),
  :replace_copy(second_place),
  :mend_copy(first_place),
  :unshare(first_place),
  :restore(keeps_links: true, reuses_numbers: false),
  :restore(keeps_links: true, reuses_numbers: true),
  :restore(keeps_links: false, reuses_numbers: true),
  :link(first_place, Place { project: :b, slot: :x }),
  :remove_project(:a),
  :remove_project(:b),
  :plan,
]

// Generated steps seldom pile up on one file like this.
test "any two upsets to a shared file match the model, with or without a night between them"
    with scenarios {
  set_time_limit(300s)
  var steps: List<Step> = [:link(first_place, second_place), :copy_project(:a, false)]
  steps.push(:create(Place { project: :c, slot: :y }, :file, 7))
  steps.push(upsets[each(0..upsets.size)])
  if each(true, false) { steps.push(:copy_project(:b, true)) }
  steps.push(upsets[each(0..upsets.size)])

  is_modern = each(true, false)
  conditions = Conditions {
    has_birth_times: is_modern,
    is_coarse: not is_modern,
    is_loose: false,
    is_slow: each(true, false),
  }

  check_against_model(conditions, :file, steps)
}

test "any upset to a shared file matches the model, whichever projects are then skipped"
    with scenarios {
  set_time_limit(120s)
  var steps: List<Step> = [:link(first_place, second_place), :copy_project(:a, false)]
  steps.push(upsets[each(0..upsets.size)])
  for project in Project.all {
    if each(true, false) { steps.push(:toggle_skip(project)) }
  }

  steps.push(:night(255))
  is_modern = each(true, false)
  conditions = Conditions {
    has_birth_times: is_modern,
    is_coarse: not is_modern,
    is_loose: false,
    is_slow: true,
  }

  check_against_model(conditions, :file, steps)
}

test "any upset to a shared file matches the model, if its crossed names go after a skipped night"
    with scenarios {
  set_time_limit(120s)
  var steps: List<Step> = [:link(first_place, second_place), :copy_project(:a, false)]
  steps.push(upsets[each(0..upsets.size)])
  for project in Project.all {
    if each(true, false) { steps.push(:toggle_skip(project)) }
  }

  steps.extend([:plan, :remove(:source, first_place), :remove(:source, second_place)])
  conditions = Conditions {
    has_birth_times: each(true, false),
    is_coarse: false,
    is_loose: false,
    is_slow: false,
  }

  check_against_model(conditions, :file, steps)
}

test "any upset to a shared file matches the model, if its project is then copied again"
    with scenarios {
  set_time_limit(120s)
  conditions = Conditions {
    has_birth_times: each(true, false),
    is_coarse: false,
    is_loose: each(true, false),
    is_slow: each(true, false),
  }

  upset = upsets[each(0..upsets.size)]
  check_against_model(conditions, :file, [:copy_project(:a, false), upset, :remove_project(:a)])
}

test "a file that moved into a project that's copied again still misses its own copy"
    with scenarios {
  moved = Place { project: :c, slot: :y }
  conditions = Conditions {
    has_birth_times: each(true, false),
    is_coarse: false,
    is_loose: false,
    is_slow: false,
  }

  check_against_model(conditions, :pipe, [
    :create(moved, each(Kind.all), 0),
    :night(255),
    :remove_project(:c),
    :remove_project(:a),
    :link(moved, first_place),
    :create(moved, :file, 0),
  ])
}

test "a copy doesn't go back to the file that had it, once the one that took it is edited"
    with scenarios {
  (taken, later) = (Place { project: :b, slot: :x }, Place { project: :c, slot: :x })
  conditions = Conditions {
    has_birth_times: each(true, false),
    is_coarse: false,
    is_loose: false,
    is_slow: false,
  }

  check_against_model(conditions, :file, [
    :copy_project(:b, false),
    :unshare(taken),
    :link(taken, later),
    :night(0),
    :overwrite(:source, later, false),
  ])
}

test "a file that's split from its copy doesn't free it for another in the same project"
    with scenarios {
  (taken, other) = (Place { project: :c, slot: :x }, Place { project: :c, slot: :y })
  conditions = Conditions {
    has_birth_times: each(true, false),
    is_coarse: false,
    is_loose: false,
    is_slow: false,
  }

  check_against_model(conditions, :file, [
    :copy_project(:c, false),
    :unshare(taken),
    :link(taken, second_place),
    :night(0),
    :overwrite(:source, first_place, false),
    :create(other, :file, 0),
    :link(other, taken),
  ])
}

test "any upset to a shared file matches the model, if its copy then goes missing" with scenarios {
  set_time_limit(120s)
  conditions = Conditions {
    has_birth_times: each(true, false),
    is_coarse: false,
    is_loose: each(true, false),
    is_slow: true,
  }

  upset = upsets[each(0..upsets.size)]
  steps: List<Step> = [:copy_project(:a, false), upset, :remove(:destination, first_place)]
  check_against_model(conditions, each(Kind.all), steps)
}

test "a missing copy isn't overlooked because a stranger has its number" with scenarios {
  conditions = Conditions {
    has_birth_times: false,
    is_coarse: false,
    is_loose: false,
    is_slow: false,
  }

  other = Place { project: :c, slot: :x }
  check_against_model(conditions, :pipe, [
    :copy_project(:a, false),
    :copy_project(:c, false),
    :remove(:destination, first_place),
    :replace_copy(other),
    :create(other, :file, 0),
  ])
}
