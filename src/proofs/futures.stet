// Why splitting the mixes at each step keeps them in line with the ways of going on.
part of futures

spec fn is_with_effect(next: [Bool], skips: [Bool], effect: [Size]) -> Bool {
  next.size == skips.size
    and every at in 0..skips.size { next[at] == (skips[at] or effect.has(at)) }
}

// A mix's branches are the mixes that it turns into at the step `at`.
spec fn has_branches(next: Set<Skips>, skips: Skips, at: Int, effects: Effects) -> Bool {
  0 <= at < skips.size
    and if skips[at] {
      next.has(skips)
    } else {
      every effect in effects {
        any branch in next { is_with_effect(branch, skips, effect) }
      }
    }
}

spec fn is_branch(branch: Skips, skips: Skips, at: Int, effects: Effects) -> Bool {
  0 <= at < skips.size
    and if skips[at] {
      branch == skips
    } else {
      any effect in effects { is_with_effect(branch, skips, effect) }
    }
}

spec fn has_all_branches(next: Set<Skips>, mixes: Set<Skips>, at: Int, effects: Effects) -> Bool {
  every skips in mixes { has_branches(next, skips, at, effects) }
}

spec fn has_only_branches(next: Set<Skips>, mixes: Set<Skips>, at: Int, effects: Effects) -> Bool {
  every branch in next {
    any skips in mixes { is_branch(branch, skips, at, effects) }
  }
}

proof fn nothing_splits(job: Job, at: Size, effects: Effects, mixes: Set<Skips>) {
  require at < job.steps.size and are_effects_of(job, at, effects)
  require every effect in effects { effect.is_empty() }
  require every skips in mixes { at < skips.size }
  claim has_all_branches(mixes, mixes, at, effects) and has_only_branches(mixes, mixes, at, effects)
}

proof fn a_skip_changes_nothing(
  job: Job,
  kept: [Outcome],
  way: [Outcome],
  skips: Skips,
  longer: List<Outcome>,
) {
  require way.size < job.steps.size and is_way_on(job, kept, way) and are_skips_of(job, way, skips)
  require skips[way.size] and longer == way + [:skipped]
  claim is_way_on(job, kept, longer) and are_skips_of(job, longer, skips)
  claim can_happen(job, kept, way.size + 1, skips)
}

proof fn a_code_has_its_effect(
  job: Job,
  kept: [Outcome],
  way: [Outcome],
  skips: Skips,
  code: Code,
  effect: [Size],
  branch: Skips,
  longer: List<Outcome>,
) {
  require way.size < job.steps.size and is_way_on(job, kept, way) and are_skips_of(job, way, skips)
  require not skips[way.size] and longer == way + [:ran(code)]
  require code <= job.steps[way.size].highest_accepted
  require is_effect(job, way.size, code, effect) and is_with_effect(branch, skips, effect)
  claim is_way_on(job, kept, longer) and are_skips_of(job, longer, branch)
  claim can_happen(job, kept, way.size + 1, branch)
}

proof fn a_way_is_covered(
  job: Job,
  kept: [Outcome],
  before: Futures,
  effects: Effects,
  next: Set<Skips>,
  longer: List<Outcome>,
) {
  spec at = before.next_step

  require at < job.steps.size and before.follow(job, kept) and are_effects_of(job, at, effects)
  require has_all_branches(next, before.mixes, at, effects)
  require longer.size == at + 1 and is_way_on(job, kept, longer)

  claim any branch in next { are_skips_of(job, longer, branch) }

  way = longer[..at]
  prove every skips in before.mixes {
    if are_skips_of(job, way, skips) {
      any branch in next { are_skips_of(job, longer, branch) }
    }
  } by {
    match longer[at] {
      :skipped => a_skip_changes_nothing(job, kept, way, skips, longer)
      :ran(code) => {
        prove every effect in effects {
          if is_effect(job, at, code, effect) {
            every branch in next {
              if is_with_effect(branch, skips, effect) { are_skips_of(job, longer, branch) }
            }
          }
        }
      }
    }
  }
}

proof fn a_branch_can_happen(
  job: Job,
  kept: [Outcome],
  way: List<Outcome>,
  skips: Skips,
  effects: Effects,
  branch: Skips,
) {
  spec at = way.size

  require at < job.steps.size and is_way_on(job, kept, way) and are_skips_of(job, way, skips)
  require are_effects_of(job, at, effects) and is_branch(branch, skips, at, effects)

  claim can_happen(job, kept, at + 1, branch)

  if skips[at] {
    a_skip_changes_nothing(job, kept, way, skips, way + [:skipped])
  } else if effects.first_where(effect => is_with_effect(branch, skips, effect)) is some(effect) {
    prove every code: Code {
      if code <= job.steps[at].highest_accepted and is_effect(job, at, code, effect) {
        can_happen(job, kept, at + 1, branch)
      }
    } by {
      a_code_has_its_effect(job, kept, way, skips, code, effect, branch, way + [:ran(code)])
    }
  }
}

proof fn branches_cover_the_ways(
  job: Job,
  kept: [Outcome],
  before: Futures,
  effects: Effects,
  next: Set<Skips>,
) {
  spec at = before.next_step

  require at < job.steps.size and before.follow(job, kept) and are_effects_of(job, at, effects)
  require has_all_branches(next, before.mixes, at, effects)

  claim cover_ways(job, kept, at + 1, next)

  prove every way: List<Outcome> {
    if way.size == at + 1 and is_way_on(job, kept, way) {
      any skips in next { are_skips_of(job, way, skips) }
    }
  } by {
    a_way_is_covered(job, kept, before, effects, next, way)
  }
}

proof fn branches_can_happen(
  job: Job,
  kept: [Outcome],
  before: Futures,
  effects: Effects,
  next: Set<Skips>,
) {
  spec at = before.next_step

  require at < job.steps.size and before.follow(job, kept) and are_effects_of(job, at, effects)
  require has_only_branches(next, before.mixes, at, effects)

  claim every branch in next {
    branch.size == job.steps.size and can_happen(job, kept, at + 1, branch)
  }

  prove every branch in next, skips in before.mixes, way: List<Outcome> {
    if way.size == at
        and is_way_on(job, kept, way)
        and are_skips_of(job, way, skips)
        and is_branch(branch, skips, at, effects) {
      can_happen(job, kept, at + 1, branch)
    }
  } by {
    a_branch_can_happen(job, kept, way, skips, effects, branch)
  }
}
