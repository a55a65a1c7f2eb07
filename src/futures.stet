// Works out which steps a job could skip, as it goes on from a restart.
//
// Codes only matter for what they skip, so all the mixes of codes that skip the same steps are
// followed as one.
part proofs/futures

import ./history { Outcome, is_skipped, skip_reason }
import ./jobs { Code, Condition, Job }

// The most mixes of codes that are followed. Their number can double with each step.
pub const max_mixes = 1000

// Whether the job could get from `kept` to the history `way`. Each step that runs ends with a code
// that it accepts, and the skips follow from the codes.
pub spec fn is_way_on(job: Job, kept: [Outcome], way: [Outcome]) -> Bool {
  kept.size <= way.size <= job.steps.size
    and way[..kept.size] == kept
    and every at in kept.size..way.size {
      (way[at] is :skipped) == is_skipped(job.steps[at], way[..at])
        and if way[at] is :ran(code) { code <= job.steps[at].highest_accepted }
    }
}

// For each of the job's steps, whether the codes so far skip it.
pub type Skips = List<Bool>

pub spec fn are_skips_of(job: Job, way: [Outcome], skips: [Bool]) -> Bool {
  skips.size == job.steps.size and every at in 0..skips.size {
    skips[at] == if at < way.size { way[at] is :skipped } else { is_skipped(job.steps[at], way) }
  }
}

// What one step's codes can do. Each item has the later steps that some accepted code skips.
pub type Effects = List<List<Size>>

spec fn is_effect(job: Job, at: Int, code: Code, effect: [Size]) -> Bool {
  every later: Size {
    effect.has(later)
      == (at < later < job.steps.size and any condition in job.steps[later].skip_if {
        condition.step == at and condition.holds_for(code)
      })
  }
}

spec fn are_effects_of(job: Job, at: Int, effects: Effects) -> Bool {
  require 0 <= at < job.steps.size

  accepts = job.steps[at].highest_accepted
  (every code: Code {
    if code <= accepts {
      any effect in effects { is_effect(job, at, code, effect) }
    }
  })
    and every effect in effects {
      any code: Code { code <= accepts and is_effect(job, at, code, effect) }
    }
}

pub spec fn are_effects(job: Job, effects: [Effects]) -> Bool {
  effects.size == job.steps.size
    and every at in 0..effects.size { are_effects_of(job, at, effects[at]) }
}

// A skip of the step `skipped`.
data Test { skipped: Size, condition: Condition }

spec fn are_tests_of(job: Job, at: Int, tests: [Test]) -> Bool {
  every test: Test {
    tests.has(test)
      == (at < test.skipped < job.steps.size
        and test.condition.step == at
        and job.steps[test.skipped].skip_if.has(test.condition))
  }
}

fn tests_of(job: Job, at: Size) -> List<Test> {
  claim are_tests_of(job, at, result)

  var tests = List<Test>()
  for skipped in at + 1..job.steps.size {
    conditions = job.steps[skipped].skip_if.filter(condition => condition.step == at)
    tests.append(conditions.map(condition => Test { skipped, condition }))
  }

  tests
}

fn effect_of(job: Job, at: Size, tests: [Test], code: Code) -> List<Size> {
  proved require are_tests_of(job, at, tests)
  claim is_effect(job, at, code, result)

  effect = tests.filter(test => test.condition.holds_for(code)).map(test => test.skipped)
  prove every later in at + 1..job.steps.size {
    every condition in job.steps[later].skip_if {
      if condition.step == at and condition.holds_for(code) {
        tests.has(Test { skipped: later, condition }) and effect.has(later)
      }
    }
  }

  effect
}

fn effects_of(job: Job, at: Size) -> Effects {
  require at < job.steps.size
  claim are_effects_of(job, at, result)

  tests = tests_of(job, at)
  var effects = Effects()
  for code in 0..job.steps[at].highest_accepted + 1 {
    effects.push_unique(effect_of(job, at, tests, code))
  }

  effects
}

// The effects of each step's codes.
pub fn effects(job: Job) -> List<Effects> {
  claim are_effects(job, result)

  List.filled_by(job.steps.size, at => effects_of(job, at))
}

// What may be skipped once the steps before `next_step` are done. Each mix of their codes is known
// only by its skips.
pub data Futures { next_step: Size, mixes: Set<Skips> }

// Whether each way on from `kept` to the step `at` has its mix here.
pub spec fn cover_ways(job: Job, kept: [Outcome], at: Int, mixes: Set<Skips>) -> Bool {
  every way: List<Outcome> {
    if way.size == at and is_way_on(job, kept, way) {
      any skips in mixes { are_skips_of(job, way, skips) }
    }
  }
}

// Whether some way on from `kept` to the step `at` has these skips.
pub spec fn can_happen(job: Job, kept: [Outcome], at: Int, skips: [Bool]) -> Bool {
  any way: List<Outcome> {
    way.size == at and is_way_on(job, kept, way) and are_skips_of(job, way, skips)
  }
}

pub spec fn Futures.follow(self, job: Job, kept: [Outcome]) -> Bool {
  kept.size <= @next_step <= job.steps.size
    and cover_ways(job, kept, @next_step, @mixes)
    and every skips in @mixes {
      skips.size == job.steps.size and can_happen(job, kept, @next_step, skips)
    }
}

pub fn Futures.new(job: Job, kept: [Outcome]) -> Futures {
  require kept.size <= job.steps.size
  claim result.next_step == kept.size and result.follow(job, kept)

  skips = List.filled_by(job.steps.size, at => {
    if at < kept.size { kept[at] is :skipped } else { skip_reason(job.steps[at], kept) is not none }
  })

  var mixes = Set<Skips>()
  mixes.put(skips)
  Futures { next_step: kept.size, mixes }
}

// Whether the ways on from `kept` to some step have more than 1,000 different sets of skips.
pub spec fn has_too_many_mixes(job: Job, kept: [Outcome]) -> Bool {
  any at: Size, mixes: Set<Skips> {
    mixes.size > 1000 and every skips in mixes { can_happen(job, kept, at, skips) }
  }
}

// Goes on until just before a step. Returns false if there are too many mixes on the way.
pub fn Futures.reach(edit self, job: Job, kept: [Outcome], step: Size, effects: [Effects]) -> Bool {
  proved require @follow(job, kept) and are_effects(job, effects)
  require @next_step <= step <= job.steps.size
  claim if result {
    @next_step == step and @follow(job, kept)
  } else {
    has_too_many_mixes(job, kept)
  }

  while @next_step < step {
    invariant @follow(job, kept) and @next_step <= step

    at = @next_step
    spec before = self
    if effects[at].any(effect => not effect.is_empty()) {
      @mixes = split(@mixes, at, effects[at])
    } else {
      proof nothing_splits(job, at, effects[at], @mixes)
    }

    @next_step += 1
    proof branches_can_happen(job, kept, before, effects[at], @mixes)
    if @mixes.size > max_mixes { return false }
    proof branches_cover_the_ways(job, kept, before, effects[at], @mixes)
  }

  true
}

// Returns the mixes after the step `at`, but stops once there are too many.
fn split(mixes: Set<Skips>, at: Size, effects: Effects) -> Set<Skips> {
  claim has_only_branches(result, mixes, at, effects)
  claim result.size > max_mixes or has_all_branches(result, mixes, at, effects)

  var next = Set<Skips>()
  for skips in mixes {
    invariant every done in mixes { _rest.has(done) or has_branches(next, done, at, effects) }
    invariant has_only_branches(next, mixes, at, effects)

    spec before = next
    if skips[at] {
      next.add(skips)
    } else {
      for index, effect in effects {
        invariant every branch in before { next.has(branch) }
        invariant every branch in next {
          before.has(branch) or is_branch(branch, skips, at, effects)
        }

        invariant every done in effects[..index] {
          any branch in next { is_with_effect(branch, skips, done) }
        }

        next.put(with_effect(skips, effect))
      }
    }

    if next.size > max_mixes { break }
  }

  next
}

fn with_effect(skips: [Bool], effect: [Size]) -> Skips {
  claim is_with_effect(result, skips, effect)

  var marked = copy skips
  for at in effect { marked[at] = true }
  marked
}

// There's always a way on, since every step accepts 0.
pub proof fn a_way_goes_on(job: Job, kept: [Outcome], to: Size) {
  require kept.size <= to <= job.steps.size
  claim any way: List<Outcome> { way.size == to and is_way_on(job, kept, way) }
  decreases to

  if to > kept.size {
    a_way_goes_on(job, kept, to - 1)
    prove every way: List<Outcome> {
      if way.size == to - 1 and is_way_on(job, kept, way) {
        any longer: List<Outcome> { longer.size == to and is_way_on(job, kept, longer) }
      }
    } by {
      next: Outcome = if is_skipped(job.steps[to - 1], way) { :skipped } else { :ran(0) }
      longer = way + [next]
      prove every at in 0..to { longer[..at] == way[..at] }
    }
  }
}
