// What a new age for one marker would do to the samples in the cores that cite it.
import json { Json }
import ./age_model { AgeModel, Tie, runs_forward }
import ./dating { Age, Dating }
import ./sample_list { Sample }

// A core's markers, with this dating for one of them.
pub fn revised(ties: [Tie], marker_id: Str, dating: Dating) -> List<Tie> {
  claim result.size == ties.size and every i in 0..ties.size {
    result[i]
      == if ties[i].marker_id == marker_id {
        Tie { ..ties[i], age: dating.age, uncertainty: dating.uncertainty }
      } else {
        ties[i]
      }
  }

  ties.map(tie => if tie.marker_id == marker_id {
    Tie.of(tie.marker_id, tie.name, dating, tie.depth)
  } else {
    tie
  })
}

pub data ShiftedSample { sample: Sample, before: Age, after: Age }

// It's negative if the sample gets younger.
pub fn ShiftedSample.years(self) -> Int { @after - @before }

// The samples whose rounded ages differ between two sets of markers at the same depths. There are
// none if the core would run backward, since it would then have no ages.
pub fn shifted_samples(before: [Tie], after: [Tie], samples: [Sample]) -> List<ShiftedSample> {
  claim if runs_forward(before) and runs_forward(after) and are_at_same_depths(before, after) {
    are_shifts(before, after, samples, result)
  }

  claim runs_forward(after) or result.is_empty()

  (some(present), some(future)) = (AgeModel.of(before), AgeModel.of(after)) else return []
  samples.filter_map(sample => {
    middle = sample.span.middle()
    (was, now) = (try present.age_at(middle), try future.age_at(middle))
    if was == now { none } else { some(ShiftedSample { sample, before: was, after: now }) }
  })
}

// Whether `listed` has each sample whose age differs, with both of its ages, and no other.
pub spec fn are_shifts(
  before: [Tie],
  after: [Tie],
  samples: [Sample],
  listed: [ShiftedSample],
) -> Bool {
  has_all = every sample in samples {
    age_in(before, sample) == age_in(after, sample) or listed.any(it => it.sample == sample)
  }

  has_all and every it in listed {
    samples.has(it.sample)
      and it.before == age_in(before, it.sample)
      and it.after == age_in(after, it.sample)
      and it.before != it.after
  }
}

pub spec fn are_at_same_depths(one: [Tie], other: [Tie]) -> Bool {
  one.size == other.size and every i in 0..one.size { one[i].depth == other[i].depth }
}

pub spec fn age_in(ties: [Tie], sample: Sample) -> Age? {
  (try AgeModel.of(ties)).age_at(sample.span.middle())
}

// A core in which some samples shift.
pub data CoreShifts { key core_id: Text, core_name: Text, samples: List<ShiftedSample> }

// The whole group may see all of it.
pub CoreShifts is Json

// How many of a core's samples shift, and the years by which the one that moves furthest does.
pub data Tally { key core_id: Text, count: Int, largest: Int }

pub fn Tally.of(core: CoreShifts) -> Tally {
  claim result.core_id == core.core_id and result.count == core.samples.size
  claim every shifted in core.samples { shifted.years().abs() <= result.largest.abs() }
  claim core.samples.is_empty() or core.samples.any(shifted => shifted.years() == result.largest)

  largest = core.samples.max_by(shifted => shifted.years().abs())?.years() else 0
  Tally { core_id: core.core_id, count: core.samples.size, largest }
}
