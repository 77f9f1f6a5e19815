// Takes one store from its plan to a released file, or to the reason that there isn't one.

import ./conflicts { Conflict }
import ./cutting { MaxProducts }
import ./decisions { Decided }
import ./effort { Effort, Quota, TooTangled }
import ./plan { Plan }
import ./release { Mismatch, Refusal, Release }
import ./schedule { Dated }
import ./settle { Dropped }
import ./test_baskets { TestBasket }
import ./withdrawals { Withdrawal }

pub type Verdict =
  | released(Release, groups: Size)
  | in_conflict(List<Dated<Conflict>>)
  | too_tangled(TooTangled, plain: List<Dated<Conflict>>)
  | refused(Refusal)

// The conflicts that are reported.
pub fn Verdict.conflicts(self) -> [Dated<Conflict>] {
  match self {
    :in_conflict(found) | :too_tangled(_, found) => found
    :released(..) | :refused(_) => []
  }
}

pub fn Verdict.mismatches(self) -> [Mismatch] {
  if self is :refused(:mispriced(found)) { found } else { [] }
}

pub data Outcome {
  verdict: Verdict,
  dropped: List<Dated<Dropped>>,
  withdrawn: List<Dated<Withdrawal>>,
}

// `given` has head office's own test baskets for the store.
pub fn of(
  plan: Plan,
  given: [TestBasket],
  decided: Decided = Set(),
  max_products: MaxProducts? = none,
  most_steps: Int = effort.most_steps,
) -> Outcome {
  // A file is only released if it was approved for this plan, with all of these baskets,
  // this limit and just the withdrawals that are reported. Nobody pays more for what else its
  // groups leave out, or for their being cut.
  claim if result.verdict is :released(file, _) {
    any release.approve(judged, groups, baskets, withdrawn, limit) returned approved {
      approved == file
        and identical(judged, plan)
        and baskets == given
        and withdrawn == result.withdrawn
        and limit == max_products
        and schedule.keeps_prices(plan, withdrawn, groups)
    }
  }

  // Nothing is withdrawn without a decision, in a held store either.
  claim schedule.are_called_for(plan, decided, result.withdrawn)

  planned = with Effort = Quota { steps: most_steps } { schedule.of(plan, decided) } catch e {
    plain = schedule.plain_conflicts_of(plan)
    return Outcome { verdict: :too_tangled(e, plain), dropped: [], withdrawn: [] }
  }

  (dropped, withdrawn) = (planned.dropped, planned.withdrawn)
  if not planned.conflicts.is_empty() {
    return Outcome { verdict: :in_conflict(planned.conflicts), dropped, withdrawn }
  }

  spec uncut = planned.groups
  groups = cutting.cut(planned.groups, max_products)
  proof schedule.pieces_keep_prices(plan, withdrawn, uncut, groups)
  approved = release.approve(plan, groups, given, withdrawn, max_products) catch refusal {
    return Outcome { verdict: :refused(refusal), dropped, withdrawn }
  }

  Outcome { verdict: :released(approved, groups.size), dropped, withdrawn }
}
