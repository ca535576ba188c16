// Proves that asking about a publisher's sales tells an outsider nothing. Nothing calls this code.
import error
import server/http
import ../access
import ../ads_txt { Reading }
import ../ledger { Judged, Ledger }
import ../names { Domain }
import ../previews { ListPreview, Preview }
import ../queries { DaysQuery }
import ../stakes { Stakes }
import ../state { staff_role, State }
import ../withdrawals { Target }

// Every request that reads the ledger. Add a case for each new one.
pub type Question =
  | sale(Text)
  | list(Reading, DaysQuery)
  | withdrawal(List<Target>, DaysQuery)
  | stakes(DaysQuery)

type Answer =
  | sale(Judged?)
  | list(ListPreview)
  | withdrawal(Preview)
  | stakes(Stakes)
  | refused(error.Error)

fn answer(
  state: State,
  caller: http.SignedIn<Text>,
  domain: Domain,
  question: Question,
  clock: Moment,
) -> Answer {
  {
    viewer = access.viewer_for(state, caller, domain)
    match question {
      :sale(id) => :sale(viewer.sale(id))
      :list(proposed, days) => :list(previews.of_list(viewer, proposed, days, clock))
      :withdrawal(targets, days) =>
        :withdrawal(previews.of_withdrawal(viewer, targets, days, clock))
      :stakes(days) => :stakes(stakes.report(viewer, days, clock))
    }
  } catch refusal {
    :refused(refusal)
  }
}

// An outsider is refused, and in just the same way whatever the ledger holds.
pub fn outsider_learns_nothing(
  edit state: State,
  caller: http.SignedIn<Text>,
  domain: Domain,
  question: Question,
  clock: Moment,
  take other_ledger: Ledger,
) -> ProofOnly<Bool> fails nothing {
  claim result

  // This doesn't call access.stet, or a mistake there would change the rule along with the code.
  if caller.role >= staff_role or state.managers.get(domain)?.member == caller.id {
    return proof_only(true)
  }

  before = answer(state, caller, domain, question, clock)
  state.ledger = other_ledger
  after = answer(state, caller, domain, question, clock)
  proof_only(before is :refused(_) and identical(before, after))
}
