// Laws about several calls. This file is only here for its proofs, and callers can't import it.

import ./decisions { is_lifted, is_revision, is_taken_back, tidy }
import ./kindred { Acceptance, Ban, Corpus, Expansion, Request, expand }

// Rejecting an item gives the same expansion as banning it from the start, and is refused exactly
// when that would be. `earlier` stands for any rejections that came before. A ban takes back the
// acceptance that it covers.
pub fn rejecting_is_banning(
  corpus: Corpus,
  request: Request,
  earlier: [Ban],
  category: Str,
  item: Str,
) -> ProofOnly<Bool> {
  claim if succeeds { result }

  expansion = expand(corpus, request).with_bans(earlier)
  bans = request.bans + earlier + [Ban { item, category }]
  acceptances = expansion.request.acceptances.filter(each => each != Acceptance { item, category })
  prove acceptances == expansion.request.acceptances.filter(each => {
    not is_taken_back(expansion.request, each, [], [Ban { item, category }])
  })

  prove expansion.request.bans.filter(ban => not is_lifted(ban, [])) == expansion.request.bans
  prove is_revision(
    Request { ..request, bans, acceptances },
    expansion.request,
    [],
    [Ban { item, category }],
  )
  rejected: Expansion? = expansion.reject(category, item) catch _ { none }
  banned: Expansion? = expand(corpus, Request { ..request, bans, acceptances }) catch _ { none }
  proof_only(identical(rejected, banned))
}

// A call's decisions give the same expansion as a fresh request with just those that stand, and are
// refused exactly when that would be. Its result is again what `expand` returns for some request,
// so this covers each call of a series.
pub fn deciding_is_asking_afresh(
  corpus: Corpus,
  request: Request,
  acceptances: [Acceptance],
  bans: [Ban],
  standing: Request,
) -> ProofOnly<Bool> {
  claim if succeeds and is_revision(standing, tidy(request), acceptances, bans) { result }

  expansion = expand(corpus, request)
  decided: Expansion? = expansion.with_decisions(acceptances, bans) catch _ { none }
  fresh: Expansion? = expand(corpus, standing) catch _ { none }
  proof_only(identical(decided, fresh))
}

// A review can be saved as its expansion's request, which gives that expansion again.
pub fn a_saved_request_gives_the_same(corpus: Corpus, request: Request) -> ProofOnly<Bool> {
  claim if succeeds { result }

  expansion = expand(corpus, request)
  again: Expansion? = expand(corpus, expansion.request) catch _ { none }
  proof_only(again is some(same) and identical(same, expansion))
}
