// Laws about several calls. This file is only here for its proofs, and callers can't import it.

import ./kindred { Ban, Corpus, Expansion, Request, expand }

// Rejecting an item gives the same expansion as banning it from the start, and is refused exactly
// when that would be. `earlier` stands for any rejections that came before. A ban takes back the
// acceptances that it covers.
pub fn rejecting_is_banning(
  corpus: Corpus,
  request: Request,
  earlier: [Ban],
  category: Str,
  item: Str,
) -> ProofOnly<Bool> {
  claim if succeeds { result }

  expansion = expand(corpus, request).with_bans(earlier)
  bans = request.bans + earlier + [Ban { item, category }]
  acceptances = request.acceptances.filter(each => not bans.any(ban => {
    ban.item == each.item and (ban.category is none or ban.category == each.category)
  }))

  rejected: Expansion? = expansion.reject(category, item) catch _ { none }
  banned: Expansion? = expand(corpus, Request { ..request, bans, acceptances }) catch _ { none }
  proof_only(identical(rejected, banned))
}
