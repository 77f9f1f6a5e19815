// Cuts long groups into pieces, for checkouts that can only load so many products in one.

import ./checkout { Group }

pub type MaxProducts = Int where 1 <= it <= 999_999

// Each group's pieces stand where it stood. A mix-and-match stays whole however long it is, since
// the checkout only counts a set within one group.
pub fn cut(take groups: List<Group>, max_products: MaxProducts?) -> List<Group> {
  claim is_cut_from(result, old groups)

  // Only a mix-and-match can still be too long, and if nothing was, nothing is cut.
  claim every piece in result { piece.deal is :mix(_) or fits(piece, max_products) }
  claim if (every group in old groups { fits(group, max_products) }) { result == old groups }

  limit = max_products else return groups
  var written = List<Group>()
  for at, group in groups {
    invariant if (every whole in groups { fits(whole, max_products) }) { written == groups[..at] }

    written.append(pieces(group, limit))
  }

  written
}

pub spec fn fits(group: Group, max_products: MaxProducts?) -> Bool {
  if max_products is some(limit) { group.products.size <= limit }
}

// No product gains or loses an offer, a deal or a day, and each mix-and-match is still whole.
pub spec fn is_cut_from(written: [Group], groups: [Group]) -> Bool {
  every piece in written {
    any group in groups { is_piece_of(piece, group) }
  } and every group in groups { is_covered(group, written) }
}

spec fn is_covered(group: Group, written: [Group]) -> Bool {
  (if group.deal is :mix(_) { written.has(group) }) and every product in group.products {
    any piece in written { has_terms_of(piece, group) and piece.products.has(product) }
  }
}

spec fn is_piece_of(piece: Group, group: Group) -> Bool {
  has_terms_of(piece, group)
    and (if group.deal is :mix(_) { piece == group })
    and every product in piece.products { group.products.has(product) }
}

spec fn has_terms_of(piece: Group, group: Group) -> Bool {
  (piece.offer, piece.deal, piece.first, piece.last)
    == (group.offer, group.deal, group.first, group.last)
}

fn pieces(group: Group, limit: MaxProducts) -> List<Group> {
  claim is_covered(group, result) and every piece in result { is_piece_of(piece, group) }
  claim every piece in result { piece.deal is :mix(_) or fits(piece, limit) }
  claim if fits(group, limit) { result == [group] }

  if group.deal is :mix(_) or group.products.size <= limit { return [group] }

  group.products.chunks(limit).map(products => Group { ..group, products: copy products })
}
