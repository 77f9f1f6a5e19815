// Cuts long groups into pieces, for checkouts that can only load so many products in one.

import ./checkout { Group }

pub type MaxProducts = Int where 1 <= it <= 999_999

// Each group's pieces stand where it stood. A mix-and-match stays whole however long it is, since
// the checkout only counts a set within one group.
pub fn cut(take groups: List<Group>, max_products: MaxProducts?) -> List<Group> {
  limit = max_products else return groups
  groups.flat_map(group => pieces(group, limit))
}

fn pieces(group: Group, limit: MaxProducts) -> List<Group> {
  if group.deal is :mix(_) or group.products.size <= limit { return [group] }

  group.products.chunks(limit).map(products => Group { ..group, products: copy products })
}
