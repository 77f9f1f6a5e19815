#include <inttypes.h>
#include "promo.h"

static bool is_taken_later(const promo_group *groups, size_t count, size_t at, int64_t product) {
  for (size_t later = at + 1; later < count; later++) {
    if (groups[later].last < groups[at].first || groups[at].last < groups[later].first) continue;
    for (size_t i = 0; i < groups[later].product_count; i++) {
      if (groups[later].products[i] == product) return true;
    }
  }
  return false;
}

bool promo_write(FILE *out, int64_t store, const promo_group *groups, size_t group_count) {
  fprintf(out, "H PROMO1 %04" PRId64 "\r\n", store);
  int64_t records = 1;

  for (size_t at = 0; at < group_count; at++) {
    const promo_group *group = &groups[at];
    bool is_started = false;  // A group that has lost all its products is left out.
    for (size_t i = 0; i < group->product_count; i++) {
      if (is_taken_later(groups, group_count, at, group->products[i])) continue;
      if (!is_started) {
        fprintf(out, "G %06" PRId64 " %08" PRId64 " %08" PRId64 " %c %02" PRId64 " %08" PRId64 "\r\n",
                group->offer, group->first, group->last, group->kind, group->size, group->value);
        records++;
        is_started = true;
      }
      fprintf(out, "I %013" PRId64 "\r\n", group->products[i]);
      records++;
    }
  }

  fprintf(out, "T %010" PRId64 "\r\n", records);
  return !ferror(out);
}
