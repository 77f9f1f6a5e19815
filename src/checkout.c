// The C side of checkout.stet. It only converts values, and leaves the work to c/.
// files: c
// cc: -Ic c/promo_write.c c/promo_read.c
#include <stdlib.h>
#include "promo.h"
#include "stet.h"

static int64_t day_of(TimeDate date) { return date.year * 10000 + date.month * 100 + date.day; }

static promo_group group_of(Group group) {
  promo_group out = {
      .offer = group.offer,
      .first = day_of(group.first),
      .last = day_of(group.last),
      .products = group.products.data,
      .product_count = group.products.size,
  };
  if (group.deal.kind == Deal_discount) {
    Discount discount = group.deal.discount;
    bool is_percent = discount.kind == Discount_percent_off;
    out.kind = is_percent ? PROMO_PERCENT : PROMO_SPECIAL;
    out.size = 1;
    out.value = is_percent ? discount.percent_off : discount.special.units;
  } else {
    SetCharge charge = group.deal.mix.charge;
    bool is_bundle = charge.kind == SetCharge_bundle;
    out.kind = is_bundle ? PROMO_BUNDLE : PROMO_PAY_FOR;
    out.size = group.deal.mix.size;
    out.value = is_bundle ? charge.bundle.units : charge.pay_for;
  }
  return out;
}

static Bytes checkout_old_write(int64_t store, GroupList groups) {
  promo_group *converted = stet_allocate(groups.size * sizeof *converted);
  for (size_t i = 0; i < groups.size; i++) converted[i] = group_of(groups.data[i]);

  char *text;
  size_t size;
  FILE *out = open_memstream(&text, &size);
  if (!out || !promo_write(out, store, converted, groups.size) || fclose(out) != 0) abort();

  Bytes file = stet_bytes(text, size);
  free(text);
  return file;
}

static int64_t price_of(const promo_file *file, Basket basket) {
  promo_line *lines = calloc(basket.lines.size + 1, sizeof *lines);
  if (!lines) abort();
  for (size_t i = 0; i < basket.lines.size; i++) {
    Line line = basket.lines.data[i];
    lines[i] = (promo_line){line.product, line.count, line.shelf.units};
  }

  int64_t total = promo_price(file, day_of(basket.day), lines, basket.lines.size);
  free(lines);
  return total;
}

static StetOutcome checkout_ring_up(Bytes bytes, int64_t store, BasketList baskets,
                                    StetOutcome ok(ReaisList result)) {
  promo_error error;
  promo_file *file = promo_read(bytes.data, bytes.size, store, &error);
  if (!file) {
    return fail_with_BadFile((BadFile){.line = error.line, .reason = stet_string(error.reason)});
  }

  ReaisList totals = {0};
  for (size_t i = 0; i < baskets.size; i++) {
    stet_push(&totals, (Reais){price_of(file, baskets.data[i])});
  }
  promo_free(file);
  return ok(totals);
}
