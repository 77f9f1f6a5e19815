// Promotion files for the checkout. This module is plain C11, and knows nothing of its callers.
//
// A file is for one store. It has fixed-width ASCII records, each of which ends in CR LF:
//
//   H PROMO1 0007                              the header, with the store
//   G 000101 20270301 20270307 M 03 00000002   a group: offer, first and last day, kind, size, value
//   I 7891000000011                            a product of the group above, of which it has 1 or more
//   T 0000000003                               the trailer, with the number of records before it
//
// A product may belong to only one group on any day.
#ifndef PROMO_H
#define PROMO_H

#include <stdbool.h>
#include <stddef.h>
#include <stdint.h>
#include <stdio.h>

typedef enum {
  PROMO_PERCENT = 'P',  // Each unit has `value` percent off, rounded down to a centavo. Size is 1.
  PROMO_SPECIAL = 'S',  // Each unit costs at most `value` centavos. Size is 1.
  PROMO_PAY_FOR = 'M',  // Of any `size` units, only the dearest `value` are paid for.
  PROMO_BUNDLE = 'B',   // Any `size` units cost at most `value` centavos together.
} promo_kind;

typedef struct {
  int64_t offer;
  int64_t first, last;  // Days are written as YYYYMMDD, and both ends are included.
  promo_kind kind;
  int64_t size, value;
  const int64_t *products;
  size_t product_count;
} promo_group;

// The old writer. Where groups overlap, the last one takes the product, and the earlier ones lose
// it for all of their days. Returns false if the file couldn't be written.
bool promo_write(FILE *out, int64_t store, const promo_group *groups, size_t group_count);

typedef struct promo_file promo_file;
typedef struct { size_t line; const char *reason; } promo_error;

// Reads a store's file. Returns NULL and fills in `error` if the file is damaged, is for another
// store, or has a product in two groups on one day.
promo_file *promo_read(const uint8_t *bytes, size_t size, int64_t store, promo_error *error);
void promo_free(promo_file *file);

// Some units of one product, with the shelf price of each in centavos.
typedef struct { int64_t product, count, shelf; } promo_line;

// Returns what a basket costs on a day, in centavos. A group's units are put into sets from the
// dearest down, so the order of scanning doesn't matter. No deal ever raises a price.
int64_t promo_price(const promo_file *file, int64_t day, const promo_line *lines, size_t line_count);

#endif
