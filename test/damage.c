// Feeds damaged files to the checkout's reader. sanitize.sh builds it with sanitizers, which stop it
// at any bad access, overflow or leak. The argument is the number of random files.
#include <stdlib.h>
#include <string.h>
#include "promo.h"

#define CHECK(fact) \
  do { if (!(fact)) fail(#fact, bytes, size); } while (0)
#define COUNT(array) (sizeof(array) / sizeof *(array))

enum { store = 7, most_bytes = 2048, most_shelf = 99999999 };
static const int64_t products[] = {11, 12, 13, 9999999999999};

// Every kind of deal, the widest fields, and products that move from group to group.
static const promo_group groups[] = {
    {1, 20270301, 20270307, PROMO_PAY_FOR, 3, 2, products, 2},
    {2, 20270308, 20270309, PROMO_SPECIAL, 1, 100, products + 1, 1},
    {3, 20270310, 20280229, PROMO_PERCENT, 1, 15, products, 3},
    {4, 20270301, 20270309, PROMO_BUNDLE, 2, 990, products + 2, 1},
    {999999, 101, 99991231, PROMO_BUNDLE, 99, 99999999, products + 3, 1},
};

static long accepted, refused;

static void fail(const char *fact, const uint8_t *bytes, size_t size) {
  fprintf(stderr, "expected %s, for this file:\n", fact);
  fwrite(bytes, 1, size, stderr);
  exit(1);
}

// The same numbers on every machine, so that a failure repeats.
static size_t below(size_t limit) {
  static uint64_t state = 1;
  state = state * 6364136223846793005u + 1442695040888963407u;
  return (state >> 33) % limit;
}

// Compares every two products of a well-formed file, without the reader's help.
static bool has_one_group_a_day(const uint8_t *bytes, size_t size) {
  const uint8_t *items[most_bytes / 17], *days[most_bytes / 17], *group_days = NULL;
  size_t count = 0;
  for (size_t at = 1; at < size; at++) {
    if (bytes[at - 1] != '\n') continue;
    if (bytes[at] == 'G') group_days = bytes + at + 9;
    if (bytes[at] != 'I') continue;
    for (size_t i = 0; i < count; i++) {
      if (memcmp(days[i] + 9, group_days, 8) < 0 || memcmp(group_days + 9, days[i], 8) < 0) continue;
      if (memcmp(items[i], bytes + at, 15) == 0) return false;
    }
    items[count] = bytes + at;
    days[count++] = group_days;
  }
  return true;
}

// Returns whether the file was accepted.
static bool try_file(const uint8_t *bytes, size_t size) {
  // A copy of just the right size lets the sanitizer see a read one byte past the end.
  uint8_t *exact = malloc(size);
  if (size > 0) memcpy(exact, bytes, size);
  promo_error error;
  promo_file *file = promo_read(exact, size, store, &error);
  free(exact);
  if (!file) {
    CHECK(error.reason && error.line >= 1 && error.line <= size + 1);
    refused++;
    return false;
  }

  CHECK(has_one_group_a_day(bytes, size));
  promo_line lines[COUNT(products)];
  int64_t full_price = 0;
  for (size_t i = 0; i < COUNT(lines); i++) {
    int64_t count = below(50) == 0 ? 9999 : 1 + (int64_t)below(5);
    lines[i] = (promo_line){products[i], count, below(2) ? most_shelf : 1 + (int64_t)below(1000)};
    full_price += lines[i].count * lines[i].shelf;
  }

  int64_t total = promo_price(file, 20270301 + (int64_t)below(12), lines, COUNT(lines));
  CHECK(0 <= total && total <= full_price);
  promo_free(file);
  accepted++;
  return true;
}

static size_t line_start(const uint8_t *bytes, size_t at) {
  while (at > 0 && bytes[at - 1] != '\n') at--;
  return at;
}

// Changes a byte or a digit, or removes or repeats some bytes or whole lines. Returns the new size.
static size_t damage(uint8_t *bytes, size_t size) {
  size_t kind = below(8), from = below(size);
  size_t to = from + below(size - from < 90 ? size - from : 90);
  bool is_digit = bytes[from] >= '0' && bytes[from] <= '9';
  if (kind == 0) bytes[from] = (uint8_t)below(256);
  if (kind >= 1 && kind <= 3 && is_digit) bytes[from] = '0' + below(10);
  if (kind <= 3) return size;

  if (below(4) > 0) from = line_start(bytes, from), to = line_start(bytes, to);
  if (kind <= 5) {
    memmove(bytes + from, bytes + to, size - to);
    return size - (to - from);
  }

  memmove(bytes + to, bytes + from, size - from);
  return size + (to - from);
}

// Without this, the trailer would catch nearly every line that was removed or repeated.
static void mend_trailer(uint8_t *bytes, size_t size) {
  if (size < 14 || bytes[size - 14] != 'T') return;
  size_t records = 0;
  for (size_t at = 0; at < size - 14; at++) records += bytes[at] == '\n';
  for (size_t at = size - 3; at >= size - 12; at--, records /= 10) bytes[at] = '0' + records % 10;
}

int main(int count, char **arguments) {
  if (count != 2) return 2;
  uint8_t good[most_bytes], bytes[most_bytes];
  FILE *written = tmpfile();
  if (!written || !promo_write(written, store, groups, COUNT(groups))) return 2;
  rewind(written);
  size_t good_size = fread(good, 1, sizeof good, written), size = good_size;
  fclose(written);

  memcpy(bytes, good, size);
  CHECK(try_file(bytes, size));
  for (size = 0; size < good_size; size++) CHECK(!try_file(bytes, size));
  for (size_t at = 0; at < size; at++) {
    for (int byte = 0; byte < 256; byte++) bytes[at] = (uint8_t)byte, try_file(bytes, size);
    bytes[at] = good[at];
  }

  // The reader sizes its tables from the file's size, and these fill them as far as they go.
  const char *fillers[] = {"I 0000000000011\r\n", "G 000001 20270301 20270307 M 03 00000002\r\n"};
  for (size_t i = 0; i < COUNT(fillers); i++) {
    size_t width = strlen(fillers[i]);
    for (size = 15 + 42; size + width <= most_bytes; size += width) {
      memcpy(bytes + size, fillers[i], width);
      CHECK(!try_file(bytes, size + width));
    }
  }

  long files = atol(arguments[1]);
  accepted = refused = 0;
  for (long turn = 0; turn < files; turn++) {
    memcpy(bytes, good, size = good_size);
    for (size_t edits = 1 + below(4); edits > 0; edits--) size = damage(bytes, size);
    if (below(4) > 0) mend_trailer(bytes, size);
    try_file(bytes, size);
  }

  printf("%ld damaged files were accepted, and %ld refused\n", accepted, refused);
  CHECK(accepted > files / 20 && refused > files / 20);  // Both paths get a fair share.
  return 0;
}
