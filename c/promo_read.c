#include <stdlib.h>
#include <string.h>
#include "promo.h"

// A product's place in a group.
typedef struct {
  int64_t product;
  const promo_group *group;
  size_t line;
} member;

// The members are sorted by product, and then by first day. The groups' own lists aren't used.
struct promo_file {
  promo_group *groups;
  member *members;
  size_t group_count, member_count;
};

// In a shape, 9 stands for a digit and ? for any byte.
static const char header_shape[] = "H PROMO1 9999\r\n";
static const char group_shape[] = "G 999999 99999999 99999999 ? 99 99999999\r\n";
static const char item_shape[] = "I 9999999999999\r\n";
static const char trailer_shape[] = "T 9999999999\r\n";

typedef struct { const uint8_t *at; size_t left, line; } cursor;

static void *allocate(size_t count, size_t size) {
  void *memory = calloc(count + 1, size);
  if (!memory) abort();
  return memory;
}

// If the next record has this shape, moves past it and returns it.
static const uint8_t *next_record(cursor *in, const char *shape) {
  const uint8_t *record = in->at;
  size_t size = strlen(shape);
  if (in->left < size) return NULL;
  for (size_t i = 0; i < size; i++) {
    bool is_digit = record[i] >= '0' && record[i] <= '9';
    if (shape[i] == '9' ? !is_digit : shape[i] != '?' && record[i] != shape[i]) return NULL;
  }
  *in = (cursor){record + size, in->left - size, in->line + 1};
  return record;
}

static int64_t number(const uint8_t *digits, int width) {
  int64_t value = 0;
  for (int i = 0; i < width; i++) value = value * 10 + (digits[i] - '0');
  return value;
}

static bool is_day(int64_t day) {
  static const int lengths[] = {31, 28, 31, 30, 31, 30, 31, 31, 30, 31, 30, 31};
  int64_t year = day / 10000, month = day / 100 % 100;
  if (month < 1 || month > 12) return false;
  bool has_leap_day = month == 2 && year % 4 == 0 && (year % 100 != 0 || year % 400 == 0);
  return day % 100 >= 1 && day % 100 <= lengths[month - 1] + has_leap_day;
}

static bool is_deal(const promo_group *group) {
  if (group->value < 1) return false;
  switch (group->kind) {
    case PROMO_PERCENT: return group->size == 1 && group->value < 100;
    case PROMO_SPECIAL: return group->size == 1;
    case PROMO_PAY_FOR: return group->value < group->size;
    case PROMO_BUNDLE: return group->size > 1;
  }
  return false;
}

static const char *at_next_line(cursor *in, const char *reason) {
  in->line++;
  return reason;
}

// Returns why the records can't be read, and leaves the cursor's line there, or returns NULL.
static const char *read_records(promo_file *file, cursor *in, int64_t store) {
  const uint8_t *record = next_record(in, header_shape);
  if (!record) return at_next_line(in, "it isn't a promotion file");
  if (number(record + 9, 4) != store) return "the file is for another store";

  while ((record = next_record(in, group_shape))) {
    promo_group *group = &file->groups[file->group_count++];
    *group = (promo_group){
        .offer = number(record + 2, 6),
        .first = number(record + 9, 8),
        .last = number(record + 18, 8),
        .kind = (promo_kind)record[27],
        .size = number(record + 29, 2),
        .value = number(record + 32, 8),
    };
    if (!is_day(group->first) || !is_day(group->last) || group->last < group->first) {
      return "the group's days aren't valid";
    }
    if (!is_deal(group)) return "the group's deal isn't valid";

    size_t before = file->member_count;
    while ((record = next_record(in, item_shape))) {
      file->members[file->member_count++] = (member){number(record + 2, 13), group, in->line};
    }
    if (file->member_count == before) return "the group has no products";
  }

  record = next_record(in, trailer_shape);
  if (!record) return at_next_line(in, "the record is damaged or missing");
  if (number(record + 2, 10) != (int64_t)in->line - 1) return "the count of records is wrong";
  if (in->left > 0) return at_next_line(in, "there's more after the trailer");
  return NULL;
}

static int compare(int64_t a, int64_t b) { return (a > b) - (a < b); }

static int by_product_and_day(const void *left, const void *right) {
  const member *a = left, *b = right;
  if (a->product != b->product) return compare(a->product, b->product);
  if (a->group->first != b->group->first) return compare(a->group->first, b->group->first);
  return compare((int64_t)a->line, (int64_t)b->line);
}

promo_file *promo_read(const uint8_t *bytes, size_t size, int64_t store, promo_error *error) {
  promo_file *file = allocate(1, sizeof *file);
  file->groups = allocate(size / strlen(group_shape), sizeof *file->groups);
  file->members = allocate(size / strlen(item_shape), sizeof *file->members);

  cursor in = {bytes, size, 0};
  const char *reason = read_records(file, &in, store);
  *error = (promo_error){in.line, reason};

  qsort(file->members, file->member_count, sizeof *file->members, by_product_and_day);
  for (size_t i = 1; i < file->member_count && !error->reason; i++) {
    const member *a = &file->members[i - 1], *b = &file->members[i];
    if (a->product == b->product && b->group->first <= a->group->last) {
      *error = (promo_error){b->line, "the product is in two groups on one day"};
    }
  }

  if (!error->reason) return file;
  promo_free(file);
  return NULL;
}

void promo_free(promo_file *file) {
  free(file->groups);
  free(file->members);
  free(file);
}

static const promo_group *find_group(const promo_file *file, int64_t product, int64_t day) {
  size_t low = 0, high = file->member_count;
  while (low < high) {
    size_t middle = low + (high - low) / 2;
    const member *m = &file->members[middle];
    if (m->product < product || (m->product == product && m->group->last < day)) low = middle + 1;
    else if (m->product > product || m->group->first > day) high = middle;
    else return m->group;
  }
  return NULL;
}

typedef struct { const promo_group *group; int64_t count, shelf; } grouped_line;

static int by_group_dearest_first(const void *left, const void *right) {
  const grouped_line *a = left, *b = right;
  if (a->group != b->group) return a->group < b->group ? -1 : 1;
  return compare(b->shelf, a->shelf);
}

// `shelf` is the shelf price of the whole set, and `dearest` that of its first `value` units.
static int64_t set_price(const promo_group *group, int64_t shelf, int64_t dearest) {
  if (group->kind == PROMO_PERCENT) return shelf * (100 - group->value) / 100;
  if (group->kind == PROMO_PAY_FOR) return dearest;
  return shelf < group->value ? shelf : group->value;
}

int64_t promo_price(const promo_file *file, int64_t day, const promo_line *lines, size_t line_count) {
  grouped_line *grouped = allocate(line_count, sizeof *grouped);
  size_t count = 0;
  int64_t total = 0;
  for (size_t i = 0; i < line_count; i++) {
    const promo_group *group = find_group(file, lines[i].product, day);
    if (group) grouped[count++] = (grouped_line){group, lines[i].count, lines[i].shelf};
    else total += lines[i].count * lines[i].shelf;
  }
  qsort(grouped, count, sizeof *grouped, by_group_dearest_first);

  for (size_t i = 0; i < count;) {
    const promo_group *group = grouped[i].group;
    int64_t units = 0, shelf = 0, dearest = 0;  // The set that's being filled.
    for (; i < count && grouped[i].group == group; i++) {
      for (int64_t unit = 0; unit < grouped[i].count; unit++) {
        shelf += grouped[i].shelf;
        if (++units <= group->value) dearest = shelf;
        if (units < group->size) continue;
        total += set_price(group, shelf, dearest);
        units = shelf = dearest = 0;
      }
    }
    total += shelf;  // Units that don't make up a set.
  }

  free(grouped);
  return total;
}
