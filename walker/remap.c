#include "remap.h"

#include <inttypes.h>
#include <stdarg.h>
#include <stdio.h>
#include <stdlib.h>
#include <string.h>

enum {
  HEADER_BYTES = 20,
  DOMAIN_BYTES = REMAP_NAME_BYTES + 4,
  ENTRY_BYTES = 8,
  INDEX_BITS = 9,
  TABLE_ENTRIES = 1 << INDEX_BITS,
  TABLE_BYTES = TABLE_ENTRIES * ENTRY_BYTES,
  PAGE_BITS = 12,
  MAX_PHYSICAL_BITS = 52,
  LEAF_LEVEL = 0,
  TOP_LEVEL = 2,
  RIGHTS = REMAP_READ | REMAP_WRITE,
  BLOCK = 4,
};

static const uint64_t NUMBER_MASK = (UINT64_C(1) << MAX_PHYSICAL_BITS) - (UINT64_C(1) << PAGE_BITS);

// Reading the image

static uint32_t le32(const uint8_t *at) {
  return at[0] | (uint32_t)at[1] << 8 | (uint32_t)at[2] << 16 | (uint32_t)at[3] << 24;
}

static const uint8_t *domain_record(const Remap *remap, uint32_t domain) {
  return remap->domains + (size_t)domain * DOMAIN_BYTES;
}

static uint32_t top_table(const Remap *remap, uint32_t domain) {
  return le32(domain_record(remap, domain) + REMAP_NAME_BYTES);
}

static uint64_t entry_at(const Remap *remap, uint64_t table, unsigned index) {
  const uint8_t *at = remap->tables + table * TABLE_BYTES + index * ENTRY_BYTES;
  return le32(at) | (uint64_t)le32(at + 4) << 32;
}

static uint64_t entry_number(uint64_t entry) { return (entry & NUMBER_MASK) >> PAGE_BITS; }

static bool maps_memory(uint64_t entry, int level) { return level == LEAF_LEVEL || entry & BLOCK; }

static uint64_t pages_per_entry(int level) { return UINT64_C(1) << (level * INDEX_BITS); }

void remap_domain_name(const Remap *remap, uint32_t domain, char name[REMAP_NAME_BYTES + 1]) {
  memcpy(name, domain_record(remap, domain), REMAP_NAME_BYTES);
  name[REMAP_NAME_BYTES] = '\0';
}

// Loading

static bool refuse(RemapError *error, const char *format, ...) {
  error->is_out_of_memory = false;
  va_list arguments;
  va_start(arguments, format);
  vsnprintf(error->message, sizeof error->message, format, arguments);
  va_end(arguments);
  return false;
}

static bool lack_memory(RemapError *error) {
  *error = (RemapError){.is_out_of_memory = true, .message = "there isn't enough memory"};
  return false;
}

static bool is_valid_name(const uint8_t *name) {
  static const char allowed[] = "abcdefghijklmnopqrstuvwxyzABCDEFGHIJKLMNOPQRSTUVWXYZ0123456789_-";
  size_t size = 0;
  while (size < REMAP_NAME_BYTES && name[size] && strchr(allowed, name[size])) size++;
  for (size_t at = size; at < REMAP_NAME_BYTES; at++) {
    if (name[at]) return false;
  }
  return size > 0;
}

static int compare_names(const void *a, const void *b) { return memcmp(a, b, REMAP_NAME_BYTES); }

static bool check_names(const Remap *remap, RemapError *error) {
  for (uint32_t domain = 0; domain < remap->domain_count; domain++) {
    if (!is_valid_name(domain_record(remap, domain))) {
      return refuse(error, "domain %" PRIu32 " has no valid name", domain);
    }
  }

  char (*names)[REMAP_NAME_BYTES + 1] = calloc(remap->domain_count, sizeof *names);
  if (!names) return lack_memory(error);
  for (uint32_t domain = 0; domain < remap->domain_count; domain++) {
    remap_domain_name(remap, domain, names[domain]);
  }
  qsort(names, remap->domain_count, sizeof *names, compare_names);

  bool is_valid = true;
  for (uint32_t at = 1; is_valid && at < remap->domain_count; at++) {
    if (compare_names(names[at - 1], names[at]) == 0) {
      is_valid = refuse(error, "two domains are named %s", names[at]);
    }
  }
  free(names);
  return is_valid;
}

// Returns what's wrong with an entry that's present, or NULL.
static const char *entry_fault(const Remap *remap, uint64_t entry, int level) {
  if (entry & ~(NUMBER_MASK | BLOCK | RIGHTS)) return "has reserved bits set";
  if (level == LEAF_LEVEL && entry & BLOCK) return "is a leaf, so it can't be a block";
  // A number has 40 bits, so this sum can't wrap.
  if (maps_memory(entry, level) &&
      entry_number(entry) + pages_per_entry(level) > remap->physical_pages) {
    return "runs past the top of the physical space";
  }
  return NULL;
}

typedef struct {
  const Remap *remap;
  RemapError *error;
  char name[REMAP_NAME_BYTES + 1];
  uint32_t mark;    // This domain's number plus one, since 0 is for a table that none has used.
  uint32_t *marks;  // For each table, the mark of the last domain that used it.
} TreeCheck;

static bool check_tree(TreeCheck *check, uint64_t table, int level) {
  if (table >= check->remap->table_count) {
    return refuse(check->error, "%s uses table %" PRIu64 ", which isn't there", check->name, table);
  }
  if (check->marks[table] == check->mark) {
    return refuse(check->error, "%s uses table %" PRIu64 " twice", check->name, table);
  }
  check->marks[table] = check->mark;

  for (unsigned index = 0; index < TABLE_ENTRIES; index++) {
    uint64_t entry = entry_at(check->remap, table, index);
    if (!(entry & RIGHTS)) continue;

    const char *fault = entry_fault(check->remap, entry, level);
    if (fault) {
      return refuse(check->error, "in %s, entry %u of table %" PRIu64 " %s", check->name, index,
                    table, fault);
    }
    if (!maps_memory(entry, level) && !check_tree(check, entry_number(entry), level - 1)) {
      return false;
    }
  }
  return true;
}

static bool check_trees(const Remap *remap, RemapError *error) {
  TreeCheck check = {.remap = remap, .error = error};
  check.marks = calloc(remap->table_count, sizeof *check.marks);
  if (!check.marks) return lack_memory(error);

  bool is_valid = true;
  for (uint32_t domain = 0; is_valid && domain < remap->domain_count; domain++) {
    remap_domain_name(remap, domain, check.name);
    check.mark = domain + 1;
    is_valid = check_tree(&check, top_table(remap, domain), TOP_LEVEL);
  }
  free(check.marks);
  return is_valid;
}

bool remap_load(Remap *remap, const uint8_t *image, size_t size, RemapError *error) {
  if (size < HEADER_BYTES || memcmp(image, "REMAPTB1", 8) != 0) {
    return refuse(error, "it isn't a remapping table image");
  }

  uint32_t physical_bits = le32(image + 8);
  uint32_t domain_count = le32(image + 12), table_count = le32(image + 16);
  if (physical_bits < PAGE_BITS || physical_bits > MAX_PHYSICAL_BITS) {
    return refuse(error, "a physical address has %d to %d bits, not %" PRIu32, PAGE_BITS,
                  MAX_PHYSICAL_BITS, physical_bits);
  }
  if (domain_count == 0 || table_count == 0) return refuse(error, "it has no domains or no tables");

  uint64_t tables_start = HEADER_BYTES + (uint64_t)domain_count * DOMAIN_BYTES;
  uint64_t expected_size = tables_start + (uint64_t)table_count * TABLE_BYTES;
  if (size != expected_size) {
    return refuse(error, "it has %zu bytes, but its header calls for %" PRIu64, size, expected_size);
  }

  *remap = (Remap){
      .physical_pages = UINT64_C(1) << (physical_bits - PAGE_BITS),
      .domain_count = domain_count,
      .table_count = table_count,
      .domains = image + HEADER_BYTES,
      .tables = image + tables_start,
  };
  return check_names(remap, error) && check_trees(remap, error);
}

// Translating

RemapTranslation remap_translate(const Remap *remap, uint32_t domain, uint64_t device_page) {
  if (domain >= remap->domain_count || device_page >= pages_per_entry(TOP_LEVEL + 1)) {
    return (RemapTranslation){.page_count = 1};
  }

  uint64_t table = top_table(remap, domain);
  unsigned rights = RIGHTS;
  for (int level = TOP_LEVEL;; level--) {
    uint64_t pages = pages_per_entry(level), offset = device_page % pages;
    uint64_t entry = entry_at(remap, table, device_page / pages % TABLE_ENTRIES);
    rights &= entry;
    if (!rights) return (RemapTranslation){.page_count = pages - offset};
    if (maps_memory(entry, level)) {
      return (RemapTranslation){rights, entry_number(entry) + offset, pages - offset};
    }
    table = entry_number(entry);
  }
}

uint64_t remap_gap_pages(const Remap *remap, uint32_t domain, uint64_t device_page) {
  uint64_t end = device_page;
  while (end < pages_per_entry(TOP_LEVEL + 1)) {
    RemapTranslation found = remap_translate(remap, domain, end);
    if (found.rights) break;
    end += found.page_count;
  }
  return end - device_page;
}
