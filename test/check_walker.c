// Checks the walker by itself, on more pages and images than a Stet test has time for. The images
// come from a fixed seed, so every run is the same.
//
//   check_walker pages    translates every device page of two domains, one at a time
//   check_walker damage   loads damaged images, and walks those that are accepted
//   check_walker memory   fails each of the walker's allocations in turn

// helpers.sh renames the walker's allocators. This file needs the real ones.
#undef malloc
#undef calloc

#include <inttypes.h>
#include <stdio.h>
#include <stdlib.h>
#include <string.h>

#include "remap.h"

#define CHECK(condition) ((condition) ? (void)0 : fail(#condition))

enum { DEVICE_PAGES = 1 << 27, PHYSICAL_BITS = 32, BLOCK = 4 };
enum { TABLES_START = 20 + 2 * 32, TABLE_BYTES = 4096, MAX_TABLES = 256 };

static struct { unsigned image; uint32_t domain; uint64_t page; } now;

static void fail(const char *condition) {
  fprintf(stderr, "image %u, domain %" PRIu32 ", device page %#" PRIx64 ": expected %s\n", now.image,
          now.domain, now.page, condition);
  exit(1);
}

static uint64_t random_below(uint64_t limit) {
  static uint64_t state = 1;
  state = state * UINT64_C(6364136223846793005) + UINT64_C(1442695040888963407);
  return (state >> 24) % limit;
}

// The walker's allocations, which are numbered from 1

static unsigned allocation_count, failing_allocation;

void *scarce_malloc(size_t size) {
  return ++allocation_count == failing_allocation ? NULL : malloc(size);
}

void *scarce_calloc(size_t count, size_t size) {
  return ++allocation_count == failing_allocation ? NULL : calloc(count, size);
}

// Building an image

static uint8_t image[TABLES_START + MAX_TABLES * TABLE_BYTES];
static unsigned table_count;

static void put(size_t at, int size, uint64_t value) {
  for (int byte = 0; byte < size; byte++) image[at + byte] = (uint8_t)(value >> 8 * byte);
}

static size_t entry_offset(unsigned table, unsigned index) {
  return TABLES_START + (size_t)table * TABLE_BYTES + index * 8;
}

// An upper table leads to another from every `stride`th entry, and from its last. Its other entries
// map memory or are absent. Half of those that map memory end at the top of it.
static unsigned add_table(int level, unsigned stride) {
  CHECK(table_count < MAX_TABLES);
  unsigned table = table_count++;
  uint64_t last_start = (UINT64_C(1) << (PHYSICAL_BITS - 12)) - (UINT64_C(1) << 9 * level);
  for (unsigned index = 0; index < 512; index++) {
    uint64_t entry;
    if (level > 0 && (index % stride == 0 || index == 511)) {
      entry = (uint64_t)add_table(level - 1, stride) << 12;
      entry |= 1 + random_below(3);
    } else {
      entry = (random_below(2) ? last_start : random_below(last_start)) << 12;
      entry |= random_below(4) | (level > 0 ? BLOCK : 0);
    }
    put(entry_offset(table, index), 8, entry);
  }
  return table;
}

// The second domain has the first one's top entries in reverse, with other rights, so the two use
// the same lower tables.
static size_t build_image(unsigned stride) {
  table_count = 0;
  unsigned first = add_table(2, stride), second = table_count++;
  for (unsigned index = 0; index < 512; index++) {
    size_t at = entry_offset(second, index);
    memcpy(image + at, image + entry_offset(first, 511 - index), 8);
    image[at] = (uint8_t)((image[at] & BLOCK) | random_below(4));
  }

  memcpy(image, "REMAPTB1", 8);
  put(8, 4, PHYSICAL_BITS);
  put(12, 4, 2);
  put(16, 4, table_count);
  memset(image + 20, 0, 32);
  image[20] = 'a';
  put(48, 4, first);
  memset(image + 52, 'b', REMAP_NAME_BYTES);
  put(80, 4, second);
  return entry_offset(table_count, 0);
}

// Walking it

// Translates the current page, and checks that some table could give that answer.
static RemapTranslation translate(const Remap *remap) {
  RemapTranslation answer = remap_translate(remap, now.domain, now.page);
  CHECK(answer.rights <= (REMAP_READ | REMAP_WRITE));
  CHECK(answer.page_count >= 1 && answer.page_count <= DEVICE_PAGES - now.page);
  if (answer.rights) {
    CHECK(answer.physical_page < remap->physical_pages);
    CHECK(answer.page_count <= remap->physical_pages - answer.physical_page);
  }
  return answer;
}

static uint64_t gap_pages(const Remap *remap) {
  uint64_t count = remap_gap_pages(remap, now.domain, now.page);
  CHECK(count <= DEVICE_PAGES - now.page);
  return count;
}

// The verifier skips the pages that an answer or a gap covers. Each has to translate as it says.
static void check_every_page(void) {
  Remap remap;
  RemapError error;
  CHECK(remap_load(&remap, image, build_image(64), &error));

  for (now.domain = 0; now.domain < remap.domain_count; now.domain++) {
    RemapTranslation before = {.page_count = 1};
    uint64_t gap_end = 0;
    for (now.page = 0; now.page < DEVICE_PAGES; now.page++) {
      RemapTranslation answer = translate(&remap);
      if (now.page == 0 || before.rights) gap_end = now.page + gap_pages(&remap);
      CHECK(answer.rights ? now.page == gap_end : now.page < gap_end);
      if (before.page_count > 1) {
        CHECK(answer.rights == before.rights && answer.page_count == before.page_count - 1);
        CHECK(!answer.rights || answer.physical_page == before.physical_page + 1);
      }
      before = answer;
    }
  }
}

static void walk(const Remap *remap) {
  for (now.domain = 0; now.domain < remap->domain_count; now.domain++) {
    char name[REMAP_NAME_BYTES + 1];
    remap_domain_name(remap, now.domain, name);
    CHECK(strlen(name) >= 1);

    for (now.page = 0; now.page < DEVICE_PAGES;) {
      RemapTranslation answer = translate(remap);
      if (!answer.rights) CHECK(gap_pages(remap) >= answer.page_count);
      now.page += answer.page_count;
    }
    CHECK(remap_translate(remap, now.domain, DEVICE_PAGES).rights == 0);
    CHECK(remap_translate(remap, now.domain, UINT64_MAX).rights == 0);
  }
  CHECK(remap_translate(remap, remap->domain_count, 0).rights == 0);
  CHECK(remap_translate(remap, UINT32_MAX, 0).rights == 0);
}

// Damages the image in one way, and returns its new size.
static size_t damage(size_t size) {
  unsigned table = (unsigned)random_below(table_count);
  size_t link = entry_offset(table, random_below(2) ? 0 : 511);
  size_t anywhere = random_below(size + 1);
  uint64_t byte = random_below(256);
  switch (random_below(8)) {
    case 0: put(random_below(TABLES_START), 1, byte); return size;
    case 1: put(anywhere, 1, byte); return size;
    case 2: put(link + random_below(8), 1, byte); return size;
    case 3: image[link] ^= BLOCK; return size;
    // An entry or a domain leads to another table, which may be just past the end.
    case 4: put(link, 8, random_below(table_count + 1) << 12 | (byte & 3)); return size;
    case 5: put(byte % 2 ? 48 : 80, 4, random_below(table_count + 1)); return size;
    // The image is cut, with or without a header that says so.
    case 6: put(16, 4, table); return entry_offset(table, 0);
    default: return byte % 2 ? anywhere : random_below(TABLES_START);
  }
}

static void check_damaged_images(void) {
  enum { IMAGES = 20000 };
  unsigned loaded = 0;
  for (now.image = 0; now.image < IMAGES; now.image++) {
    size_t size = build_image(512);
    for (unsigned times = 0; times <= now.image % 3; times++) size = damage(size);

    // In a block of its own, a read past either end of the image meets the sanitizer.
    uint8_t *exact = malloc(size);
    CHECK(exact || size == 0);
    if (size > 0) memcpy(exact, image, size);

    Remap remap;
    RemapError error = {.is_out_of_memory = true};
    if (remap_load(&remap, exact, size, &error)) {
      loaded++;
      walk(&remap);
    } else {
      CHECK(!error.is_out_of_memory && strlen(error.message) > 0);
    }
    free(exact);
  }

  // It would show little if nearly all were refused, or nearly none.
  CHECK(loaded > IMAGES / 20 && loaded < IMAGES / 2);
}

// Whichever allocation fails, a sound image isn't loaded unchecked, and isn't blamed.
static void check_scarce_memory(void) {
  size_t size = build_image(512);
  Remap remap;
  RemapError error;
  CHECK(remap_load(&remap, image, size, &error));

  unsigned needed = allocation_count;
  CHECK(needed > 0);
  for (failing_allocation = 1; failing_allocation <= needed; failing_allocation++) {
    allocation_count = 0;
    error = (RemapError){0};
    CHECK(!remap_load(&remap, image, size, &error) && error.is_out_of_memory);
  }
}

int main(int count, char **arguments) {
  CHECK(count == 2);
  if (strcmp(arguments[1], "pages") == 0) {
    check_every_page();
  } else if (strcmp(arguments[1], "memory") == 0) {
    check_scarce_memory();
  } else {
    CHECK(strcmp(arguments[1], "damage") == 0);
    check_damaged_images();
  }
  return 0;
}
