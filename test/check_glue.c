// Calls src/walker.c as Stet does, so that the sanitizers can watch it.
//
//   check_glue IMAGE...   loads and walks each sound image: whole, cut short, with a bit flipped,
//                         and with each allocation failing in turn

#include <stdbool.h>
#include <stdio.h>
#include <stdlib.h>
#include <string.h>

static unsigned allocation_count, failing_allocation;

static bool is_allocation_failing(void) { return ++allocation_count == failing_allocation; }

// The glue's functions are static, so it has to be included.
#define malloc(size) (is_allocation_failing() ? NULL : malloc(size))
#define calloc(count, size) (is_allocation_failing() ? NULL : calloc(count, size))
#include "remap.c"
#include "walker.c"
#undef malloc
#undef calloc

#define CHECK(condition) ((condition) ? (void)0 : fail(#condition))

enum { DEVICE_PAGES = 1 << 27, MAX_IMAGE_BYTES = 1 << 20, MAX_BLOCKS = 1000 };

static const char *path = "check_glue";

static void fail(const char *condition) {
  fprintf(stderr, "%s: expected %s\n", path, condition);
  exit(1);
}

// What stet.h promises the glue. Each block has its exact size, and lasts until the call is over.

static void *blocks[MAX_BLOCKS];
static size_t block_count;

static void *stet_allocate(size_t size) {
  void *block = calloc(size, 1);
  CHECK(block && block_count < MAX_BLOCKS);
  return blocks[block_count++] = block;
}

static void end_call(void) {
  while (block_count > 0) free(blocks[--block_count]);
}

static Bytes stet_bytes(const void *data, size_t size) {
  return (Bytes){memcpy(stet_allocate(size), data, size), size};
}

static Text stet_text(const char *data, size_t size) {
  return (Text){(const char *)stet_bytes(data, size).data, size};
}

static Text stet_string(const char *string) { return stet_text(string, strlen(string)); }

static void stet_append_items(void **data, size_t *size, size_t item_size, const void *items,
                              size_t count) {
  char *longer = stet_allocate((*size + count) * item_size);
  if (*size > 0) memcpy(longer, *data, *size * item_size);
  memcpy(longer + *size * item_size, items, count * item_size);
  *data = longer;
  *size += count;
}

static Table *loaded;
static LoadError load_error;

static StetOutcome accept_table(Table *table) {
  loaded = table;
  return (StetOutcome){.is_ok = true};
}

static StetOutcome fail_with_LoadError(LoadError failure) {
  load_error = failure;
  return (StetOutcome){.is_ok = false};
}

// Calling the glue

// Stet only copies a result once the glue has returned, so its bytes have to be there still.
static void read_text(Text text) {
  CHECK(text.size > 0);
  for (size_t at = 0; at < text.size; at++) CHECK(text.data[at] >= ' ' && text.data[at] <= '~');
}

static void walk(Table *table) {
  TextList names = walker_Table_domain_names(table);
  for (size_t at = 0; at < names.size; at++) read_text(names.data[at]);
  end_call();

  int64_t top = walker_Table_physical_pages(table);
  for (uint32_t domain = 0; domain < names.size; domain++) {
    for (int64_t page = 0; page < DEVICE_PAGES;) {
      Translation answer = walker_Table_translate(table, domain, page);
      CHECK(answer.page_count >= 1 && answer.page_count <= DEVICE_PAGES - page);
      CHECK(!answer.target.is_some || answer.target.value.page + answer.page_count <= top);
      page += answer.page_count;
    }
  }
  CHECK(!walker_Table_translate(table, UINT32_MAX, DEVICE_PAGES - 1).target.is_some);
}

// Returns false if the image isn't loaded. Its bytes are only lent for that one call.
static bool load_and_walk(const uint8_t *image, size_t size) {
  bool is_loaded = walker_Table_load(stet_bytes(image, size), accept_table).is_ok;
  if (!is_loaded && load_error.kind == LoadError_bad_image) read_text(load_error.bad_image);
  end_call();

  if (is_loaded) {
    walk(loaded);
    walker_free_Table(loaded);
    loaded = NULL;
  }
  return is_loaded;
}

static void check_image(uint8_t *image, size_t size) {
  allocation_count = 0;
  CHECK(load_and_walk(image, size));

  unsigned needed = allocation_count;
  for (failing_allocation = needed; failing_allocation > 0; failing_allocation--) {
    allocation_count = 0;
    CHECK(!load_and_walk(image, size) && load_error.kind == LoadError_out_of_memory);
  }

  for (size_t cut = 0; cut < size; cut++) {
    CHECK(!load_and_walk(image, cut) && load_error.kind == LoadError_bad_image);
  }

  // Nearly all of an image is absent entries, so only its other bytes are damaged.
  for (size_t at = 0; at < size; at++) {
    if (image[at] == 0) continue;
    for (int bit = 0; bit < 8; bit++) {
      image[at] ^= 1 << bit;
      CHECK(load_and_walk(image, size) || load_error.kind == LoadError_bad_image);
      image[at] ^= 1 << bit;
    }
  }
}

int main(int count, char **arguments) {
  CHECK(count > 1);
  for (int at = 1; at < count; at++) {
    static uint8_t image[MAX_IMAGE_BYTES];
    path = arguments[at];
    FILE *file = fopen(path, "rb");
    CHECK(file);
    size_t size = fread(image, 1, sizeof image, file);
    CHECK(feof(file));
    fclose(file);
    check_image(image, size);
  }
  return 0;
}
