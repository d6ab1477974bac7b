// Answers the port in walker.stet by calling the walker.
// files: walker
// cc: -Iwalker walker/remap.c
#include <stdlib.h>
#include <string.h>

#include "remap.h"
#include "stet.h"

// It never changes once it's loaded, so any thread may query it.
struct Table {
  Remap remap;
  uint8_t image[];  // A copy, since Stet only lends its bytes for one call.
};

static StetOutcome walker_Table_load(Bytes image, StetOutcome ok(Table *result)) {
  Table *table = malloc(sizeof *table + image.size);
  if (!table) return fail_with_LoadError((LoadError){LoadError_out_of_memory});
  if (image.size > 0) memcpy(table->image, image.data, image.size);

  RemapError error;
  if (remap_load(&table->remap, table->image, image.size, &error)) return ok(table);
  free(table);
  if (error.is_out_of_memory) return fail_with_LoadError((LoadError){LoadError_out_of_memory});

  Text reason = stet_string(error.message);
  return fail_with_LoadError((LoadError){LoadError_bad_image, .bad_image = reason});
}

static void walker_free_Table(Table *self) { free(self); }

static int64_t walker_Table_physical_pages(Table *self) { return self->remap.physical_pages; }

static TextList walker_Table_domain_names(Table *self) {
  TextList names = {0};
  for (uint32_t domain = 0; domain < self->remap.domain_count; domain++) {
    char name[REMAP_NAME_BYTES + 1];
    remap_domain_name(&self->remap, domain, name);
    stet_push(&names, stet_string(name));
  }
  return names;
}

static Translation walker_Table_translate(Table *self, uint32_t domain, int64_t page) {
  static const Rights rights[] = {
      [REMAP_READ] = Rights_read_only,
      [REMAP_WRITE] = Rights_write_only,
      [REMAP_READ | REMAP_WRITE] = Rights_read_write,
  };

  RemapTranslation found = remap_translate(&self->remap, domain, page);
  if (!found.rights) {
    return (Translation){.page_count = remap_gap_pages(&self->remap, domain, page)};
  }

  Target target = {.page = found.physical_page, .rights = rights[found.rights]};
  return (Translation){
      .target = {.is_some = true, .value = target},
      .page_count = found.page_count,
  };
}
