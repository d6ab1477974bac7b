// The remapping table's walker, for the boot loader and the verifier alike.
//
// An image is a header, a record for each domain, and then the tables. Numbers are little-endian.
//
//   header   8 bytes  "REMAPTB1"
//            4 bytes  the width of a physical address in bits, from 12 to 52
//            4 bytes  the number of domains
//            4 bytes  the number of tables
//   domain  28 bytes  its name, of letters, digits, '_' and '-', padded with zero bytes
//            4 bytes  the number of its top table, counting from 0
//   table   512 entries of 8 bytes
//
//   entry   bit 0        read
//           bit 1        write
//           bit 2        block: this upper entry maps memory, and doesn't lead to a table
//           bits 12..51  the number of the next table, or of the first physical page that it maps
//
// An entry with neither read nor write is absent, whatever else it holds. In any other, the
// remaining bits are zero.
//
// A device address has 39 bits: 9 for each level, and 12 for the offset in a page. So a block is
// 1 GiB in a top table and 2 MiB in a middle one. It may start at any physical page, but has to end
// within the physical space. A transfer needs its right in every entry on its path.
//
// A domain's tables form a tree, so it uses none of them twice. Two domains may use the same one.
#ifndef REMAP_H
#define REMAP_H

#include <stdbool.h>
#include <stddef.h>
#include <stdint.h>

enum { REMAP_READ = 1, REMAP_WRITE = 2, REMAP_NAME_BYTES = 28 };

// It points into the image, which has to outlive it.
typedef struct {
  uint64_t physical_pages;
  uint32_t domain_count, table_count;
  const uint8_t *domains, *tables;
} Remap;

typedef struct {
  bool is_out_of_memory;  // The check couldn't be finished, so the image may be sound.
  char message[200];
} RemapError;

// Checks the header and every entry that a domain leads to. Returns false if the image is refused,
// or if there isn't enough memory to check it.
bool remap_load(Remap *remap, const uint8_t *image, size_t size, RemapError *error);

// Writes a domain's name as a C string.
void remap_domain_name(const Remap *remap, uint32_t domain, char name[REMAP_NAME_BYTES + 1]);

typedef struct {
  unsigned rights;         // REMAP_READ and REMAP_WRITE. With neither, a transfer faults.
  uint64_t physical_page;  // Only meaningful if there are rights.
  uint64_t page_count;     // The same entry decides this many pages, starting with this one.
} RemapTranslation;

// Translates a device address's page number. An unknown domain or a page past 39 bits faults.
RemapTranslation remap_translate(const Remap *remap, uint32_t domain, uint64_t device_page);

// Counts the pages that fault, from this one up to the next that's mapped, or to the end of the
// device's addresses. It takes a translation for each absent entry on the way.
uint64_t remap_gap_pages(const Remap *remap, uint32_t domain, uint64_t device_page);

#endif
