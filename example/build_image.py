"""Builds a table image for the example and the test scripts: build_image.py < LAYOUT > IMAGE

Each line of a layout is DOMAIN DEVICE_ADDRESS PHYSICAL_ADDRESS 4k|2m|1g r|w|rw, for one entry.
The format of the image is in walker/remap.h. Its physical addresses have 40 bits.
"""
import struct
import sys

LEVELS = {"4k": 0, "2m": 1, "1g": 2}
RIGHTS = {"r": 1, "w": 2, "rw": 3}
BLOCK = 4

tables = []
top_tables = {}


def add_table():
    tables.append([0] * 512)
    return len(tables) - 1


def add_entry(domain, device, physical, level, rights):
    if device % (4096 << 9 * level) or device >> 39 or physical % 4096:
        raise ValueError("an address is misaligned or out of range")
    if len(domain) > 28:
        raise ValueError("the name is too long")
    if domain not in top_tables:
        top_tables[domain] = add_table()

    indexes = [device >> shift & 511 for shift in (30, 21, 12)][: 3 - level]
    table = tables[top_tables[domain]]
    for index in indexes[:-1]:
        if table[index] & BLOCK:
            raise ValueError("the device address is inside a block")
        if not table[index]:
            table[index] = add_table() << 12 | RIGHTS["rw"]
        table = tables[table[index] >> 12]

    if table[indexes[-1]]:
        raise ValueError("the device address is already in use")
    table[indexes[-1]] = physical | rights | (BLOCK if level else 0)


for number, line in enumerate(sys.stdin, 1):
    words = line.split("#")[0].split()
    if not words:
        continue
    try:
        domain, device, physical, size, rights = words
        add_entry(domain, int(device, 16), int(physical, 16), LEVELS[size], RIGHTS[rights])
    except (KeyError, ValueError) as error:
        sys.exit(f"line {number}: {error}")

write = sys.stdout.buffer.write
write(struct.pack("<8s3I", b"REMAPTB1", 40, len(top_tables), len(tables)))
for domain, top in top_tables.items():
    write(struct.pack("<28sI", domain.encode(), top))
for table in tables:
    write(struct.pack("<512Q", *table))
