"""Prints src/unicode_14.stet. It needs Python 3.11, whose tables are those of Unicode 14.0."""

import textwrap
import unicodedata

assert unicodedata.unidata_version == "14.0.0"


def width(code):
    """Follows the rules of Stet's unicode.char_width, or returns None if there's no character."""
    category = unicodedata.category(chr(code))
    if category == "Cn":
        return None
    is_joining_jamo = 0x1160 <= code <= 0x11FF or 0xD7B0 <= code <= 0xD7FF
    if is_joining_jamo or (category in ("Cc", "Cf", "Me", "Mn") and code != 0xAD):
        return 0
    return 2 if unicodedata.east_asian_width(chr(code)) in ("W", "F") else 1


widths = [width(code) for code in range(0x110000)]
print("// The characters of Unicode 14.0, by their widths. scripts/unicode_14.py wrote this file.")
print("//")
print("// Each list has the start of a range, the code just past it, and so on in ascending order.")
for columns, name in enumerate(["zero_width", "narrow", "wide"]):
    has = [False] + [each == columns for each in widths]
    edges = " ".join(f"{code:#x}," for code in range(len(widths)) if has[code] != has[code + 1])
    print(f"\npub const {name}: [u32] = [")
    print(textwrap.fill(edges, 100, initial_indent="  ", subsequent_indent="  "))
    print("]")
