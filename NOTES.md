# Notes

## Open questions about the spec
- **What is an exact copy?** Here it's the same text, character for character. The encoding and the
  kind of line ending may differ, since moving a file between systems changes those.
- **Does a passage "appear" in a tip if it's only laid out differently?** Here it does. Case,
  punctuation, bullets and line breaks are ignored, so such a passage isn't called lost.
- **What if the times look believable, but the wording disagrees?** Here one time against one is
  believed. A time that's out of order with two or more of the draft's relatives isn't.

## Rules that must always hold
1. Each distinct draft appears once, with all its locations.
2. No draft is its own ancestor.
3. A passage is called lost only if it appears in none of the branch tips.
4. A file's name carries no weight, even if it says "final".
5. File times set the direction only where they look believable. Where they're believed, no draft
   descends from a newer one.
6. My files are only read, and I'm told about any that couldn't be.
