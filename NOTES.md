# Notes

## Open questions about the spec
- "The history can be saved" doesn't say whether that is to carry on later or to read elsewhere.
  A save does both: it writes the record, and the chronicle as Markdown.

## Rules that must always hold
1. Every sentence of the chronicle opens to events that were really recorded, and its dates and
   counts are exactly theirs.
2. Every year that has passed belongs to exactly one age.
3. When the chronicler changes its mind, what happened stays as it was.
4. What the chronicler wrote in a year depends on nothing that happened later.
5. The map shows what the record says: no province changes hands without an event.
6. A saved history comes back as it was, and saving never erases years that were saved before.
