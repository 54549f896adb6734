# Notes

## Open questions
- **Do zeros at the end count as decimal places?** They do here, so 12.500 USD and 500.00 JPY are
  refused. Both could be converted exactly, but 12.500 is also how many people write 12,500.
- **Which formats are the files in, and how does one include another?** SPEC.md doesn't say. The
  command reads YAML and JSON.
- **Which keys hold money, and what are they renamed to?** SPEC.md doesn't say. The command goes by
  the words in a key, and adds `minor` to it. Where the words leave doubt, it reports the number and
  leaves it alone.

## Rules that must always hold
1. A converted amount is worth exactly what it was. One with too many decimal places is refused, and
   never rounded.
2. A percentage or an exchange rate is never scaled.
3. An amount with no single clear currency stays as it is, and I'm told. That includes one that's
   shared under several currencies.
4. Nothing is converted twice, even if a run is killed or two run at once. A key and its value
   change together, or not at all.
5. Nothing else in my files changes: not a comment, not the layout, and not which setting overrides
   which. A dry run changes nothing at all.
