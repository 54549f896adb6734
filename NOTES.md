# Notes

## Rules that must always hold
1. A converted amount is worth exactly what it was. One with too many decimal places is refused, and
   never rounded.
2. A percentage or an exchange rate is never scaled. That includes a pair's price, and any number that
   a label or a comment marks as a percentage, a rate or minor units. No answer gets one scaled, and no
   `--ignore` of another key switches a label off. When a comment holds an amount back, I'm told.
3. An amount with no single clear currency stays as it is, and I'm told. That includes one that's
   shared under several currencies, and an example's result that inherits one currency while the rest
   of that example states another.
4. Nothing is converted twice, whatever the answers, even if a run is killed or two run at once. A key
   and its value change together, or not at all. A second run with the same options and answers changes
   nothing, though the amounts around those that were left have been converted.
5. Nothing else in my files changes: not a comment, not the layout, and not which setting overrides
   which. No currency is written into them. Sharing and overriding are seen whether an include is
   written in place or comes through `<<`.
6. Answers only settle doubt, and a use that they settle counts as clear. Whatever is converted without
   them is converted to the same value with them. None gets an amount scaled that's shared under two
   currencies.
7. A dry run writes nothing, and `--only` writes no file that I didn't choose. An amount that it
   converts gets the same value as in a whole run. The file of answers is never changed or read as
   settings.

## Other rules

### Numbers and keys
- Zeros at the end count as decimal places, so 12.500 USD and 500.00 JPY are refused.
- The table gives a currency from 0 to 30 places. An amount in a currency that it lacks is left.
- `1,000`, `1e3`, `012`, `$5` and values with any tag but `!!str` are reported, and not converted.
- A quoted amount stays quoted, and a null is left as it is.
- The suffix follows the key's style: `fee_minor`, `fixedFeeMinor`, `fixed-fee-minor`, `FEE_MINOR`.
- The 0 or 1 of a flag has no point and no code, so `auto_refund: 1.00` and `auto_refund: 1 USD` are
  money.

### Currencies
- Currencies that are equally near and differ make an amount unclear. So does one that can't be
  read, such as `${CURRENCY}`. The parent's currency doesn't stand in for it.
- A flag such as `currency: false` states no currency, and nor does a catalog such as
  `currency: {USD: …, JPY: …}`, unless it has an entry such as `default: JPY`, which makes amounts
  unclear.
- `settlement_currency` states none if it's null or a number, unless that's from 2 to 999, like the
  codes 48 and 392. A number under a key such as `amount_minor`, `max`, `fee_per_item` or `fee_bps` is
  never a code, even if that key is ignored.
- `currency_symbol`, `currency_name`, `currency_id` and the like make amounts unclear, unless
  `currency` is beside them. So does `unit: try`, and a key that's a pair, such as `USDJPY`.
- Beside `currency: USD` and `settlement_currency: EUR`, `amount` is in USD, keys with `settlement`
  in them are in EUR, and the rest are unclear. An entry such as `to: EUR` counts as a currency too,
  and so do `to: eur` and `to: [EUR]`.
- That doubt passes down to a block with no currency of its own, and to every amount in it. In a
  block with its own `currency: USD`, only the keys with `settlement` in them are still unclear.
- A code that's also a word, such as `all`, `top`, `try` or `svc`, has to stand out in capitals.
  Otherwise it makes the currency unclear if the table has it. `--amount` lifts that doubt from a key
  that's just that word, or is money anyway like `top_up_fee`, but not from one like `price_php`.
- A negated code is an ordinary word of its key, so `--ignore non_usd_fee` doesn't match
  `non_eur_fee`, and `non_php_fee` casts no doubt.

### Doubt from an example, or from the `amount` beside a key
- Beside a result, an entry states every currency that's in force within it: in its keys, including
  its own and a catalog's, in values such as `500 JPY` or `JPY500`, and in entries such as `to: JPY`.
  One that can't be read, such as `${CURRENCY}` or the symbol in `$5`, counts as a different one.
- A code in a result's key is the result's own currency. So is one beside it whose key has the
  result's word, such as `output_fee_currency`. `fee_currency` isn't, nor a parent's
  `expected_currency`.
- `amount_minor` casts the same doubt as `amount`, but `amount_jpy` doesn't. That doubt covers
  `fee: {value: 15}` and `fee: {fixed: 15}` as it does `fee: 15`, but not `refund: {fee: 15}`.
- A merged key such as `amount_minor` casts doubt even where it's overridden, since renaming a key
  may be what overrode it. So after a run that was cut short, the next may leave and report more.
- The currencies that cast either doubt are named in the order of their files and lines.

### Includes, aliases and overrides
- An included file, or an anchor under a key such as `defaults`, `shared` or `x-…`, needs no currency
  of its own. Any other anchor does, and so does an amount such as `base_fee` that has no alias. A
  number stays if its anchor has no key, or only one that's overridden everywhere.
- Where two includes have the same key, or a mapping overrides an included one, an amount is
  converted only if its currency is the same whichever wins, and however deeply they're merged. An
  include that comes through `<<` counts as one of the two, and so does `<<: !include`.
- A key that's written twice in one mapping overrides itself, so it changes in both places or in
  neither.

### Rates, labels and pairs
- Under a doubtful name such as `rates` or `fx`, only keys such as `fixed_fee` are converted, unless
  that name is given with `--amount`. Even then, a number right under `rate`, `rates` or `fx` isn't
  scaled.
- A label's word or pair may be in either case of letter. A pair's codes have to differ, and may be
  joined by a space or any of `/-_:.`.
- A pair in a key, such as `GBPUSD`, or in `from` and `to`, may have any known code, even one that the
  table lacks. Each side may be written with `_currency` or without.
- A pair's key covers the prices at any depth below it, and `bid_price` and `prices` are prices too. A
  price may hold its pair, as in `prices: {EURUSD: {value: 1.08}}`.
- No answer settles a `value`, `min` or `max` right below a pair's key, or a key there that has the
  word `price`, such as `price_check_fee`.

### Comments
- An amount with both kinds of mark is reported as in minor units.
- Only spaces may stand between a figure and its mark. The 2 of `tier2` is no figure. A comma is read
  both ways, so `2,9%` marks 2.9 and `1,250 cents` marks 1250.
- `5 permille` marks 5 and 0.005. Before `ratio`, `multiplier`, `factor` or `exchange rate`, a figure
  marks only itself.
- A key's comments count for its one number, even if that's on the next line or is an alias. A JSON
  comment in the middle of a line is about the entries that it stands by.
- A list item's dash and an opening bracket make a parent's line, and so do `<<` and `include`. So in
  `- fee: 30  # in cents`, the whole item is covered. A parent's mark follows aliases and includes.
- A document that follows `...` with no `---` has a heading too: the comments before its first entry.
- A comment's first word counts after an alias or an include too, and after a key's anchor. It covers
  all that those lead to, even what's overridden there.
- A code in a comment counts on the line of an amount, of its key or of an alias of it, and for every
  use of that amount. If two currencies share the amount, it's reported as shared, and not as unclear.

### `--amount` and `--ignore`
- They match by words, so `flat_rate` also matches `flatRate` and `flat_rate_usd`. But `fee_usd` and
  `fee_cents` don't match `fee`. They match the names of files and folders too.
- `--amount` refuses a name that's plainly a percentage or a rate.
- An ignored key's currencies govern nothing, but they count for `example`, and make a pair. An ignored
  `type: number` holds back a `minimum`.
- To switch a label off, `--ignore` needs all the words of its key. So `--ignore amounts` leaves
  `amounts_in: cents` in force.

### Answers
- An answer starts at its dash, if it has one, and its code may be in small letters. A file with no
  list in it, even an empty one, is refused.
- An answer for an included file covers every use that comes through that file, wherever it's
  included or merged. It doesn't cover the keys that override that file's.
- An answer's `at` matches a key with dots in it, such as `card.fee`, when it spells out all of it.
  `include` and `<<` aren't keys of a path.
- If an answer settles one use of an amount, the report names it, though other uses are clear.
- Where an answer gives a currency, a number such as `deposit: 15.00` is reported, as it is below a
  stated one. But an answer makes no number an amount, as `currency` does for a `max` beside it.
- `example` counts the `currency` that's right beside a result, as well as those within other entries.
- A currency that only an overridden key such as `amount_minor` states settles nothing, as a
  candidate or for `example`, since the run that converted that key didn't see it. Where `example`
  meets one, other answers only count if they name a currency that's in force in that example.

### Reading, choosing and saving files
- Files that end in .yaml, .yml or .json are read. Hidden ones aren't, and links aren't followed. Links
  are named wherever they are, even with `--only`.
- A file that can't be read stops the run. So does an include that's circular, that isn't among the
  files being read, or that points into a file with `#`.
- JSON may have comments and trailing commas. YAML's `?` keys, anchors on keys, tags on lists or
  mappings, and keys with no colon in braces are refused. So are nests and chains of includes more
  than 200 deep, and those that aliases and includes stack more than 1,000 deep.
- `--only` goes by the file that a line of the report starts with, which is the key's. So a value in
  another file than its key is reported with that key.
- `--only .` is refused if the folder has no file to read.
- Each file is replaced in one step. A run that's cut short may have converted only some files, and
  the next run that chooses the same files finishes the job.
