# minor-units

Converts the decimal amounts in a folder of hand-written YAML and JSON files to whole minor units.
It works out which currency governs each amount, and rewrites the key and the value in place.
Comments and layout stay as they are. What it can't be sure of, it leaves alone and reports.

Build it with `stet release -o out/minor-units`.

## An example

`example/places.yaml` is the table of decimal places, and `example/settings` has some settings.

    $ cp -r example/settings tmp-settings
    $ out/minor-units tmp-settings --table example/places.yaml
    cases.json:2: amount: 1.250 -> amount_minor: 1250, in KWD (cases.json:2)
    cases.json:3: amount: 12.505 is left, because USD has 2 decimal places
    common.yaml:1: refund_fee: 1.00 is left, because it's shared under JPY (japan.yaml:2) and USD (us.yaml:2)
    japan.yaml:4: minimum_charge: 50 -> minimum_charge_minor: 50, in JPY (japan.yaml:2)
    us.yaml:6: fixed: 0.30 -> fixed_minor: 30, in USD (us.yaml:2)
    Converted 3 amounts in 3 files, leaving 2 to look at.

Start with `--dry-run`, and read the report. Amounts are recognized by their names, so a percentage
that's called `fee`, with nothing to mark it, looks just like money.

| Option | |
|-|-|
| `-t`, `--table FILE` | A YAML or JSON mapping from currency code to decimal places |
| `--answers FILE` | A YAML or JSON list of the currencies that you mean. See "Answers" |
| `-n`, `--dry-run` | Report, and change nothing |
| `--amount KEY` | Another key that holds money, such as `chargeback` |
| `--ignore KEY` | A key to leave alone, with all that's below it |
| `--exclude PATH` | A file or folder that isn't to be read, by its path from inside the folder. It has to be there |
| `--only PATH` | A file or folder to convert, while the rest is only read. See "One market at a time" |

The last four can be repeated. The exit code is 0 if nothing is left to look at, and 1 if something
is. It's 2 for bad input, and then no file has changed. It's 3 if a file or the report couldn't be
written, though a closed pipe gives 141. It's always safe to run the command again.

## How it decides

**An amount** is a number under a key that ends in a word for money, such as `amount`, `fee`,
`price`, `cost` or `balance`. So is one under `fixed`, `min`, `max`, `total` or `value`, in a block
that's about money. The key may hold one number, a list, or a number for each currency, as in
`fee: {USD: 0.50, JPY: 50}`. Other numbers that look like money are reported. src/words.stet has
the word lists.

**Some names only look like money.** These are left and reported, because "it may be an amount", unless
their key is given with `--amount`:
- `variable_fee` and `ad_valorem_fee`, or the `value` right below one
- a 0 or a 1 under a key for money whose first word is `auto`, as in `auto_refund: 1`
- a `minimum` or `maximum` that would be money, beside `type: number` or `type: integer`

**Its currency** is the nearest of these:
1. A code in its value or its key, as in `12.50 USD` or `fee_usd`. In a key, a code straight after
   `non`, `not`, `except` or `excluding` doesn't count, so `non_usd_fee` goes by the rules below.
2. An entry beside it, such as `currency: USD`, or `settlement_currency: EUR` for
   `settlement_amount`. That entry may come from an included file or a YAML merge (`<<`).
3. The same on a parent, or a parent's key, as in `EUR: {…}`.
4. The currency at the place where its file is included.

The table may have numeric codes, as for `currency: 392`. An amount is never taken for one.

**A result** is a key with the word `expected`, `expect`, `output`, `result` or `response` in it. An
amount that it holds, at any depth, is unclear if it takes its currency from outside the result,
while an entry beside the result states a different one anywhere within it, even through an include
or an alias. So under USD, `expected: {fee: 15}` is left and reported beside `input: {currency: JPY}`.
To settle it, state the currency inside the result, or put `expected_currency` beside it. A key that's
given with `--ignore` still casts this doubt.

Likewise, an amount that takes its currency from a parent is unclear beside a key that's just `amount`
and states a different one, as `amount: 500 JPY` and `amount: {value: 500, currency: JPY}` do.

**A file is included** by `key: !include a.yaml`, or merged in by `include: a.yaml`, which may be a
list. `includes`, `$include`, `$ref`, `extends`, `import` and `imports` work like `include`. A path
is relative to the file that it's in. An include that comes through `<<` shares its amounts, and has
them overridden, like one that's written in place.

**A shared amount,** in an included file or behind a YAML alias, is converted only if every use has
the same currency.

**A percentage or a rate** is known by a `%`, by its key, by a parent's or its file's name, by a
label such as `type: percentage`, or by a comment. **Minor units** are known in the same ways, by
words such as `minor` and `cents`.

**A pair's price** is an exchange rate. It's left with every amount within it, whatever its currency,
the answers or the options. The pair may be a parent's key, as in `EURUSD: {price: 1.08}`. Or it may be
two different codes beside the price, in `from` and `to`, `base` and `quote`, or `source_currency` and
`target_currency`. A pair's fees are ordinary amounts.

## Labels

A label holds back the amounts in its block, at any depth. These are labels:
- **Any entry whose whole value is one word** for a percentage or for minor units, such as
  `charge_model: percentage`, `fee_in: "%"` or `amounts_in: cents`.
- **A longer value under a key such as `type`, `kind` or `unit`,** as in `type: percent_off`. A `name`
  can be one too, as in `{name: fee_cents, value: 30}`.
- **A flag that's set,** such as `is_percent: true` or `amounts_in_cents: 1`.
- **`pair`, or a value that's just a pair of the table's codes,** such as `symbol: EURUSD` or
  `name: EUR/USD`. Beside these, a key such as `fixed_fee` or `flat_fee` is still converted.

No answer switches a label off, and `--ignore` only does if it names the label's own key. So
`severity: minor` holds its block back until you give `--ignore severity`, and `--ignore percent_off`
makes no difference to `type: percent_off`.

## Answers

If you know a currency that your files leave missing or unclear, give it with `--answers FILE`:

    - {file: settings/jp.yaml, currency: JPY}
    - {file: settings/eu.yaml, at: card, currency: EUR}
    - {file: tests, at: cases.*.expected, currency: example}

- **`file`** is a file or a folder, by its path from inside the folder. `.` is everything.
- **`at`** is optional. It's a path of keys, joined by dots, from the top of each document. A number
  names a list's item, from 0, and `*` is any one key or item. Quote a path that starts with `*`. Keys
  match exactly, merged ones too, and `fee` also matches `fee_minor`.
- **`currency`** is a code in the table, or `example`. That gives an amount in a result the currency
  that's stated beside the results that hold it, if there's exactly one and it can be read.

An answer covers its place and all below it, through includes, aliases and merges. Of a shared amount,
it covers only the uses that pass through that place.

It settles a use that has no currency. It settles an unclear one if it names one of the candidates, or
if one of them is unknown. It never overrides a clear currency. If answers give such a use different
currencies, the amount is left, "because its answers disagree". A settled use counts as clear, and
every other rule still applies. The report names the first answer that settled it:

    jp.yaml:1: fee: 120 -> fee_minor: 120, in JPY (ans.yaml:1)

No currency is written into your files, and FILE is never changed or read as settings. An answer that's
malformed, has a code that the table lacks, or has a `file` or an `at` that matches nothing is bad
input. One with nothing left to settle is fine, so the same answers serve a second run.

## One market at a time

`--only PATH` chooses the files to convert. PATH is a file or a folder, written like an answer's `file`,
so `.` is everything and `eu` doesn't match `europe`. Paths may overlap. One that matches nothing being
read, such as an excluded file, is bad input.

    $ out/minor-units example/settings --table example/places.yaml --only japan.yaml --dry-run
    japan.yaml:4: minimum_charge: 50 -> minimum_charge_minor: 50, in JPY (japan.yaml:2)
    Would convert 1 amount in 1 file, leaving 0 to look at.

The whole folder is still read, since a file may get its currency from another, and bad input anywhere
stops the run. Other files aren't changed, and have no lines in the report. The summary and the exit
code count only the lines that are printed. Answers for other files are fine.

Amounts in the chosen files are converted and reported as in a whole run, with one exception. **Keys
that override one another wait until one run chooses all of their files,** since `fee_minor` wouldn't
override an included `fee`. The report names a key that's in the way:

    jp.yaml:3: fee: 40 is left, because it has to change together with fee (base.yaml:2), which stays

Choose that file too, and any other market that overrides the same key.

## Comments

This rule holds for YAML and JSON alike.

- **A mark** is `%`, "exchange rate", "basis points", or any word that src/words.stet lists for a
  percentage or for minor units, such as `percent`, `bps`, `cents` or `minor`. It may be anywhere in
  a comment, in either case of letter, but has to be a whole word: "recent" is no mark.
- **A mark straight after a figure** is only about that figure, compared by value and without sign.
  `5%` marks 5, 5.00 and 0.05. `25 bps` marks 25 and 0.0025. `30 cents` marks 30, and not 0.30. So
  `fee: 0.66  # 2.9% + 30 cents` is converted.
- **A number's comments** are the one at the end of its line, and the comment lines directly above
  that line, up to a blank line or a line with anything else on it.
- **A mark of minor units reaches further.** On or directly above a parent's line, it covers all
  that's below that parent. Before a file's first entry, it covers that file's own amounts. In a later
  YAML document's heading, it covers just that document's own. A mark of a percentage or a rate has
  no such reach, since headings often mention them.
- **A document's heading** is the comments from its `---` line to its first entry, and the comment
  lines directly above that `---`.
- **A heading directly above `include:`** covers the merged file too. With a blank line between them,
  it doesn't.

The first word of a comment right after a key, a value or a closing bracket also counts, as it would
in a key. So `fee: 1.5  # markup` is left, and so is all that's below `fees:  # in percent`.

A marked amount stays as it is, key and value. It's reported because "it may be a percentage or a
rate", or "it may be in minor units already". A key that's already converted isn't reported because
of a comment.

**A currency in a comment** only casts doubt. If the comment that ends an amount's line is just a code
from the table in capitals, alone or after "in", and the amount has a different currency, it's unclear
between them. So under USD, `fee: 500  # JPY` is left until you correct it or answer for it. Such a
comment supplies no missing currency.

**A comment that's worded any other way isn't understood.** `fee: 30  # in pennies` is converted.

## Limits

- A whole number under an unknown key, such as `deposit: 1500`, isn't reported, even in yen. Name its
  key with `--amount`.
- Results are known only by the five words `expected`, `expect`, `output`, `result` and `response`.
  So `want` and `results` are ordinary blocks, and take their parent's currency whatever is beside
  them. And only the entries beside a result are searched, not those beside its parent.
- A negation covers only the next word. So `not_in_usd_fee` is in dollars, and `except_usd_eur_fee` is
  in euros.
- Under an ordinary key, a list or several words are no label, so `amounts_in: minor_units` and
  `tags: [percent]` hold nothing back. Nor does `symbol: GBPUSD`, unless the table has both codes.
- `amounts_in_cents: 1` is a flag because of its plural. `amount_in_cents: 1` is one cent.
- A pair's rate is known by the word `price`. So a `value` or `max` under `EURUSD` is scaled if
  `currency` is beside it. `from` and `to` don't reach a price in a block below them, and a file's name
  makes no pair. A label such as `symbol: EURUSD` doesn't hold back a `fixed_price`.
- A real price at a pair, such as a transfer's, is left too. Convert it by hand.
- An ignored key isn't seen as a rate, so `--ignore rate` can get a `min` and `max` beside it scaled.
- A number under an unknown key, such as `deposit: 400` or `status: 400`, still states a currency if
  it's a code of the table. Name its key with `--amount` or `--ignore`.
- `# yen`, `# jpy`, `# JPY only` and a code on another line cast no doubt. A broad answer settles an
  amount whatever code its comment has.
- Other names that only look like money are scaled, such as `card_variable_fee` and `bcrypt_cost`. Name
  them with `--ignore`.
- A broad answer settles a result too. So `{file: ., currency: USD}` makes a yen example's fee dollars,
  if it inherits USD or no currency. Try a broad answer with `--dry-run` first.
- Uses in a file that isn't read can't be seen, and nor can those through other keys, as in
  `parent: a.yaml`. Text that mentions a key, such as `sort_by: fee`, isn't changed.
- An answer at an anchor, such as `at: defaults`, doesn't cover its aliases. Answer where they're used.
- If a file is a list that's merged by `<<: !include`, answer for it where it's merged.
- A code in a key, as in `usd_payouts`, outranks the `currency` beside it.
- Don't edit the files during a run. No backups are kept.

## What's proved

**The proofs cover what's done with what was found. The finding is only tested.** That means reading
your files, the table and the answers, and finding:
- each use of a value, its currencies, the answers that cover it, and which keys override one another
- a key's words, and which keys are results or templates
- the labels, pairs and comments that mark a number, and carrying a mark or a doubt down to that number
- which names only look like money, and which numbers are codes
- where each key and value is written

So a currency, a label or an override that's missed can still give a wrong amount. The proofs are about
runs that don't crash. Below, a key's *values* are the ones that it holds itself: one, a list, or one
for each currency. Those in a block below it have keys of their own.

**Exact amounts**
- Scaling is exact, at any size, and gives a whole number with no zero in front. It's refused just when
  the text isn't a plain decimal, or has more places than the currency. A plain decimal is an optional
  sign, then digits with at most one point. It ends in a digit, and doesn't begin like `012`.
- A value changes only if each of its uses is as an amount in the same single currency, stated or
  settled by an answer. It's then scaled by that currency's places, and keeps any code beside it.
- Every use that's recorded counts, with one exception. A template or an included file needs no currency
  of its own, and needn't look like money, since it can get both from where it's used.

**Answers**
- An answer never overrides a clear currency, or converts a value that's clearly used under two.
- A use that isn't clear is settled just when the answers that apply to it agree on a currency that it
  could have. That's one of its candidates, or any currency if it has none or one of them is unknown.
- The rules under "Nothing twice" and "Percentages and rates" hold with any answers.
- Which answers apply, what `example` gives, and that answers don't alter what's found are only tested.
  So is that `--ignore` switches off no label but the one that it names.

**Examples**
- Before any answers, a result with no currency of its own doesn't simply take its parent's if another
  was found beside it. Nor does an amount, if another was found in the `amount` beside it.

**Nothing twice**
- A renamed key is always read as minor units, whatever the table and the options. It isn't renamed
  again, and its values don't change, even if other keys share them.
- A key changes just when all of its values do, and they have to be in its file. Keys that were found
  to override one another change together. No key gets the name of another in its mapping.
- An amount is converted if it, and all that has to change with it, meet the rules here and are in
  chosen files. The one exception is an anchored number with no key, or only one that's overridden.
- That a second run converts nothing which the first one left is only tested.

**Percentages and rates**
- A key that's read as a percentage or a rate, or as ignored, stays as it is, and so do its values.
- A key is never money if it ends in `percent`, `percentage`, `pct` or `bps`, is just `rate` or `rates`,
  or is like `exchange_rate` or `fx_rate`. Any other key with one of those words is only money if it's
  given with `--amount`. The rest of the word lists are only tested.
- No number is taken for an amount in a block that was recognized as percentages, rates or minor units.
  In a doubtful block, such as `rates` or `fx`, only a name for money with `fixed` or `flat` in it holds
  an amount.
- No number is taken for an amount if a comment was found to mark it. If only that holds it back, it
  counts as left to look at. Comments make no difference to a key that's already converted.
- No number is taken for an amount if it was found to be a pair's price, or only to look like money.

**Your files**
- A file's new text is its old one, with a suffix after each key that changes and the new text in
  place of each value that does. No other byte changes, and nothing else is saved.
- A dry run saves no file.
- The exit code isn't 0 if a number that was taken for an amount, or for a doubtful one, is left under
  a key in a chosen file.

**Chosen files**
- No file is saved unless it was chosen. Without `--only`, they all are chosen.
- Choosing files only holds changes back, and never alters a value's new text. So an amount gets the
  same value as in a whole run, as long as the same files are read.
- That `--only` still reads the whole folder is only tested. So are matching its paths to files, and
  leaving the other files out of the report.

## What's checked as it runs

- Edits mustn't overlap. That's checked before the first file is saved.
- A file that has been edited since it was read isn't overwritten. That's checked just before each
  save. An edit that lands during the save itself is lost, since editors don't take the folder's lock.

## What's only tested

Besides what's named above, the report's wording is only tested. So is that a rewritten file is saved,
and reads back with its new keys. Three kinds of generated input are compared with simple models:
- folders of files that include one another
- folders of YAML and JSON, with nested blocks, lists, aliases, merges, templates, results, negated
  codes and qualified currencies such as `settlement_currency`, with answers and without
- comments of every kind, in files of one document or several

The folders are tried with `--only` too. Other tests try every combination of some ways to write an
include, a currency, a label, a comment's first word or an option. The doubt from a code in a
comment is tested that way too. Labels, pairs, numeric codes and includes through `<<` are drawn at
random.

Whole runs are tested by second runs, by two runs at once, and by simulated kills, power cuts and
disk failures. test/large.sh converts 200,000 amounts, which takes a few seconds. test/comments.sh
leaves 125,000 marked ones, and test/examples.sh 75,000 unclear ones. test/answers.sh settles 51,000
by 26,000 answers, and test/only.sh chooses 1,000 of 2,000 markets. test/doubts.sh leaves 140,000
numbers for their labels, pairs, comments, names or overrides.

A block with thousands of entries like `settlement_currency` is slow: 4,000 of them beside 4,000
amounts take 2 seconds. If aliases branch through such entries, each level doubles the time. So
it does if they branch through results, with a new currency beside each. A long list with many aliases
is slow too: 25,000 of each take 40 seconds.
