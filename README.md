# minor-units

minor-units helps a payment system move from amounts like 12.50 to whole counts of each currency's
smallest unit, like 1250. You give it a folder of hand-written YAML and JSON files, such as fee
settings and test examples. It works out which currency governs each amount, and rewrites the key and
the value in place, so that `fee: 12.50` in dollars becomes `fee_minor: 1250`. Comments and layout stay
as they are. An amount that it finds doubtful is left alone and reported.

## Converting a folder

Build the program from the top of this project:

    $ stet release -o out/minor-units

It needs a folder, and a table of each currency's decimal places with lines such as `USD: 2`. There's
one of each in `example/`. These commands convert a copy of that folder:

    $ mkdir -p tmp
    $ cp -r example/settings tmp/
    $ out/minor-units tmp/settings --table example/places.yaml
    cases.json:2: amount: 1.250 -> amount_minor: 1250, in KWD (cases.json:2)
    cases.json:3: amount: 12.505 is left, because USD has 2 decimal places
    common.yaml:1: refund_fee: 1.00 is left, because it's shared under JPY (japan.yaml:2) and USD (us.yaml:2)
    japan.yaml:4: minimum_charge: 50 -> minimum_charge_minor: 50, in JPY (japan.yaml:2)
    us.yaml:6: fixed: 0.30 -> fixed_minor: 30, in USD (us.yaml:2)
    Converted 3 amounts in 3 files, leaving 2 to look at.

Each line of the report is about one amount. It gives either the new key and value, with the place that
the currency came from, or the reason why the amount is left.

To convert your own files:
1. Commit them or copy them, since no backups are kept. Don't edit them during a run.
2. Run the command with `--dry-run`, and read the report. Amounts are recognized by their names, so a
   percentage that's called `fee`, with nothing to mark it, looks just like money.
3. Correct the files, or use the options below, until the report shows what you mean.
4. Run it without `--dry-run`. It's safe to run it again, even after a run that was cut short.

| Option | What it does |
|-|-|
| `-t`, `--table FILE` | Names a YAML or JSON mapping from currency code to decimal places. |
| `--answers FILE` | Names a YAML or JSON list of the currencies that you mean. See "Answers". |
| `-n`, `--dry-run` | Prints the report, and changes nothing. |
| `--amount KEY` | Names another key that holds money, such as `chargeback`. |
| `--ignore KEY` | Leaves a key alone, with all that's below it. |
| `--exclude PATH` | Leaves a file or a folder unread. Its path is from inside the folder, and it has to be there. |
| `--only PATH` | Converts a file or a folder, while the rest is only read. See "One market at a time". |

The last four can be repeated. The exit code is 0 if nothing is left to look at, and 1 if something
is. It's 2 for bad input, and then no file has changed. It's 3 if a file or the report couldn't be
written, though a closed pipe gives 141.

## How far to trust it

It's proved that scaling is exact, and that an amount changes only if all of the uses that were found
have the same currency. It's also proved that a converted key isn't converted again, and that a key
which is read as a percentage or a rate stays as it is.

Reading your files, and finding the amounts, their currencies and the signs of a percentage, are only
tested. So the program can misread a file and write a wrong number. "Limits" lists the ways that are
known, and "What's proved" has the details of the proofs.

## How it decides

**An amount** is a number under a key that ends in a word for money, such as `amount`, `fee`,
`price`, `cost` or `balance`. So is one under `fixed`, `min`, `max`, `total` or `value`, in a block
that's about money. The key may hold one number, a list, or a number for each currency, as in
`fee: {USD: 0.50, JPY: 50}`. Other numbers that look like money are reported. src/words.stet has
the word lists.

**Some names only look like money.** These are left and reported, because "it may be an amount", unless
their key is given with `--amount`:
- `variable_fee` and `ad_valorem_fee`, or the `value` right below one
- a 0 or a 1 under a key for money whose first word is `auto`, as in `auto_refund: 1`
- a `minimum` or `maximum` that would be money, beside `type: number` or `type: integer`

**Its currency** is the nearest of these:
1. A code in its value or its key, as in `12.50 USD` or `fee_usd`. In a key, a code straight after
   `non`, `not`, `except` or `excluding` doesn't count, so `non_usd_fee` goes by the rules below.
2. An entry beside it, such as `currency: USD`, or `settlement_currency: EUR` for
   `settlement_amount`. That entry may come from an included file or a YAML merge (`<<`).
3. The same on a parent, or a parent's key, as in `EUR: {…}`.
4. The currency at the place where its file is included.

The table may have numeric codes, as for `currency: 392`. An amount is never taken for one.

**A result** is a key with the word `expected`, `expect`, `output`, `result` or `response` in it. An
amount that it holds, at any depth, is unclear if it takes its currency from outside the result,
while an entry beside the result states a different one anywhere within it, even through an include
or an alias. So under USD, `expected: {fee: 15}` is left and reported beside `input: {currency: JPY}`.
To settle it, state the currency inside the result, or put `expected_currency` beside it. A key that's
given with `--ignore` still casts this doubt.

Likewise, an amount that takes its currency from a parent is unclear beside a key that's just `amount`
and states a different one, as `amount: 500 JPY` and `amount: {value: 500, currency: JPY}` do.

**A file is included** by `key: !include a.yaml`, or merged in by `include: a.yaml`, which may be a
list. `includes`, `$include`, `$ref`, `extends`, `import` and `imports` work like `include`. A path
is relative to the file that it's in. An include that comes through `<<` shares its amounts, and has
them overridden, like one that's written in place.

**A shared amount,** in an included file or behind a YAML alias, is converted only if every use has
the same currency.

**A percentage or a rate** is known by a `%`, by its key, by a parent's or its file's name, by a
label such as `type: percentage`, or by a comment. **Minor units** are known in the same ways, by
words such as `minor` and `cents`.

**A pair's price** is an exchange rate. It's left with every amount within it, whatever its currency,
the answers or the options. The pair may be a parent's key, as in `EURUSD: {price: 1.08}`. Or it may be
two different codes beside the price, in `from` and `to`, `base` and `quote`, or `source_currency` and
`target_currency`. A pair's fees are ordinary amounts.

## Labels

A label holds back the amounts in its block, at any depth. These are labels:
- **Any entry whose whole value is one word** for a percentage or for minor units, such as
  `charge_model: percentage`, `fee_in: "%"` or `amounts_in: cents`.
- **A longer value under a key such as `type`, `kind` or `unit`,** as in `type: percent_off`. A `name`
  can be one too, as in `{name: fee_cents, value: 30}`.
- **A flag that's set,** such as `is_percent: true` or `amounts_in_cents: 1`.
- **`pair`, or a value that's just a pair of the table's codes,** such as `symbol: EURUSD` or
  `name: EUR/USD`. Beside these, a key such as `fixed_fee` or `flat_fee` is still converted.

No answer switches a label off, and `--ignore` only does if it names the label's own key. So
`severity: minor` holds its block back until you give `--ignore severity`, and `--ignore percent_off`
makes no difference to `type: percent_off`.

## Answers

If you know a currency that your files leave missing or unclear, give it with `--answers FILE`:

    - {file: settings/jp.yaml, currency: JPY}
    - {file: settings/eu.yaml, at: card, currency: EUR}
    - {file: tests, at: cases.*.expected, currency: example}

- **`file`** is a file or a folder, by its path from inside the folder. `.` is everything.
- **`at`** is optional. It's a path of keys, joined by dots, from the top of each document. A number
  names a list's item, from 0, and `*` is any one key or item. Quote a path that starts with `*`. Keys
  match exactly, merged ones too, and `fee` also matches `fee_minor`.
- **`currency`** is a code in the table, or `example`. That gives an amount in a result the currency
  that's stated beside the results that hold it, if there's exactly one and it can be read.

An answer covers its place and all below it, through includes, aliases and merges. Of a shared amount,
it covers only the uses that pass through that place.

It settles a use that has no currency. It settles an unclear one if it names one of the candidates, or
if one of them is unknown. It never overrides a clear currency. If answers give such a use different
currencies, the amount is left, "because its answers disagree". A settled use counts as clear, and
every other rule still applies. The report names the first answer that settled it:

    jp.yaml:1: fee: 120 -> fee_minor: 120, in JPY (ans.yaml:1)

No currency is written into your files, and FILE is never changed or read as settings. An answer that's
malformed, has a code that the table lacks, or has a `file` or an `at` that matches nothing is bad
input. One with nothing left to settle is fine, so the same answers serve a second run.

## One market at a time

`--only PATH` chooses the files to convert. PATH is a file or a folder, written like an answer's `file`,
so `.` is everything and `eu` doesn't match `europe`. Paths may overlap. One that matches nothing being
read, such as an excluded file, is bad input.

    $ out/minor-units example/settings --table example/places.yaml --only japan.yaml --dry-run
    japan.yaml:4: minimum_charge: 50 -> minimum_charge_minor: 50, in JPY (japan.yaml:2)
    Would convert 1 amount in 1 file, leaving 0 to look at.

The whole folder is still read, since a file may get its currency from another, and bad input anywhere
stops the run. Other files aren't changed, and have no lines in the report. The summary and the exit
code count only the lines that are printed. Answers for other files are fine.

Amounts in the chosen files are converted and reported as in a whole run, with one exception. **Keys
that override one another wait until one run chooses all of their files,** since `fee_minor` wouldn't
override an included `fee`. The report names a key that's in the way:

    jp.yaml:3: fee: 40 is left, because it has to change together with fee (base.yaml:2), which stays

Choose that file too, and any other market that overrides the same key.

## Comments

This rule holds for YAML and JSON alike.

- **A mark** is `%`, "exchange rate", "basis points", or any word that src/words.stet lists for a
  percentage or for minor units, such as `percent`, `bps`, `cents` or `minor`. It may be anywhere in
  a comment, in either case of letter, but has to be a whole word: "recent" is no mark.
- **A mark straight after a figure** is only about that figure, compared by value and without sign.
  `5%` marks 5, 5.00 and 0.05. `25 bps` marks 25 and 0.0025. `30 cents` marks 30, and not 0.30. So
  `fee: 0.66  # 2.9% + 30 cents` is converted.
- **A number's comments** are the one at the end of its line, and the comment lines directly above
  that line, up to a blank line or a line with anything else on it.
- **A mark of minor units reaches further.** On or directly above a parent's line, it covers all
  that's below that parent. Before a file's first entry, it covers that file's own amounts. In a later
  YAML document's heading, it covers just that document's own. A mark of a percentage or a rate has
  no such reach, since headings often mention them.
- **A document's heading** is the comments from its `---` line to its first entry, and the comment
  lines directly above that `---`.
- **A heading directly above `include:`** covers the merged file too. With a blank line between them,
  it doesn't.

The first word of a comment right after a key, a value or a closing bracket also counts, as it would
in a key. So `fee: 1.5  # markup` is left, and so is all that's below `fees:  # in percent`.

A marked amount stays as it is, key and value. It's reported because "it may be a percentage or a
rate", or "it may be in minor units already". A key that's already converted isn't reported because
of a comment.

**A currency in a comment** only casts doubt. If the comment that ends an amount's line is just a code
from the table in capitals, alone or after "in", and the amount has a different currency, it's unclear
between them. So under USD, `fee: 500  # JPY` is left until you correct it or answer for it. Such a
comment supplies no missing currency.

**A comment that's worded any other way isn't understood.** `fee: 30  # in pennies` is converted.

## Limits

### These can write a wrong number

The report shows each of these as an ordinary conversion, so look for them in a dry run. The examples
are under `currency: USD`, unless they say otherwise.

**A currency is missed.**
- `unit: yen` and `unit: ¥` state no currency, so the amount beside them is scaled as dollars. So are
  `yen_fee`, an amount in an included JPY.yaml, and one under a code that isn't known, such as `RMB`.
- A list's item doesn't govern the others, as in `[{currency: JPY}, {fee: 500}]`.
- `# yen`, `# jpy`, `# JPY only` and a code on another line cast no doubt.
- A result beside `₩500`, `500円`, `￥500` or `JP¥500` is scaled as dollars. So is one beside a `500 JPY`
  that has a no-break space, or is wrapped over two lines.
- Results are known only by their five words, so `want`, `outputs` and `results` take their parent's
  currency whatever is beside them. Only the entries beside a result are searched, and not those beside
  its parent, as in `then: {expected: …}`.
- `amount_jpy: 500` and `price: 500 JPY` cast no doubt on a fee beside them. `amount: 500 JPY` casts none
  on `fee: {amount: 15}` or `fees: [{value: 15}]`.
- A use isn't seen if it's in a file that isn't read, or comes through another key, as in
  `parent: base.yaml`. So a fee that's shared with a yen file is scaled as dollars if you exclude that
  file.
- An include with no extension that names no file is data. So `extends: japan` brings no currency if
  japan.yaml is in another folder.

**The wrong currency governs.**
- `cash_in_currency` governs `cash_out_fee`, and `in_currency` governs any fee beside it.
  `base_currency` governs `base_fee`.
- A code in a key, as in `usd_payouts`, outranks the `currency` beside it. If the table has SAR and BTN,
  that goes for `sar_filing_fee` and `pay_btn` too.
- A negation covers only the next word. So `not_in_usd_fee` is in dollars, and `except_usd_eur_fee` is
  in euros.
- A number under an unknown key, such as `deposit: 400` or `status: 400`, states a currency if it's a
  code of the table. Name its key with `--amount` or `--ignore`.

**A percentage, a rate or minor units are taken for an amount.**
- Some names that only look like money are scaled, such as `card_variable_fee`, `bcrypt_cost` and
  `refund_limit: {value: 30, unit: days}`. Name them with `--ignore`.
- Under an ordinary key, a list or several words are no label, so `amounts_in: minor_units` and
  `tags: [percent]` hold nothing back. `amounts_in_cents: 1` is a flag because of its plural, but
  `amount_in_cents: 1` is one cent.
- `symbol: GBPUSD` is a label only if the table has both codes. Even then, it doesn't hold back a
  `fixed_price`.
- A pair's rate is known by the word `price`. So a `value` or `max` under `EURUSD` is scaled if
  `currency` is beside it. `from` and `to` don't reach a price in a block below them, and a file's name
  makes no pair.
- `scale: 2`, `currency: GBp` and `currency: {code: USD, unit: cents}` aren't signs of minor units. Nor
  is an `amount_cents` in the input beside a result, or the name of the folder that you give.

**A comment goes unread.**
- A comment just below a block of text, such as `note: |`, can be taken for a part of that text.
- A comment that begins after a number doesn't cover it with the lines that it wraps onto.
- `# all in cents` above one of a block's amounts covers only that one. In the middle of a file, with a
  blank line after it, it covers none.
- An included file's `fees:  # in cents` doesn't cover a fee that another file adds to that block.
- `# ISO 4217 minor units` marks only the figure 4217.

**An option does more or less than you meant.**
- A broad answer, such as `{file: ., currency: USD}`, settles every amount that may be in dollars. That
  includes `fee: 500  # JPY`, a yen example's result that inherits USD or no currency, and a fee beside
  `currencies: [USD, JPY]`. If the table has TOP, it includes a `top_up_fee` beside `currency: JPY`.
- An ignored key doesn't guard its neighbors. `--ignore rate` can get a `min` and `max` beside it scaled,
  and `--ignore settlement_currency` gives `settlement_fee` its parent's currency.
- An `--ignore` that matches nothing is accepted. It takes one key, so `--ignore card.fee` doesn't protect
  `card: {fee: 1}`, and a file has to be named as `legacy` and not `legacy.yaml`.

### These aren't converted or reported
- A whole number under an unknown key, such as `deposit: 1500`, is passed over, even in yen. Name its key
  with `--amount`.
- So is a fee whose key has a word for a count, an id or a ratio, as in `fees: {id_check: 1.50}`,
  `fees: {ID: 0.40}` and `fees: {two_factor: 0.05}`.
- An amount in a quoted document, such as `body: '{"amount": 12.50}'`, isn't seen. Text that mentions a
  renamed key, such as `sort_by: fee` or `formula: amount * 0.029`, isn't changed.
- If a run was cut short, an included file may have `fee_minor` while two markets still override it with
  `fee`. `--only` for one of them says nothing of the other.

### These can stop the run
- `import: 2.50` and `includes: [24/7 support]` are taken for includes, even if they're ignored.
- `[fee: 1.00]` can't be read, and a key `"<<"` in quotes is taken for a merge.

### These leave you more to do
- A real price at a pair, such as a transfer's, is left like a rate. Convert it by hand.
- An answer at an anchor, such as `at: defaults`, doesn't cover its aliases. Answer where they're used.
- If a file is a list that's merged by `<<: !include`, answer for it where it's merged.

### These are slow
A run on 200,000 amounts takes a few seconds, but some shapes take much longer.
- A block with 4,000 entries like `settlement_currency`, beside 4,000 amounts, takes 2 seconds.
- If aliases branch through such entries, each level doubles the time. So it does if they branch through
  results, with a new currency beside each.
- A list of 25,000 items with 25,000 aliases takes 40 seconds.

## What's proved

**The proofs cover what's done with what was found. The finding is only tested.** That means reading
your files, the table and the answers, and finding:
- each use of a value, its currencies, the answers that cover it, and which keys override one another
- a key's words, and which keys are results or templates
- the labels, pairs and comments that mark a number, and carrying a mark or a doubt down to that number
- which names only look like money, and which numbers are codes
- where each key and value is written

So a currency, a label or an override that's missed can still give a wrong amount. The proofs are about
runs that don't crash. Below, a key's *values* are the ones that it holds itself: one, a list, or one
for each currency. Those in a block below it have keys of their own.

**Exact amounts**
- Scaling is exact, at any size, and gives a whole number with no zero in front. It's refused just when
  the text isn't a plain decimal, or has more places than the currency. A plain decimal is an optional
  sign, then digits with at most one point. It ends in a digit, and doesn't begin like `012`.
- A value changes only if each of its uses is as an amount in the same single currency, stated or
  settled by an answer. It's then scaled by that currency's places, and keeps any code beside it.
- Every use that's recorded counts, with one exception. A template or an included file needs no currency
  of its own, and needn't look like money, since it can get both from where it's used.

**Answers**
- An answer never overrides a clear currency, or converts a value that's clearly used under two.
- A use that isn't clear is settled just when the answers that apply to it agree on a currency that it
  could have. That's one of its candidates, or any currency if it has none or one of them is unknown.
- The rules under "Nothing twice" and "Percentages and rates" hold with any answers.
- Which answers apply, what `example` gives, and that answers don't alter what's found are only tested.
  So is that `--ignore` switches off no label but the one that it names.

**Examples**
- Before any answers, a result with no currency of its own doesn't simply take its parent's if another
  was found beside it. Nor does an amount, if another was found in the `amount` beside it.

**Nothing twice**
- A renamed key is always read as minor units, whatever the table and the options. It isn't renamed
  again, and its values don't change, even if other keys share them.
- A key changes just when all of its values do, and they have to be in its file. Keys that were found
  to override one another change together. No key gets the name of another in its mapping.
- An amount is converted if it, and all that has to change with it, meet the rules here and are in
  chosen files. The one exception is an anchored number with no key, or only one that's overridden.
- That a second run converts nothing which the first one left is only tested.

**Percentages and rates**
- A key that's read as a percentage or a rate, or as ignored, stays as it is, and so do its values.
- A key is never money if it ends in `percent`, `percentage`, `pct` or `bps`, is just `rate` or `rates`,
  or is like `exchange_rate` or `fx_rate`. Any other key with one of those words is only money if it's
  given with `--amount`. The rest of the word lists are only tested.
- No number is taken for an amount in a block that was recognized as percentages, rates or minor units.
  In a doubtful block, such as `rates` or `fx`, only a name for money with `fixed` or `flat` in it holds
  an amount.
- No number is taken for an amount if a comment was found to mark it. If only that holds it back, it
  counts as left to look at. Comments make no difference to a key that's already converted.
- No number is taken for an amount if it was found to be a pair's price, or only to look like money.

**Your files**
- A file's new text is its old one, with a suffix after each key that changes and the new text in
  place of each value that does. No other byte changes, and nothing else is saved.
- A dry run saves no file.
- The exit code isn't 0 if a number that was taken for an amount, or for a doubtful one, is left under
  a key in a chosen file.

**Chosen files**
- No file is saved unless it was chosen. Without `--only`, they all are chosen.
- Choosing files only holds changes back, and never alters a value's new text. So an amount gets the
  same value as in a whole run, as long as the same files are read.
- That `--only` still reads the whole folder is only tested. So are matching its paths to files, and
  leaving the other files out of the report.

## What's checked as it runs

- Edits mustn't overlap. That's checked before the first file is saved.
- A file that has been edited since it was read isn't overwritten. That's checked just before each
  save. An edit that lands during the save itself is lost, since editors don't take the folder's lock.

## What's only tested

Besides what's named above, the report's wording is only tested. So is that a rewritten file is saved,
and reads back with its new keys. Three kinds of generated input are compared with simple models:
- folders of files that include one another
- folders of YAML and JSON, with nested blocks, lists, aliases, merges, templates, results, negated
  codes and qualified currencies such as `settlement_currency`, with answers and without
- comments of every kind, in files of one document or several

The folders are tried with `--only` too. Other tests try every combination of some ways to write an
include, a currency, a label, a comment's first word or an option. The doubt from a code in a
comment is tested that way too. Labels, pairs, numeric codes and includes through `<<` are drawn at
random.

Whole runs are tested by second runs, by two runs at once, and by simulated kills, power cuts and
disk failures. The built program is also tried on large folders.

To check all of this, run `stet prove --thorough`, and then `stet test --thorough --scripts`.
