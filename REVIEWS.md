# Reviews

## 2027-01-07, at 9a5cc29

Tried on the built program: about 100 folders written by hand, with odd text, links and paths; kills,
and four runs at once; and large inputs, of which none took over 5 seconds. 12,000 generated folders
were converted whole and by series of `--only` runs, and compared with a separate loader, which found
bug 1. 20,000 damaged YAML files gave no panic. `--only` never wrote a file that wasn't chosen or gave
another value than a whole run, and no second run changed anything.

The table is `{USD: 2, EUR: 2, JPY: 0, KWD: 3}`. Unless its files are shown, an input is one file whose
first line is `currency: USD`.

### Bugs, worst first

**1. With an `include` that comes through `<<`, yen are scaled as dollars and overrides are lost.**

    # base.yaml
    card: {fee: 1.00}

    # m.yaml
    us: &us {include: base.yaml, currency: USD}
    jp: {<<: *us, currency: JPY, card: {percent: 3.6}}

- Right: `fee` is left, as shared under USD and JPY. A loader that merges includes key by key gives `jp`
  that fee in yen, and NOTES.md asks for one currency "however deeply they're merged". It is left if
  `jp` has `include: base.yaml` in place of `<<: *us`.
- Did: `base.yaml:1: fee: 1.00 -> fee_minor: 100, in USD`, with exit code 0.

Now replace the line for `jp` with `vip: {<<: *us, card: {fee: 0.50}}`, and run `--only m.yaml`.

- Right: `fee` is left, since it has to change together with the one in base.yaml (rule 5). It is left
  if `vip` has its own `include`.
- Did: `fee_minor: 50`, with exit code 0, so it no longer overrides `fee: 1.00`. With `0.505` there, a
  whole run parts them too: it renames the one in base.yaml and leaves this one.

**2. A number is scaled though the entry beside it says that it's a percentage, a rate or cents.**

Right: each is left, as it is with the entry in the last column. SPEC.md says that percentages and rates
are never scaled and nothing is converted twice, and README.md gives no limit on labels.

| Input | Did, with exit code 0 | Left with |
|-|-|-|
| `fee: {model: percentage, value: 2.9}` | `value_minor: 290` | `type: percentage` |
| `fee: 2.9` beside `charge_model: percentage` or `fee_in: percent` | `fee_minor: 290` | `type: percentage` |
| `fee: 30` beside `amounts_in: cents` or `denomination: cents` | `fee_minor: 3000` | `unit: cents` |
| `fee: 30` beside `amounts_in_cents: 1` | `fee_minor: 3000` | `amounts_in_cents: true` or `in_cents: 1` |
| `{symbol: EURUSD, price: 1.08}` or `{name: EUR/USD, price: 1.08}` | `price_minor: 108` | `pair: EURUSD` |

**3. An amount whose `unit` is yen is scaled as dollars.**

- Input: `fee: {value: 500, unit: yen}`, or the same with `unit: ¥`.
- Right: it's left and reported, as it is beside `currency: yen` or `currency_symbol: ¥`. NOTES.md says
  that the parent's currency doesn't stand in for one that can't be read. `unit: JPY` gives 500.
- Did: `value: 500 -> value_minor: 50000, in USD`, with exit code 0.

**4. A comment below a block of text can go unread, so cents are scaled again.**

    currency: USD
    note: |
        text
      # in cents
    fee: 30

- Right: `fee` is left (rule 6). The line above it is a comment, being less indented than the text. It
  is left below `note: text`.
- Did: `fee_minor: 3000`, with exit code 0.

**5. Ordinary data is taken for an include, and stops the whole run.**

- Input: `fees: {import: 2.50, export: 1.50}`, or `plan: {price: 9.99, includes: [24/7 support]}`.
- Right: the run goes on. Neither a number nor a plan's feature names a file.
- Did: exit code 2, with "2.50 isn't one of the files being read", and likewise for `24/7 support`.
  `--ignore import` and `--ignore fees` don't help.

### For the owner to decide

These follow README.md or NOTES.md, but each gives a wrong number, or misses one, with exit code 0.

- **Names that only look like money.** `bcrypt_cost: 12`, `auto_refund: 1` and
  `refund_limit: {value: 30, unit: days}` are all multiplied by 100.
- **Yen that aren't given by a code in the usual places.** `yen_fee: 500`, `fee: 500  # JPY` and
  `jp: [{currency: JPY}, {fee: 500}]` become 50000. `fee: 15` beside `amount_jpy: 500` or
  `price: 500 JPY` becomes 1500.
- **Results by other names.** Beside `input: {currency: JPY}`, the fee of 15 in `want`, `outputs`,
  `expects` or `then: {expected: …}` becomes 1500.
- **Comments that don't reach.** `# all in cents` above the first of two fees in a block protects only
  the first. `# All amounts below are in cents` protects none if it's in mid-file with a blank line after
  it. A heading with a blank line before `include:` doesn't protect the included file.
  `fee: 30  # in pennies` becomes 3000.
- **Codes in keys.** Under JPY, `not_in_usd_fee: 300` becomes 30000.
- **Broad answers.** `{file: ., currency: USD}` turns `{from: USD, to: JPY, price: 150.25}` into 15025,
  and a yen example's expected fee of 15 into 1500.
- **Uses that aren't seen.** A fee that dollars and yen share is scaled as dollars if the yen file is
  given to `--exclude`, or refers to it by `parent: base.yaml`.
- **Amounts that aren't reported.** `deposit: 1500` under JPY is passed over. So is an amount in a
  document that's quoted inside another, as in `body: '{"amount": 12.50}'`.
- **Half-converted overrides.** If base.yaml has `fee_minor` and two markets still override it with
  `fee`, as after a kill, `--only` for one market says nothing of the other's lost override.

## 2027-01-08, at 070a193

The code is the same as above, so those bugs are still open, and aren't repeated here. The table and
the inputs are as above too.

Tried on the built program: about 100 inputs written by hand, on `--ignore` beside labels, numeric codes,
pairs, qualified currencies and symbols. These other trials found nothing wrong, apart from the wrapped
amount in bug 4:
- 3,000 generated documents, each as JSON and in three styles of YAML, with the answers compared.
- 10,000 with `--amount` and `--ignore` drawn at random, with a broad answer and without. No second run
  changed anything, and no answer altered a value that's converted without it.
- File modes, hard links, a name of 255 bytes, a pipe, a file cut short, and a failed save or report.
- 2,000 includes in one mapping, and 50,000 documents, aliases or amounts on one line. Each took under
  a second.

### Bugs, worst first

The exit code is 0 unless another is given.

**1. `--ignore` gets percentages, rates and cents scaled that are left without it.**

Right: each is still left (rules 2 and 4). README.md says that the option names "a key to leave alone".
NOTES.md says that an ignored key is no label, but `type`, `unit` and `name` aren't ignored here.

| Input | With | Did |
|-|-|-|
| `fee: {type: percent, value: 2.9}`, or with `unit: "%"` | `--ignore percent` | `value_minor: 290` |
| `coupon: {type: percent_off, amount: 10}` | `--ignore percent_off` | `amount_minor: 1000` |
| `fee: {name: tax_rate, value: 8.25}` | `--ignore tax_rate` | `value_minor: 825` |
| `q: {type: exchange_rate, price: 1.08}` | `--ignore exchange_rate` | `price_minor: 108` |
| `fees: [{name: wire_fee_cents, value: 30}]` | `--ignore wire_fee` | `value_minor: 3000` |

It's easy to come to this: a plain `percent_off: 12.5` elsewhere is reported, and that option quiets it.

**2. A pair's exchange rate is scaled if it says what it's quoted in.**

- Input: `EURUSD: {price: 1.08, currency: USD}`, or `EUR/USD: {price: 1.08 USD}`. Also
  `EURUSD: {price: {amount: 1.08}}` with the answer `{file: ., currency: USD}`.
- Right: each is left (rules 2 and 10). README.md calls a pair's price an exchange rate, which no answer
  settles. It is left in `{pair: EURUSD, price: 1.08, currency: USD}`, and so is the third with `value`
  in place of `amount`.
- Did: 1.08 became 108 in all three.

**3. If the table has numeric codes, an amount that equals one is taken for its own currency.**

- Input: `amount: 400`, with the table `{USD: 2, JOD: 3, JPY: 0, 840: 2, 400: 3, 392: 0}`.
- Right: 40000, since it's beside `currency: USD`. `amount: 401` does give 40100.
- Did: `amount: 400 -> amount_minor: 400000, in 400`. And `amount: 392` became 392, not 39200.

With `fee: 1.50` beside it, the exit code is 1, as that fee is called unclear. A second run then converts
the fee, against rules 8 and 15.

**4. A yen or won example's result is scaled as dollars.**

- Input: `case: {input: ₩500, expected: {fee: 15}}`. Likewise with `￥500` (the wide sign), `JP¥500` or
  `500円`, and with a `500 JPY` that has a no-break space or is wrapped over two lines.
- Right: the fee is left and reported (rule 7), as it is with `¥500` or `500 JPY`. NOTES.md says that a
  currency which can't be read, such as a symbol, counts as a different one.
- Did: `fee: 15 -> fee_minor: 1500, in USD`.

**5. The currency of money coming in governs money going out.**

- Input: `cash_in_currency: JPY` and `cash_out_fee: 2`. Or `swap: {in_currency: JPY, fee: 2}`.
- Right: the fee is left as unclear, by the rule for `settlement_currency` in NOTES.md. It is left if
  `in` and `out` change places.
- Did: `cash_out_fee: 2 -> cash_out_fee_minor: 2, in JPY`, so two dollars would become two cents. The
  same for `fee`.

**6. A flat rate that's named as cents is scaled again.**

- Input: `fee: {name: flat_rate_cents, value: 500}`, or with `type` in place of `name`.
- Right: it's left, as maybe in minor units already (rule 4). It is with `name: flat_fee_cents`.
- Did: `value_minor: 50000`.

**7. Some fees stay in dollars and aren't reported.**

- Input: `fees: {id_check: 1.50, virtual_number: 1.00, late_30_days: 5.00, two_factor: 0.05}`. Or, for
  Indonesia and Iceland, `fees: {ID: 0.40, IS: 0.50}`.
- Right: each is reported, as `kyc_check: 1.50` or `DE: 0.30` is there. README.md says that other numbers
  which look like money are reported, and its limit is only about whole numbers.
- Did: no line for any of them, and nothing left to look at.

**8. Some valid YAML stops the run.**

- Input: `tiers: [fee: 1.00]`, or `ops: {"<<": shift}`.
- Right: it's read. The first is a list of one mapping, and a quoted `<<` is an ordinary key. Neither is
  among the forms that NOTES.md says are refused.
- Did: exit code 2, with "expected a comma or ]", and "only a mapping can be merged".

### For the owner to decide

These follow README.md or NOTES.md, or could fairly be meant. Each gives a wrong number with no warning.

- **`base_currency` governs `base_fee`.** In `{currency: JPY, base_currency: USD, base_fee: 500}`, the
  fee becomes 50000.
- **An answer can outvote the `currency` beside an amount.** If the table has TOP, as a full one does,
  `{file: ., currency: USD}` turns `{currency: JPY, top_up_fee: 500}` into 50000. It also scales a fee
  beside `currencies: [USD, JPY]` as dollars, though that may be shared by both.
- **`--ignore` that matches nothing is accepted.** `--ignore legacy.yaml` doesn't protect that file,
  though `--ignore legacy` does. Nor does `--ignore card.fee` protect `card: {fee: 1}`.
- **Ignoring a key unguards its neighbors.** `--ignore settlement_currency` makes a `settlement_fee` of
  500 yen 50000. `--ignore rate` scales both bounds in `{currency: EUR, rate: 1.08, min: 1.05, max: 1.10}`.
- **A bare include that names no file is data.** `jp: {extends: japan, fee: 500}` gives 50000 if
  japan.yaml is in another folder. `extends: japan.yaml` would stop the run.
- **Comments.** `# Amounts are in ISO 4217 minor units` marks only the figure 4217. A comment that starts
  after `fee: 2.9` and wraps before the word "percentage" doesn't protect it. An included file's
  `fees:  # in cents` doesn't cover a fee that a market adds to that block.
- **Other signs of minor units.** These are multiplied by 100: `{amount: 1250, scale: 2}`,
  `expected: {fee: 59}` beside `input: {amount_cents: 1000}`, a fee beside
  `currency: {code: USD, unit: cents}`, and, if the table has GBP, a price beside `currency: GBp` (pence).
- **The doubt from `amount` stops short.** Beside `amount: {value: 500, currency: JPY}`, the 15 in
  `fee: {amount: 15}` or `fees: [{value: 15}]` becomes 1500.
- **Names of files and folders.** `fee: 500` in an included JPY.yaml becomes 50000. A folder named
  in_cents protects its files, unless it's the FOLDER that's given.
- **Abbreviations and codes.** If the table has SAR and BTN, `sar_filing_fee: 500` and
  `pay_btn: {amount: 500}` become 50000 under JPY. `RMB: {…}` and `SOL: {…}` take their parent's currency.
- **Formulas and schemas.** `formula: amount * 0.029 + 0.30` is unreported when `amount` is renamed and
  scaled. A schema's `amount: {type: number, minimum: 0.50}` gets the key `minimum_minor`.
