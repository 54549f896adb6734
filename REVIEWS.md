# Reviews

## 2027-01-07, at 9a5cc29

Tried on the built program: about 100 folders written by hand, with odd text, links and paths; kills,
and four runs at once; and large inputs, of which none took over 5 seconds. 12,000 generated folders
were converted whole and by series of `--only` runs, and compared with a separate loader, which found
bug 1. 20,000 damaged YAML files gave no panic. `--only` never wrote a file that wasn't chosen or gave
another value than a whole run, and no second run changed anything.

The table is `{USD: 2, EUR: 2, JPY: 0, KWD: 3}`. Unless its files are shown, an input is one file whose
first line is `currency: USD`.

### Bugs, worst first

**1. With an `include` that comes through `<<`, yen are scaled as dollars and overrides are lost.**

    # base.yaml
    card: {fee: 1.00}

    # m.yaml
    us: &us {include: base.yaml, currency: USD}
    jp: {<<: *us, currency: JPY, card: {percent: 3.6}}

- Right: `fee` is left, as shared under USD and JPY. A loader that merges includes key by key gives `jp`
  that fee in yen, and NOTES.md asks for one currency "however deeply they're merged". It is left if
  `jp` has `include: base.yaml` in place of `<<: *us`.
- Did: `base.yaml:1: fee: 1.00 -> fee_minor: 100, in USD`, with exit code 0.

Now replace the line for `jp` with `vip: {<<: *us, card: {fee: 0.50}}`, and run `--only m.yaml`.

- Right: `fee` is left, since it has to change together with the one in base.yaml (rule 5). It is left
  if `vip` has its own `include`.
- Did: `fee_minor: 50`, with exit code 0, so it no longer overrides `fee: 1.00`. With `0.505` there, a
  whole run parts them too: it renames the one in base.yaml and leaves this one.

**2. A number is scaled though the entry beside it says that it's a percentage, a rate or cents.**

Right: each is left, as it is with the entry in the last column. SPEC.md says that percentages and rates
are never scaled and nothing is converted twice, and README.md gives no limit on labels.

| Input | Did, with exit code 0 | Left with |
|-|-|-|
| `fee: {model: percentage, value: 2.9}` | `value_minor: 290` | `type: percentage` |
| `fee: 2.9` beside `charge_model: percentage` or `fee_in: percent` | `fee_minor: 290` | `type: percentage` |
| `fee: 30` beside `amounts_in: cents` or `denomination: cents` | `fee_minor: 3000` | `unit: cents` |
| `fee: 30` beside `amounts_in_cents: 1` | `fee_minor: 3000` | `amounts_in_cents: true` or `in_cents: 1` |
| `{symbol: EURUSD, price: 1.08}` or `{name: EUR/USD, price: 1.08}` | `price_minor: 108` | `pair: EURUSD` |

**3. An amount whose `unit` is yen is scaled as dollars.**

- Input: `fee: {value: 500, unit: yen}`, or the same with `unit: ¥`.
- Right: it's left and reported, as it is beside `currency: yen` or `currency_symbol: ¥`. NOTES.md says
  that the parent's currency doesn't stand in for one that can't be read. `unit: JPY` gives 500.
- Did: `value: 500 -> value_minor: 50000, in USD`, with exit code 0.

**4. A comment below a block of text can go unread, so cents are scaled again.**

    currency: USD
    note: |
        text
      # in cents
    fee: 30

- Right: `fee` is left (rule 6). The line above it is a comment, being less indented than the text. It
  is left below `note: text`.
- Did: `fee_minor: 3000`, with exit code 0.

**5. Ordinary data is taken for an include, and stops the whole run.**

- Input: `fees: {import: 2.50, export: 1.50}`, or `plan: {price: 9.99, includes: [24/7 support]}`.
- Right: the run goes on. Neither a number nor a plan's feature names a file.
- Did: exit code 2, with "2.50 isn't one of the files being read", and likewise for `24/7 support`.
  `--ignore import` and `--ignore fees` don't help.

### For the owner to decide

These follow README.md or NOTES.md, but each gives a wrong number, or misses one, with exit code 0.

- **Names that only look like money.** `bcrypt_cost: 12`, `auto_refund: 1` and
  `refund_limit: {value: 30, unit: days}` are all multiplied by 100.
- **Yen that aren't given by a code in the usual places.** `yen_fee: 500`, `fee: 500  # JPY` and
  `jp: [{currency: JPY}, {fee: 500}]` become 50000. `fee: 15` beside `amount_jpy: 500` or
  `price: 500 JPY` becomes 1500.
- **Results by other names.** Beside `input: {currency: JPY}`, the fee of 15 in `want`, `outputs`,
  `expects` or `then: {expected: …}` becomes 1500.
- **Comments that don't reach.** `# all in cents` above the first of two fees in a block protects only
  the first. `# All amounts below are in cents` protects none if it's in mid-file with a blank line after
  it. A heading with a blank line before `include:` doesn't protect the included file.
  `fee: 30  # in pennies` becomes 3000.
- **Codes in keys.** Under JPY, `not_in_usd_fee: 300` becomes 30000.
- **Broad answers.** `{file: ., currency: USD}` turns `{from: USD, to: JPY, price: 150.25}` into 15025,
  and a yen example's expected fee of 15 into 1500.
- **Uses that aren't seen.** A fee that dollars and yen share is scaled as dollars if the yen file is
  given to `--exclude`, or refers to it by `parent: base.yaml`.
- **Amounts that aren't reported.** `deposit: 1500` under JPY is passed over. So is an amount in a
  document that's quoted inside another, as in `body: '{"amount": 12.50}'`.
- **Half-converted overrides.** If base.yaml has `fee_minor` and two markets still override it with
  `fee`, as after a kill, `--only` for one market says nothing of the other's lost override.
