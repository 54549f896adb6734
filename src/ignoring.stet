// Works out how much of a key --ignore switches off.
import ./key_parts { Parts }
import ./names
import ./places { Table }
import ./words

// A key may be ignored in the last two ways only if it is in the first.
pub data Ignoring {
  // All below the key is left alone. It states no currency, and means nothing to its neighbors.
  as_key: Bool = false,

  // It's no label. That takes all of its words, so `--ignore amounts` leaves the value of
  // amounts_in_cents alone, while that still says what its block is counted in.
  as_label: Bool = false,

  // It was ignored before it was converted too, so it casts no doubt as an `amount`. `--ignore
  // amount_cents` matches amount_minor, but an earlier run may have seen that as `amount`.
  under_both_names: Bool = false,
}

// The keys that were given with --ignore.
pub type IgnoredKeys { parts: List<Parts>, labels: List<List<Text>> }

pub const no_keys = IgnoredKeys { parts: [], labels: [] }

pub fn IgnoredKeys.new(keys: [Text], table: Table) -> IgnoredKeys {
  IgnoredKeys {
    parts: keys.map(key => key_parts.read(key, table)),
    labels: keys.map(key => label_words(key, table)),
  }
}

// `parts` are those of `key`.
pub fn IgnoredKeys.apply_to(self, key: Str, parts: Parts, table: Table) -> Ignoring {
  if not parts.is_among(@parts) { return Ignoring {} }
  unconverted = names.setting_name(key)
  Ignoring {
    as_key: true,
    as_label: @labels.has(label_words(key, table)),
    under_both_names: unconverted == key or key_parts.read(unconverted, table).is_among(@parts),
  }
}

fn label_words(key: Str, table: Table) -> List<Text> {
  words.split(key).map(word => word.upper_ascii()).filter(word => not table.is_currency(word))
}
