// The keys that one bin holds, and how they read as an interval and in words.

// An end that's open is none, and isn't included. A range prints as an interval, such as "[0, 18)"
// or "[65, ..)".
pub data Range<K> { from: K?, to: K?, includes_from: Bool, includes_to: Bool }

// No range has a NaN, since that's a missing key.
pub fn Range.has<K: Ordered>(self, key: K) -> Bool {
  if key != key { return false }  // Only a NaN, or a key with one inside it, differs from itself.
  if @from is some(from) and not (from < key or (@includes_from and key == from)) { return false }
  if @to is some(to) and not (key < to or (@includes_to and key == to)) { return false }
  true
}

Range<K: Shown> is Shown {
  fn text(self) -> Text {
    start = match @from {
      some(from) => if @includes_from { "[{from}" } else { "({from}" }
      none => "(.."
    }

    end = match @to {
      some(to) => if @includes_to { "{to}]" } else { "{to})" }
      none => "..)"
    }

    "{start}, {end}"
  }
}

// Returns the range in words, for a report, such as "18 to under 65" or "65 and over".
pub fn Range.label<K: Equal + Shown>(self) -> Text {
  match (@from, @to) {
    (none, none) => "any"
    (none, some(to)) => if @includes_to { "{to} and under" } else { "under {to}" }
    (some(from), none) => if @includes_from { "{from} and over" } else { "over {from}" }
    (some(from), some(to)) if from == to and @includes_from and @includes_to => "{from}"
    (some(from), some(to)) => {
      over = if @includes_from { "" } else { "over " }
      under = if @includes_to { "" } else { "under " }
      "{over}{from} to {under}{to}"
    }
  }
}
