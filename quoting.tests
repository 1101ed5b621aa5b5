import ./mix { Mix }
import ./report { Thresholds, compare }

// The summary of a stream in which `category` has taken the place of DE.
fn summary_with(category: Str) -> Text {
  reference = Mix<Text>.of_counts(Map.of_pairs([("US", 5000), ("DE", 5000)]))
  recent = Mix<Text>.of_counts(Map.of_pairs([("US", 500), (Text(category), 500)]))
  compare(reference, recent, Thresholds {}).summary()
}

test "a summary quotes a category that couldn't be read as it is" {
  (category, shown) = each(
    ("", `""`),
    ("DE ", `"DE "`),
    ("DE\r", `"DE\u{d}"`),
    ("\u{feff}DE", `"\u{feff}DE"`),
    ("x\nNo drift", `"x\u{a}No drift"`),
    ("(rare categories)", `"(rare categories)"`),
    (`"DE"`, `"\"DE\""`),
    ("Côte d'Ivoire", "Côte d'Ivoire"),
  )

  expect summary_with(category).lines()[2] == "  responsible: {shown}, DE"
}

test "a summary escapes a filler that takes up no room, and a category's own backslash" {
  reference = Mix<Text>.of_counts(Map.of_pairs([("DE", 1000)]))
  recent = Mix<Text>.of_counts(Map.of_pairs([("DE\u{3164}", 600), (`"a\b`, 400)]))
  expect compare(reference, recent, Thresholds {}).summary().lines()[2]
    == `  responsible: DE, "DE\u{3164}", "\"a\\b"`
}

test "every character that Unicode lets a screen ignore is escaped" {
  for code in 0..=0x10_ffff {
    if Char.of(u32(code)) is some(c) and unicode.is_default_ignorable(c) {
      expect quote_if_needed("DE{c}") == `"DE\u{` + code.hex(1) + `}"`
    }
  }
}

// The pieces include an escape, both as the character and spelled out.
test "no two categories are written the same way" {
  pieces: List<Text> = ["", "a", " ", `"`, `\`, "\r", `\u{d}`]
  var written_as = Map<Text, Text>()
  for first in pieces {
    for second in pieces {
      for third in pieces {
        category = first + second + third
        expect written_as.get_or_insert(quote_if_needed(category), category) == category
      }
    }
  }
}

test "any category can be seen in each list of a summary, and can't add a line" (
  gone: Text,
  new: Text,
) {
  if gone == new { return }
  report = compare(Mix.of(List.filled(200, gone)), Mix.of(List.filled(200, new)), Thresholds {})
  [_, _, responsible, movers, newcomers, disappearances] = report.summary()
      .split('\n')
      .list() else {
    panic("a category added a line")
  }

  new_name = newcomers.trim_prefix("  new: ").trim_suffix(" (200)")
  gone_name = disappearances.trim_prefix("  gone: ").trim_suffix(" (200)")
  expect responsible == "  responsible: {new_name}, {gone_name}"
  expect movers == "  movers: {new_name} 0.0% -> 100.0%, {gone_name} 100.0% -> 0.0%"
  expect new_name != gone_name
  for name in [new_name, gone_name] {
    expect not name.is_empty() and unicode.trim(name) == name
    expect not name.char_list().any(c => c.is_unsafe_to_print())
  }
}

test "a summary quotes a category that ends in a blank Braille pattern" {
  reference = Mix<Text>.of_counts(Map.of_pairs([("DE", 1000)]))
  recent = Mix<Text>.of_counts(Map.of_pairs([("DE\u{2800}", 1000)]))
  expect compare(reference, recent, Thresholds {}).summary().lines()[2]
    == `  responsible: "DE\u{2800}", DE`
}

// Unicode calls these printable, and doesn't let a screen ignore them, but they have nothing to
// draw.
test "every character that's blank by design is escaped" {
  code = each(
    0x2800,    // BRAILLE PATTERN BLANK
    0x1_3441,  // EGYPTIAN HIEROGLYPH FULL BLANK
    0x1_3442,  // EGYPTIAN HIEROGLYPH HALF BLANK
    0x1_6fe4,  // KHITAN SMALL SCRIPT FILLER
    0x1_d159,  // MUSICAL SYMBOL NULL NOTEHEAD
  )

  c = Char.of(u32(code)) else panic("it's a character")
  expect quote_if_needed("DE{c}") == `"DE\u{` + code.hex(1) + `}"`
}

test "characters that can be seen stay as they are, even if they look like others" {
  category = each("e\u{301}", "\u{e9}", "D\u{415}", "\u{2801}")
  expect quote_if_needed(category) == category
}
