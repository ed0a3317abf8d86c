// Paths and letters that the tests of several modules use.
pub const decoders: List<Text> = [
  "README.md",
  "json/decoder.py",
  "json/decoder.pyi",
  "json/encoder.py",
  "tests/test_decoder.py",
  "vendor/json/decoder.c",
]

// A folder, and files in it whose paths are too long for a row on a screen of 80 columns.
pub const templates = "services/billing/invoices/templates"
pub const statements = List.filled_by(30, n => "{templates}/monthly_statement_{n.zero_pad(2)}.html")

// Beside a plain letter, these share a cell in each way that Unicode has: an accent, a vowel sign,
// a conjunct, a Korean syllable, a flag and joined emoji.
pub const joining_letters = "e\u{301}क\u{93e}\u{94d}\u{1112}\u{1161}\u{1f1e9}👩\u{200d}".char_list()
