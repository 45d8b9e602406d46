// Every name that the command reads must be matched in the same way, wherever it's typed.
import csv
import random
import server/scenarios { run_command, write_file }
import ./command { with_tool }
import ./input
import ./sample_files { csv_export }

// The spellings in a row are the same thing to a reader, and no two rows are.
table Symbol | spellings: [Str] {
  e          | ["e", "E"]
  accented_e | ["é", "É", "e\u{301}", "E\u{301}", "e\u{200d}\u{301}"]
  i          | ["i", "I", "ı", "İ", "i\u{307}", "I\u{307}"]
  accented_i | ["í", "Í", "ı\u{301}"]
  sharp_s    | ["ß", "SS", "ss", "ẞ"]
  sigma      | ["σ", "ς", "Σ"]
  apostrophe | ["'", "’"]
  two_words  | ["e e", "e  e", "e\u{a0}e", "e\u{3000}e", "e \u{200b} e"]
}

const invisibles: [Str] = ["", "", "\u{ad}", "\u{200b}", "\u{200e}", "\u{feff}"]
const margins: [Str] = ["", " ", "\u{a0}", "\u{feff} "]

// Each `style` picks one of the ways to type a name.
fn spell(name: [Symbol], style: u64) -> Text {
  var rng = random.new(style)
  var text = "{pick(margins, edit rng)}x"
  for symbol in name {
    text.add(pick(symbol.spellings, edit rng) + pick(invisibles, edit rng))
  }

  text + pick(margins, edit rng)
}

fn pick(choices: [Str], edit rng: random.Rng) -> Text { choices[rng.below(choices.size)] }

test "names match exactly if they read the same" (
  a: List<Symbol>,
  b: List<Symbol>,
  styles: [u64; 3],
) {
  key = input.name_key("person", spell(a, styles[0]))
  expect input.name_key("person", spell(a, styles[1])) == key
  expect (input.name_key("person", spell(b, styles[2])) == key) == (a == b)
}

test "every letter matches its capital and its small form" {
  for code in 0..0x2_0000 {
    letter = Char.of(u32(code)) else continue
    if not (unicode.is_lower(letter) or unicode.is_upper(letter)) { continue }
    name = "{letter}"
    for other in [unicode.upper(name), unicode.lower(name)] {
      expect input.name_key("person", other) == input.name_key("person", name)
    }
  }
}

// The trusted device has fewer steps and the later name, so only --trust can choose it.
test "exports, travel and --trust agree on every spelling" (name: List<Symbol>, styles: [u64; 7])
    with scenarios {
  typed = styles.map(style => spell(name, style))
  hour = "2027-01-04T20:00Z,2027-01-04T21:00Z"
  export = csv_export([
    "{typed[0]},{typed[1]},{hour},100",
    "{typed[2]},{typed[3]},{hour},100",
    "{typed[4]},phone,{hour},200",
  ])

  with_tool(() => {
    write_file("in", export)
    write_file("travel", "person,since,zone\n{typed[5]},,Asia/Tokyo")
    result = run_command("--zone UTC --travel travel --trust \"{typed[6]},phone\" in")
    expect result.exit_code == 0 and result.stderr == ""
    rows = csv.reader(result.stdout, ',').read_all()
    expect rows[1..].map(row => row[1..].join(",")) == ["2027-01-05,100,0,200,100,400"]
  })
}
