// Reads all the files that the options name. Only this, `uploads` and `file_kinds` read files.
import cli
import io
import ./exports { Exports }
import ./input { BadInput }
import ./options { Options, Setup }
import ./policy { Policy }
import ./travel { Travel }
import ./uploads
import ./warnings { Warning }

pub data Challenge { exports: Exports, travel: Travel, warnings: List<Warning> }

pub fn read(options: Options, setup: Setup) -> Challenge {
  var exports = Exports(), travel = Travel(setup.home), warnings = List<Warning>()
  if options.travel is some(file) { read_file(file, text => travel.add(text)) }
  for file in options.exports {
    read_file(file, text => {
      if exports.add(text) is some(line) { warnings.push_unique(:overlong(file.text(), line)) }
    })
  }

  if options.uploads is some(folder) { warnings.append(uploads.add(edit exports, folder.path())) }
  warnings.append(unmatched_names(exports, travel, setup.policy))
  Challenge { exports, travel, warnings }
}

fn read_file(file: cli.File, parse: fn(Str) fails BadInput) {
  text = io.read_text(file.path())
  parse(text) catch e { fail input.in_file(file.text(), e) }
}

// A misspelled name would otherwise change the totals without a sign.
fn unmatched_names(exports: Exports, travel: Travel, policy: Policy) -> List<Warning> {
  var warnings = List<Warning>()
  for person, traveler in travel.travelers {
    if not exports.walkers.has(person) { warnings.push(:unknown_traveler(traveler.name)) }
  }

  var devices = Set<Text>()
  for _, walker in exports.walkers {
    for reading in walker.readings { devices.add(reading.device) }
  }

  for device in devices.keys().sorted() {
    if not policy.lists(device) { warnings.push(:unlisted_device(device)) }
  }

  warnings
}
