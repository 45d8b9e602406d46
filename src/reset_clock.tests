// A reading from a clock that was reset spans 20,000 days. These tests limit the memory for them.
import tasks
import server/scenarios { CommandResult, run_command, write_file }
import ./command { reset_warning, printed, warned }
import ./main
import ./sample_files { csv_export }
import ./samples

// This is room for all the days of a few such readings, but not of ten.
fn limited_main() -> u8 {
  tasks.isolated(limits: tasks.Limits { memory: 10_000_000 }, () => main.main()) catch _ { 102 }
}

fn with_little_memory(rows: [Text], scene: fn()) {
  scenarios.run(limited_main, autostart: false, () => {
    write_file("reset.csv", csv_export(rows))
    scene()
  })
}

const in_january = "--zone Europe/London --from 2027-01-01 --to 2027-01-31 reset.csv"
const new_year = samples.at("2027-01-01T00:00:00Z")
const warning = reset_warning("reset.csv", 2)

test "quarter hours that all start in 1970 take little memory" with scenarios {
  rows = List.filled_by(
    24,
    quarter => "Ann,watch,1970-01-01T00:00Z,{new_year + (quarter + 1) * 15m},100",
  )
  with_little_memory(rows, () => {
    expect run_command(in_january) == printed(["Ann,2027-01-01,0,0,0,0,0"], [warning])

    explained = run_command("{in_january} --explain")
    expect explained.exit_code == 0 and explained.stdout.lines().size == 1 + rows.size
  })
}

table Fault     | starts_apart: Duration | steps: Int    | has_one_device: Bool {
  duplicate     | 0s                     | 1_000_000     | true
  overlap       | 15m                    | 1_000_000     | true
  other_devices | 0s                     | 1_000_000     | false
  too_fast      | 15m                    | 9_999_999_999 | true
}

test "long readings take little memory whatever their fate, and still count" with scenarios {
  fault = each(Fault.all)
  rows = List.filled_by(24, number => {
    device = if fault.has_one_device { "watch" } else { "watch {number}" }
    start = Moment.epoch() + number * fault.starts_apart
    "Ann,{device},{start},{new_year + (number + 1) * 15m},{fault.steps}"
  })

  with_little_memory(rows, () => {
    all_days = run_command("--zone Europe/London --max-cadence 300 reset.csv").stdout.lines()
    recorded = all_days.filter_map(line => line.cut_last(',').1?.to_int())
    expect recorded.sum() == rows.size * fault.steps

    january = "{all_days[0]}\n{all_days[all_days.size - 1]}\n"
    expect run_command("{in_january} --max-cadence 300")
      == CommandResult { stdout: january, stderr: warned(warning) }

    explained = run_command("{in_january} --max-cadence 300 --explain").stdout.lines()
    expect explained.filter_map(line => line.split(',').get(6)?.to_int()).sum() == recorded.last()
  })
}
