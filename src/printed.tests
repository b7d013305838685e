// Reads back a report that the command printed.
import ./samples { Cells }

// The words that follow the prefix, in each line that has it.
pub fn fields(report: Str, prefix: Str) -> List<List<Text>> {
  report.lines().filter_map(line => (try line.strip_prefix(prefix)).words().map(word => "{word}"))
}

pub fn number(word: Str) -> Int { word.to_int() else panic("{word} isn't a number") }

// Weaves what's printed, as a loom that knew nothing of this program would.
pub fn weave_report(report: Str) -> Cells {
  threading = fields(report, "threading:")[0].map(shaft => number(shaft) - 1)
  fields(report, "lift ").map(lift => {
    digits = lift[1].bytes.reversed()
    threading.map(shaft => {
      digit = digits[shaft / 4].to_digit(16) else panic("not a hexadecimal digit")
      (digit >> (shaft % 4)) & 1 == 1
    })
  })
}
