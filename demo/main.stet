// Groups a log by shape, commonest first. It reads one statement a line from standard input.

import io
import queryshape { Conventions, Dialect, fingerprint }

fn conventions_for(database: Str) -> Conventions? {
  match database {
    "standard" => Conventions.standard()
    "postgres" => Conventions.postgres()
    "mysql" => Conventions.mysql()
    "sqlite" => Conventions.sqlite()
    else => none
  }
}

fn main() -> u8 {
  usage: LogLine = "usage: demo standard|postgres|mysql|sqlite [--repeats] [--hints] < LOG"
  arguments = Env.args()
  database = arguments.first() else return io.report(2, usage)
  var conventions = conventions_for(database) else return io.report(2, usage)
  match arguments {
    [_] => {}
    [_, "--repeats"] => conventions.collapses_parts = true
    [_, "--hints"] => conventions.keeps_hints = true
    [_, "--repeats", "--hints"] | [_, "--hints", "--repeats"] => {
      conventions.collapses_parts = true
      conventions.keeps_hints = true
    }
    else => return io.report(2, usage)
  }

  dialect = Dialect.new(conventions)

  var counts = Map<Text, Int>()
  io.stdin().each_line(f: bytes => {
    // A log may have binary data in its strings. README.md says which logs to convert first.
    line = fingerprint(bytes.utf8_lossy(), dialect).line
    if not line.is_empty() { counts.increment(line) }
  })

  for group in counts.entry_list().sorted_by(group => -group.value) {
    Console.print("{group.value}\t{group.key}")
  }

  0
}
