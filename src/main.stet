// The command that drives the library. It reads two files and prints a report.
import cli
import io
import json
import scan
import system
import time { Date }
import ./entries { Mistake }
import ./plan { Plan }
import ./register
import ./relationship { Relationship }
import ./report
import ./rules
import ./schedule { Missing, Schedule }

// Checks couples' family ties and documents against a diocese's marriage rules.
data Options {
  rules: cli.File,     // the diocese's rules, in JSON
  register: cli.File,  // the priest's register, in JSON
  today: Date?,        // leave out earlier visits, and refuse later papers and permissions
  command: Command,
}

type Command =
  | check                              // list every couple, and then the requests
  | requests                           // print the request list for the diocese
  | schedule                           // say when each couple could marry, and what to send when
  | kinship(id: Text, other_id: Text)  // show how two people are related

Options is cli.Cli {
  rules as "--rules FILE",
  register as "--register FILE",
  today as "--today DATE",
  command as "COMMAND"
}

data Refusal { message: Text }

fn json_refusal(file: cli.File, source: Str, error: json.Error) -> Refusal {
  offset = error.offset else return Refusal { message: "{file.text()}: {error}" }
  Refusal { message: "{file.text()}:{scan.position(source, offset).line}: {error}" }
}

fn read_rules(file: cli.File) -> rules.Rules {
  source = io.read_text(file.path())
  rules.read(source) catch e { fail json_refusal(file, source, e) }
}

fn read_register(file: cli.File, today: Date?) -> register.Register {
  source = io.read_text(file.path())
  register.read(source, today) catch json.Error(e) { fail json_refusal(file, source, e) }
}

table missing_words(missing: Missing) -> Str {
  :today          => "--today DATE"
  :days_to_answer => `"days_to_answer" in the rules`
  :both           => `--today DATE, and "days_to_answer" in the rules`
}

fn run(options: Options) -> Text {
  diocese = read_rules(options.rules)
  records = read_register(options.register, options.today)
  match options.command {
    :check => report.check(diocese, records, Plan(diocese, records))
    :requests => report.requests(diocese, records, Plan(diocese, records))
    :schedule => report.schedule(diocese, records, Schedule(diocese, records))
    :kinship(id, other_id) => {
      if id == other_id { fail Refusal { message: "name two different people" } }
      (one, other) = (records.people.find(id), records.people.find(other_id))
      report.kinship(diocese, records, Relationship(diocese, records, one, other))
    }
  }
}

fn main() -> u8 {
  options = cli.read<Options>("marriage-papers") catch e { return cli.report(e) }
  text = run(options) catch e {
    message = match e {
      io.Error(error) => "{error.unquoted()}"
      Refusal(refusal) => copy refusal.message
      Mistake(mistake) => "{options.register.text()}: {mistake.message()}"
      Missing(missing) => "a schedule needs {missing_words(missing)}"
    }

    return io.report(2, "marriage-papers: {system.unquoted_line(message)}")
  }

  io.write_stdout(text) catch e {
    return io.report(3, "marriage-papers: the report is incomplete: {e}")
  }

  0
}
