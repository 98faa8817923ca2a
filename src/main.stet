// The command itself. Only this module touches files.
import cli
import file_changes
import io
import system
import extra/mbox
import extra/mime
import ./budget_file
import ./councillors { Councillors }
import ./ledger
import ./mailbox { Mailbox }
import ./receipt
import ./report
import ./rulings { Rulings }
import ./separators
import ./sheet

// The only code that opens a message is that which first looks its sender up.
claim never uses mime.parse except [Mailbox.file]

// Applies councillors' emailed amendments to the adopted budget, in order of receipt.
data Options {
  budget: cli.File,       // the adopted budget: a CSV file with the columns line, kind and adopted
  councillors: cli.File,  // who may amend it: a CSV file with the columns name and address
  mailbox: cli.File,      // the week's mail: an mbox file
  rulings: cli.File?,     // a CSV file with the columns amendment, councillor, ruling and text
  out: cli.File,          // the folder for amended-budget.csv, log.txt and rejections.txt
}

Options is cli.Cli {
  budget as "--budget FILE",
  councillors as "--councillors FILE",
  mailbox as "--mailbox FILE",
  rulings as "--rulings FILE",
  out as "--out FOLDER"
}

data Failure { exit_code: u8, message: Text }
data Output { name: Text, text: Text }

fn main() -> u8 {
  options = cli.read<Options>("amend", reject_repeats: true) catch e { return cli.report(e) }
  summary = run(options) catch failure {
    return io.report(failure.exit_code, "amend: {system.unquoted_line(failure.message)}")
  }

  Console.print(summary)
  0
}

fn run(options: Options) -> Text {
  budget_text = read_text(options.budget)
  adopted = budget_file.parse(budget_text) catch e { fail invalid(options.budget, e.reason) }

  listed = councillors.parse(read_text(options.councillors)) catch sheet.Invalid(e) {
    fail invalid(options.councillors, e.reason)
  }

  mail = read_mailbox(options.mailbox, listed)
  week = ledger.apply(adopted, mail, options.rulings.map(file => read_rulings(file, mail)))
  budget_file.check_loses_nothing(budget_text, week.budget) catch e {
    fail invalid(options.budget, e.reason)
  }

  outputs = [
    Output { name: "amended-budget.csv", text: budget_file.format(week.budget) },
    Output { name: "log.txt", text: report.log(week, mail) },
    Output { name: "rejections.txt", text: report.rejections(week) },
  ]
  save(options, outputs) catch io.Error(e) {
    fail Failure { exit_code: 3, message: "couldn't save the results: {e.unquoted()}" }
  }

  report.summary(week, mail).join("\n")
}

fn invalid(file: cli.File, reason: Str) -> Failure {
  Failure { exit_code: 1, message: "{file.text()}: {reason}" }
}

fn unreadable(e: io.Error) -> Failure { Failure { exit_code: 2, message: "{e.unquoted()}" } }

fn read_text(file: cli.File) -> Text {
  bytes = io.read(file.path()) catch e { fail unreadable(e) }
  bytes.into_text() else fail invalid(file, "it isn't in UTF-8, so save it as \"CSV UTF-8\"")
}

fn read_mailbox(file: cli.File, listed: Councillors) -> Mailbox {
  var input = io.reader(file.path()) catch e { fail unreadable(e) }
  mailbox.load(listed, () => input.next()) catch e {
    fail match e {
      io.Error(problem) => unreadable(problem)
      mailbox.CutShort(_) => invalid(file, "it doesn't end in a line break, so it may be cut short")
      separators.MayBeginMessage(doubt) => invalid(
        file,
        "line {doubt.line} may begin a message, but isn't in a form that can be read as one."
          + " If it does, give it an address and a time. If not, put a > before it",
      )
      mbox.FormatError(problem) => invalid(file, "{problem}")
      mbox.TooLargeError(problem) => invalid(file, "{problem}")
    }
  }
}

fn read_rulings(file: cli.File, mail: Mailbox) -> Rulings {
  rulings.parse(read_text(file), receipt.in_order(mail.letters)) catch sheet.Invalid(e) {
    fail invalid(file, e.reason)
  }
}

fn save(options: Options, outputs: [Output]) {
  var inputs: List<cli.File> = [options.budget, options.councillors, options.mailbox]
  if options.rulings is some(file) { inputs.push(file) }

  folder = io.Folder.open_or_create(options.out.path())
  for output in outputs {
    for input in inputs {
      if io.is_same_file(input.path(), "{options.out.path()}/{output.name}") {
        fail Failure {
          exit_code: 2,
          message: "{input.text()} would be overwritten, so choose another --out",
        }
      }
    }
  }

  // Runs take turns, and no file is replaced until all are written, so that the log goes with the
  // budget beside it even if the disk fills up.
  _lock = folder.lock()
  file_changes.save_many((edit batch) => {
    for output in outputs {
      batch.stage(
        folder,
        output.name,
        file_changes.SaveOptions { mode: 0o666 },
        add => add(output.text),
      )
    }
  })
}
