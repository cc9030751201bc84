// notices GRAMMAR DATA
//
// Prints the finished notices on standard output, and what was held back on standard error.
import cli
import io
import system
import ./batch { Notice, Sheet }
import ./grammar { Grammar }
import ./layout
import ./review
import ./tables { Fault }
import ./templates

// Merges the rows of the CSV file DATA into Welsh and English notices, using the translator's
// templates and tables in the folder GRAMMAR.
data Options {
  grammar: cli.File,
  data: cli.File,
  width: layout.Width = 100,  // the width of the page, in characters
}

Options is cli.Cli {
  grammar as "GRAMMAR", data as "DATA", width as "-w --width N"
}

fn read_and_merge(options: Options) -> List<Notice> {
  folder = options.grammar.path()
  grammar = Grammar.load(name => io.read_text("{folder}/{name}"))
  by_name = templates.parse(io.read_text("{folder}/templates.txt"))
  batch.merge(Sheet.parse("the data", io.read_text(options.data.path())), by_name, grammar)
}

fn print_written(notices: [Notice], width: layout.Width) {
  // Each written notice is printed once, in order, and nothing of one that's held.
  claim if succeeds {
    io.printed() == notices.flat_map(notice => match notice.outcome {
      :written(paragraphs) => "{layout.side_by_side(paragraphs, width)}\n".bytes
      :held(_) => []
    })
  }

  io.with_stdout(add => {
    for notice in notices {
      if notice.outcome is :written(paragraphs) {
        add("{layout.side_by_side(paragraphs, width)}\n")
      }
    }
  })
}

fn report_error(exit_code: u8, message: Str) -> u8 {
  io.report(exit_code, "notices: {system.unquoted_line(message)}")
}

fn main() -> u8 {
  options = cli.read<Options>("notices") catch e { return cli.report(e) }
  notices = read_and_merge(options) catch e {
    return match e {
      Fault(fault) => report_error(2, "{fault.file}, line {fault.line}: {fault.message}")
      io.Error(error) => report_error(2, "{error}")
    }
  }

  print_written(notices, options.width) catch e {
    return report_error(3, "the output is incomplete: {e}")
  }

  io.print_error(review.report(notices).trim_end())
  if notices.any(notice => notice.outcome is :held(_)) { 1 } else { 0 }
}
