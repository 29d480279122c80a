// The command: reads the pages, and writes them with their footnotes linked.
import cli
import io
import printf
import unix
import ./book
import ./joined
import ./markdown
import ./report
import ./web_page

// Reconnects the footnotes of scanned pages with their markers. Each FILE is UTF-8 text, with a
// form feed between its pages. With no FILE, it reads standard input.
data Options {
  files: List<cli.File>,
  format: Format = :markdown,  // how to write the result
  join: Bool,                  // write one continuous text, with all the notes after it
  stand_ins: Bool,             // give a note with no marker a stand-in on its own page
  out: cli.File?,              // write the result here, and not to standard output
  report: cli.File?,           // write the list of doubtful matches here, and not to standard error
}

Options is cli.Cli {
  files as "FILE", format as "-f --format", out as "-o --out FILE", report as "-r --report FILE"
}

type Format = markdown | html

table Problem     | message: LogLine {
  stdin_not_utf8  | "standard input isn't UTF-8 text"
  output_is_input | "an output would overwrite the scanned pages"
  same_outputs    | "--out and --report name the same file"
  list_lost       | "the list couldn't be written to standard error"
}

// Nothing is written until all the input has been read, and then only to the outputs that it was
// compared with.
claim before io.save_or_print(out, _) {
  any read_scans(_, outputs) returned _ {
    if out is some(path) { outputs.has(path) }
  }
}

claim never uses files except [files.read, io.save_or_print]

fn read_scans(files: [cli.File], outputs: [Path]) -> List<Text> {
  // A file is only read as a scan once it's known to be none of the outputs.
  claim before io.read_text(scan, _) {
    every output in outputs { io.is_same_file(scan, output) returned false }
  }

  claim never uses files except [io.is_same_file, io.read_text, read_stdin]

  if files.is_empty() {
    return [read_stdin(outputs).into_text() else fail Problem.stdin_not_utf8]
  }

  files.map(file => {
    if outputs.any(output => io.is_same_file(file.path(), output)) { fail Problem.output_is_input }
    io.read_text(file.path())
  })
}

// Standard input may be a file too, as in `footnotes -o book.txt < book.txt`.
fn read_stdin(outputs: [Path]) -> List<u8> {
  file = io.open_stdin() else return io.read_stdin()
  for output in outputs {
    if io.stat(output) is some(stat) and stat.is_same_file(file.stat()) {
      fail Problem.output_is_input
    }
  }

  file.read_all()
}

fn check_distinct(outputs: [Path]) {
  if outputs is [first, second] and io.is_same_file(first, second) { fail Problem.same_outputs }
}

fn run(options: Options) {
  outputs = [options.out, options.report].filter_map(file => file?.path())
  check_distinct(outputs)
  var pages = book.link(read_scans(options.files, outputs))
  if options.stand_ins {
    for edit page in pages { page.add_stand_ins() }
  }

  whole = if options.join { joined.join(pages) } else { none }
  linked = match (options.format, whole) {
    (:markdown, none) => markdown.render(pages)
    (:markdown, some(text)) => markdown.render_joined(pages, text)
    (:html, none) => web_page.render(pages)
    (:html, some(text)) => web_page.render_joined(pages, text)
  }

  io.save_or_print(options.out?.path(), add => add(linked))

  check_distinct(outputs)  // Two names for a new file can only be compared once it exists.
  findings = report.render(pages, whole?.remarks else [])
  if options.report is some(file) {
    io.save_or_print(file.path(), add => add(findings))
  } else {
    print_list(findings)
  }
}

// io.print_error would ignore a write that failed.
fn print_list(list: Str) {
  harmless = list.split('\n').map(line => printf.replace_control_chars(line)).join("\n")
  if Stderr.write(harmless) is :failed(_) { fail Problem.list_lost }
}

fn main() -> u8 {
  options = cli.read<Options>("footnotes") catch e { return cli.report(e) }
  run(options) catch e {
    return match e {
      Problem(problem) => io.report(2, "footnotes: {problem.message}")
      io.Error(error) => io.report(2, "footnotes: {error}")
    }
  }

  0
}
