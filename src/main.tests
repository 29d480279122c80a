// The command's files, options and exit codes, with the real main on a simulated machine. What it
// makes of a book is tested by subject, in the other .tests files.
import server/scenarios { CommandResult, check_all_or_nothing, read_file, run_command, write_file }

const first_page = "It began.1\n\n1 Ann.\n"
const first_linked = "It began.[^1]\n\n[^1]: Ann.\n"

fn with_tool(scene: fn()) {
  files = [("one", first_page), ("two", "It grew.\n\n2 Bob.\n")]
  scenarios.run(main, autostart: false, files: files.map(x => (x.0, x.1.bytes)), scene)
}

fn refused(message: Str) -> CommandResult {
  CommandResult { exit_code: 2, stderr: "footnotes: {message}\n" }
}

// What it reads.

test "reads standard input, or a page from each file" with scenarios {
  with_tool(() => {
    expect run_command("", input: first_page).stdout == first_linked
    expect run_command("one two").stdout
      == "{first_linked}\nIt grew.\n\n> **Note without a marker:** 2 Bob.\n"
    expect run_command("", input: "").stdout == ""
  })
}

test "a file may have several pages, or Windows line endings, and is never overwritten"
    with scenarios {
  with_tool(() => {
    write_file("a.txt", "\u{feff}It began.1\r\n\r\n1 Minutes.\r\n")
    write_file("b.txt", "It grew.2\n\n2 Accounts.\n\u{c}It shut.1\n\n1 Ibid.\n")
    result = "It began.[^1]\n\n[^1]: Minutes.\n\nIt grew.[^2]\n\n[^2]: Accounts.\n\n"
      + "It shut.[^2-1]\n\n[^2-1]: Ibid.\n"
    listed = `3 pages, 3 notes: 3 linked, 0 linked with doubts, 0 without a marker`
    expect run_command("a.txt b.txt") == CommandResult { stdout: result, stderr: "{listed}\n" }
    expect run_command("a.txt b.txt -o ./b.txt")
      == refused("an output would overwrite the scanned pages")
  })
}

test "input that can't be read is refused, and nothing is written" with scenarios {
  with_tool(() => {
    expect run_command("one x -o out") == refused("\"x\": no such file or folder")
    expect run_command("-o out", input: [0xff]) == refused("standard input isn't UTF-8 text")
    expect read_file("out") is none
  })
}

// What the options ask for.

const sample: [u8] = embed "../sample/ashby.txt"
const sample_markdown: Str = embed "../sample/ashby.md"
const sample_report: Str = embed "../sample/ashby.report"

test "a sample with every kind of damage" with scenarios {
  with_tool(() => {
    expect run_command("", input: sample)
      == CommandResult { stdout: sample_markdown, stderr: sample_report }
  })
}

test "writes a web page on request" with scenarios {
  with_tool(() => {
    expect run_command("one --format html").stdout.starts_with("<!doctype html>")
    expect run_command("one --format pdf").exit_code == 2
  })
}

test "joins the pages on request, in either format" with scenarios {
  with_tool(() => {
    expect run_command("one two --join").stdout
      == "It began.[^1]\n\nIt grew.\n\n[^1]: Ann.\n\n> **Note without a marker (page 2):** 2 Bob.\n"
    expect run_command("one two --join -f html").stdout.contains("<p>It grew.</p>")
    expect run_command("--join", input: "").stdout == ""
  })
}

test "stand-ins leave the list as it is, in either format, joined or not" with scenarios {
  options = "-f {each("markdown", "html")}{each("", " --join")}"
  with_tool(() => {
    plain = run_command(options, input: sample)
    stood_in = run_command("{options} --stand-ins", input: sample)
    expect stood_in.exit_code == 0 and stood_in.stderr == plain.stderr
    expect stood_in.stdout.count("Marker not found (page 2):") == 1
    expect not plain.stdout.contains("Marker not found")
  })
}

// Where the result and the list go.

test "writes to a file" with scenarios {
  with_tool(() => {
    expect run_command("one -o out").stdout == ""
    expect read_file("out") == first_linked
  })
}

test "the list goes to standard error, or to a file" with scenarios {
  with_tool(() => {
    list = """
      page 2, line 3: note 2 has no convincing marker: "Bob."
      2 pages, 2 notes: 1 linked, 0 linked with doubts, 1 without a marker

      """
    expect run_command("one two -o out") == CommandResult { stderr: list }
    expect run_command("one two -o out --report list") == CommandResult {}
    expect read_file("list") == list
  })
}

test "scanned text can't send commands to the terminal through the list" with scenarios {
  with_tool(() => {
    list = run_command("", input: "It began.\n\n1 Ann \u{1b}[2J.").stderr
    expect list.contains("no convincing marker") and not list.contains("\u{1b}")
  })
}

test "the list never overwrites the result" with scenarios {
  with_tool(() => {
    expect run_command("one -o out -r ./out") == refused("--out and --report name the same file")
    expect read_file("out") == first_linked
  })
}

test "never overwrites the scanned pages" with scenarios {
  with_tool(() => {
    expect run_command("two one -o ./one") == refused("an output would overwrite the scanned pages")
    expect run_command("one -r one") == refused("an output would overwrite the scanned pages")
    expect read_file("one") == first_page
  })
}

test "whatever fails, the output is whole or absent" with scenarios {
  with_tool(() => check_all_or_nothing("one -o out"))
}
