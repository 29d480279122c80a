// These tests run the real main on a simulated machine.
import server/scenarios { CommandResult, check_all_or_nothing, read_file, run_command }

const first_page = "It began.1\n\n1 Ann.\n"
const first_linked = "It began.[^1]\n\n[^1]: Ann.\n"

fn with_tool(scene: fn()) {
  files = [("one", first_page), ("two", "It grew.\n\n2 Bob.\n")]
  scenarios.run(main, autostart: false, files: files.map(x => (x.0, x.1.bytes)), scene)
}

fn refused(message: Str) -> CommandResult {
  CommandResult { exit_code: 2, stderr: "footnotes: {message}\n" }
}

test "reads standard input, or a page from each file" with scenarios {
  with_tool(() => {
    expect run_command("", input: first_page).stdout == first_linked
    expect run_command("one two").stdout
      == "{first_linked}\nIt grew.\n\n> **Note without a marker:** 2 Bob.\n"
    expect run_command("", input: "").stdout == ""
  })
}

const sample: [u8] = embed "../sample/ashby.txt"
const sample_markdown: Str = embed "../sample/ashby.md"
const sample_report: Str = embed "../sample/ashby.report"

test "a sample with every kind of damage" with scenarios {
  with_tool(() => {
    expect run_command("", input: sample)
      == CommandResult { stdout: sample_markdown, stderr: sample_report }
  })
}

test "writes a web page on request" with scenarios {
  with_tool(() => {
    expect run_command("one --format html").stdout.starts_with("<!doctype html>")
    expect run_command("one --format pdf").exit_code == 2
  })
}

test "joins the pages on request, in either format" with scenarios {
  with_tool(() => {
    expect run_command("one two --join").stdout
      == "It began.[^1]\n\nIt grew.\n\n[^1]: Ann.\n\n> **Note without a marker (page 2):** 2 Bob.\n"
    expect run_command("one two --join -f html").stdout.contains("<p>It grew.</p>")
    expect run_command("--join", input: "").stdout == ""
  })
}

test "writes to a file" with scenarios {
  with_tool(() => {
    expect run_command("one -o out").stdout == ""
    expect read_file("out") == first_linked
  })
}

test "the list goes to standard error, or to a file" with scenarios {
  with_tool(() => {
    list = """
      page 2, line 3: note 2 has no convincing marker: "Bob."
      2 pages, 2 notes: 1 linked, 0 linked with doubts, 1 without a marker

      """
    expect run_command("one two -o out") == CommandResult { stderr: list }
    expect run_command("one two -o out --report list") == CommandResult {}
    expect read_file("list") == list
  })
}

test "scanned text can't send commands to the terminal through the list" with scenarios {
  with_tool(() => {
    list = run_command("", input: "It began.\n\n1 Ann \u{1b}[2J.").stderr
    expect list.contains("no convincing marker") and not list.contains("\u{1b}")
  })
}

test "the list never overwrites the result" with scenarios {
  with_tool(() => {
    expect run_command("one -o out -r ./out") == refused("--out and --report name the same file")
    expect read_file("out") == first_linked
  })
}

test "never overwrites the scanned pages" with scenarios {
  with_tool(() => {
    expect run_command("two one -o ./one") == refused("an output would overwrite the scanned pages")
    expect run_command("one -r one") == refused("an output would overwrite the scanned pages")
    expect read_file("one") == first_page
  })
}

test "input that can't be read is refused, and nothing is written" with scenarios {
  with_tool(() => {
    expect run_command("one x -o out") == refused("\"x\": no such file or folder")
    expect run_command("-o out", input: [0xff]) == refused("standard input isn't UTF-8 text")
    expect read_file("out") is none
  })
}

test "whatever fails, the output is whole or absent" with scenarios {
  with_tool(() => check_all_or_nothing("one -o out"))
}
