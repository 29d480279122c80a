// These tests run the real main on a simulated machine.
import server/scenarios { CommandResult, check_all_or_nothing, read_file, run_command, write_file }
import ./helpers { expect_run }

const first_page = "It began.1\n\n1 Ann.\n"
const first_linked = "It began.[^1]\n\n[^1]: Ann.\n"

fn with_tool(scene: fn()) {
  files = [("one", first_page), ("two", "It grew.\n\n2 Bob.\n")]
  scenarios.run(main, autostart: false, files: files.map(x => (x.0, x.1.bytes)), scene)
}

fn refused(message: Str) -> CommandResult {
  CommandResult { exit_code: 2, stderr: "footnotes: {message}\n" }
}

test "reads standard input, or a page from each file" with scenarios {
  with_tool(() => {
    expect run_command("", input: first_page).stdout == first_linked
    expect run_command("one two").stdout
      == "{first_linked}\nIt grew.\n\n> **Note without a marker:** 2 Bob.\n"
    expect run_command("", input: "").stdout == ""
  })
}

test "a file may have several pages, or Windows line endings, and is never overwritten"
    with scenarios {
  with_tool(() => {
    write_file("a.txt", "\u{feff}It began.1\r\n\r\n1 Minutes.\r\n")
    write_file("b.txt", "It grew.2\n\n2 Accounts.\n\u{c}It shut.1\n\n1 Ibid.\n")
    result = "It began.[^1]\n\n[^1]: Minutes.\n\nIt grew.[^2]\n\n[^2]: Accounts.\n\n"
      + "It shut.[^2-1]\n\n[^2-1]: Ibid.\n"
    listed = `3 pages, 3 notes: 3 linked, 0 linked with doubts, 0 without a marker`
    expect run_command("a.txt b.txt") == CommandResult { stdout: result, stderr: "{listed}\n" }
    expect run_command("a.txt b.txt -o ./b.txt")
      == refused("an output would overwrite the scanned pages")
  })
}

const sample: [u8] = embed "../sample/ashby.txt"
const sample_markdown: Str = embed "../sample/ashby.md"
const sample_report: Str = embed "../sample/ashby.report"

test "a sample with every kind of damage" with scenarios {
  with_tool(() => {
    expect run_command("", input: sample)
      == CommandResult { stdout: sample_markdown, stderr: sample_report }
  })
}

test "writes a web page on request" with scenarios {
  with_tool(() => {
    expect run_command("one --format html").stdout.starts_with("<!doctype html>")
    expect run_command("one --format pdf").exit_code == 2
  })
}

test "joins the pages on request, in either format" with scenarios {
  with_tool(() => {
    expect run_command("one two --join").stdout
      == "It began.[^1]\n\nIt grew.\n\n[^1]: Ann.\n\n> **Note without a marker (page 2):** 2 Bob.\n"
    expect run_command("one two --join -f html").stdout.contains("<p>It grew.</p>")
    expect run_command("--join", input: "").stdout == ""
  })
}

// The web page with this title and body.
fn web_page_of(title: Str, body: Str) -> Text {
  """
    <!doctype html>
    <meta charset="utf-8">
    <meta name="viewport" content="width=device-width">
    <title>{title}</title>
    <style>
    body \{ max-width: 42em; margin: 0 auto; padding: 0 1em; font: 18px/1.5 Georgia, serif; }
    section \{ padding: 2em 0; border-bottom: 3px double #bbb; }
    .prose, footer \{ white-space: pre-wrap; }
    aside \{ margin-top: 1.5em; font-size: 0.85em; }
    aside:not(:empty) \{ border-top: 1px solid #bbb; }
    aside p \{ margin: 0.5em 0; }
    footer \{ color: #666; text-align: center; }
    sup \{ line-height: 0; }
    a \{ text-decoration: none; }
    mark, .doubtful \{ padding: 0 0.2em; background: #ffe9a8; }
    mark \{ font: 0.85em sans-serif; }
    :target \{ outline: 2px solid #69c; }
    </style>
    {body}

    """
}

test "the whole web page, with a doubt, a note with no marker and a footer" with scenarios {
  pages: List<Str> = [
    "OUR CLUB\n\nIt began.l It had 2 boats & a <shed>.\n\n1 Minutes.\n2. Accounts.\n\n7\n",
  ]
  body = """
    <section id="page-1">
    <div class="prose">OUR CLUB

    It began.<sup class='doubtful'><a id='marker-1' href='#note-1'>1</a></sup> It had 2 boats &amp; a &lt;shed&gt;.</div>
    <aside><p id='note-1'><a href='#marker-1'>1</a> Minutes. <mark>Check the marker: it was scanned as something other than digits; the marker could also be for note 2.</mark></p><p id='note-2'>2. Accounts. <mark>No marker was found.</mark></p></aside>
    <footer>7</footer>
    </section>
    """
  listed = `1 page, 2 notes: 0 linked, 1 linked with doubts, 1 without a marker`
  expect_run("--format html", pages, web_page_of("OUR CLUB", body), listed)
}

test "the whole web page, joined and with a stand-in" with scenarios {
  pages: List<Str> = [
    "OUR CLUB\n\nIt began.1 It had\n\n1 Minutes.\n",
    "a shed.1 It fell.\n\n1 Accounts.\n2 Ibid.\n",
  ]
  body = """
    <main>
    <p>OUR CLUB</p>
    <p>It began.<sup class='sure'><a id='marker-1' href='#note-1'>1</a></sup> It had
    a shed.<sup class='sure'><a id='marker-2-1' href='#note-2-1'>1</a></sup> It fell.<sup class='doubtful'><a id='marker-2-2' href='#note-2-2'>2</a></sup></p>
    </main>
    <aside><p id='note-1'><a href='#marker-1'>1</a> Minutes.</p><p id='note-2-1'><a href='#marker-2-1'>2-1</a> Accounts.</p><p id='note-2-2'><a href='#marker-2-2'>2-2</a> <mark>Marker not found (page 2):</mark> Ibid.</p></aside>
    """
  listed = `page 2, line 4: note 2-2 has no convincing marker: "Ibid."`
  expect_run("-f html --join --stand-ins", pages, web_page_of("OUR CLUB", body), listed)
}

test "writes to a file" with scenarios {
  with_tool(() => {
    expect run_command("one -o out").stdout == ""
    expect read_file("out") == first_linked
  })
}

test "the list goes to standard error, or to a file" with scenarios {
  with_tool(() => {
    list = """
      page 2, line 3: note 2 has no convincing marker: "Bob."
      2 pages, 2 notes: 1 linked, 0 linked with doubts, 1 without a marker

      """
    expect run_command("one two -o out") == CommandResult { stderr: list }
    expect run_command("one two -o out --report list") == CommandResult {}
    expect read_file("list") == list
  })
}

test "scanned text can't send commands to the terminal through the list" with scenarios {
  with_tool(() => {
    list = run_command("", input: "It began.\n\n1 Ann \u{1b}[2J.").stderr
    expect list.contains("no convincing marker") and not list.contains("\u{1b}")
  })
}

test "the list never overwrites the result" with scenarios {
  with_tool(() => {
    expect run_command("one -o out -r ./out") == refused("--out and --report name the same file")
    expect read_file("out") == first_linked
  })
}

test "never overwrites the scanned pages" with scenarios {
  with_tool(() => {
    expect run_command("two one -o ./one") == refused("an output would overwrite the scanned pages")
    expect run_command("one -r one") == refused("an output would overwrite the scanned pages")
    expect read_file("one") == first_page
  })
}

test "input that can't be read is refused, and nothing is written" with scenarios {
  with_tool(() => {
    expect run_command("one x -o out") == refused("\"x\": no such file or folder")
    expect run_command("-o out", input: [0xff]) == refused("standard input isn't UTF-8 text")
    expect read_file("out") is none
  })
}

test "whatever fails, the output is whole or absent" with scenarios {
  with_tool(() => check_all_or_nothing("one -o out"))
}

test "joined, sentences run on past notes and page numbers" with scenarios {
  pages: List<Str> = [
    "The club began.1 It soon found that it\n\n1 Minutes.\n\n- 11 -\n",
    "owed money.2 The debt was paid by\n\n2 Accounts.\n\n- 12 -\n",
    "Mr Ames, who had been the first\ncaptain.\n\n- 13 -\n",
    "A new shed was built.\n\n- 14 -\n",
  ]
  result = """
    The club began.[^1] It soon found that it
    owed money.[^2] The debt was paid by
    Mr Ames, who had been the first
    captain.

    A new shed was built.

    [^1]: Minutes.

    [^2]: Accounts.

    """
  expect_run(
    "--join",
    pages,
    result,
    `4 pages, 2 notes: 2 linked, 0 linked with doubts, 0 without a marker`,
  )
}

test "joined, a numbered title goes, and a note with no marker names its page" with scenarios {
  pages: List<Str> = [
    "CHAPTER 1\n\nThe club began.1 It had\n\n1 Minutes.\n\n11\n",
    "12 OUR CLUB\n\ntwo boats and\n",
    "OUR CLUB 13\n\na shed.\n",
    "CHAPTER 2\n\nThe shed fell.1\n\n1 Accounts.\n2 Told by Mrs Hale.\n",
  ]
  result = """
    CHAPTER 1

    The club began.[^1] It had
    two boats and
    a shed.

    CHAPTER 2

    The shed fell.[^2-1]

    [^1]: Minutes.

    [^2-1]: Accounts.

    > **Note without a marker (page 4):** 2 Told by Mrs Hale.

    """
  expect_run(
    "--join",
    pages,
    result,
    `page 2, line 1: the running title "OUR CLUB" was dropped from 2 pages`,
  )
}

test "joined, broken words are mended" with scenarios {
  pages: List<Str> = [
    "The Committee chose a Vice-President in 1921-\n22. The com-\nmittee and the vice-\npresident\nthen built a boat-\n",
    "house.1 It still stands.\n\n1 Minutes.\n",
  ]
  result = """
    The Committee chose a Vice-President in 1921-
    22. The committee
    and the vice-president
    then built a boathouse.[^1]
    It still stands.

    [^1]: Minutes.

    """
  expect_run("--join", pages, result, `page 1, line 5: "boat-house" was joined as "boathouse"`)
}

test "joined, a footer line that stays follows its paragraph" with scenarios {
  pages: List<Str> = [
    "The club began.\n\n7\n",
    "It grew.1 By then it had\n\n1 Minutes, p.\n45\n",
    "nine boats.\n\nIt sold them.\n\n9\n",
  ]
  result = """
    The club began.

    It grew.[^1] By then it had
    nine boats.

    45

    It sold them.

    [^1]: Minutes, p.

    """
  expect_run("--join", pages, result, `page 2, line 4: "45" was kept from the foot of the page`)
}

test "joined, the first of a shared title stays as a heading" with scenarios {
  pages: List<Str> = [
    "The Early Years\n\nThe club began with\n",
    "2\n\nThe Early Years\n\nfourteen men.\n",
    "The Early Years\n3\n\nThey had no boat.\n",
  ]
  result = """
    The Early Years

    The club began with
    fourteen men.

    They had no boat.

    """
  expect_run(
    "--join",
    pages,
    result,
    `page 2, line 3: the running title "The Early Years" was dropped from 2 pages`,
  )
}

test "joined, a misread title stays" with scenarios {
  pages: List<Str> = [
    "A History\nby Ann Hale\n",
    "The club was founded by men from\nthe tannery, who\n",
    "\n",
    "4 OUR CLUB\n\nrowed on Sundays. They bought\n",
    "5 OUR CLUD\n\na boat.\n",
    "6 OUR CLUB\n\nIt sank.\n",
  ]
  result = """
    A History
    by Ann Hale

    The club was founded by men from
    the tannery, who
    rowed on Sundays. They bought

    5 OUR CLUD

    a boat.

    It sank.

    """
  expect_run(
    "--join",
    pages,
    result,
    `page 4, line 1: the running title "OUR CLUB" was dropped from 2 pages`,
  )
}

test "joined, a note's words are mended across pages" with scenarios {
  pages: List<Str> = [
    "The club began.1 It had\n\n__________\n1 Minutes, kept by the first sec-\n",
    "a shed.2\n\n__________\nretary and later by the trea-\nsurer of the club.\n2 Accounts.\n",
  ]
  result = """
    The club began.[^1] It had
    a shed.[^2]

    [^1]: Minutes, kept by the first secretary
        and later by the treasurer
        of the club.

    [^2]: Accounts.

    """
  expect_run("--join", pages, result, `page 2, line 4: "trea-surer" was joined as "treasurer"`)
}

test "joined, a title with a marker stays" with scenarios {
  pages: List<Str> = [
    "The Season1\n\nThe club won.\n\n1 Minutes.\n",
    "The Season2\n\nThe club lost.\n\n2 Accounts.\n",
  ]
  result = """
    The Season[^1]

    The club won.

    The Season[^2]

    The club lost.

    [^1]: Minutes.

    [^2]: Accounts.

    """
  expect_run("--join", pages, result, `0 without a marker`)
}

test "joined, a bare number doesn't keep pace with a title that one page has" with scenarios {
  expect_run(
    "--join",
    ["The club began.\n\n11\n", "12 OUR CLUB\n\nIt grew.\n"],
    "The club began.\n\n11\n\n12 OUR CLUB\n\nIt grew.\n",
    `page 1, line 3: "11" was kept from the foot of the page`,
  )
}

test "a note with no marker gets a stand-in on request" with scenarios {
  pages: List<Str> = ["The club began.1 It had two boats.\n\n1 Minutes.\n2 Accounts.\n"]
  result = """
    The club began.[^1] It had two boats.[^2]

    [^1]: Minutes.

    [^2]: **Marker not found (page 1):** Accounts.

    """
  listed = `page 1, line 4: note 2 has no convincing marker: "Accounts."`
  expect_run("--stand-ins", pages, result, listed)
}

test "several stand-ins follow a marker, above the page number" with scenarios {
  pages: List<Str> = ["The club began.1\n\n1 Minutes.\n2 Accounts.\n3 Ibid.\n\n17\n"]
  result = """
    The club began.[^1][^2][^3]

    [^1]: Minutes.

    [^2]: **Marker not found (page 1):** Accounts.

    [^3]: **Marker not found (page 1):** Ibid.

    17

    """
  listed = `1 page, 3 notes: 1 linked, 0 linked with doubts, 2 without a marker`
  expect_run("--stand-ins", pages, result, listed)
}

test "a stand-in takes no quantity or year" with scenarios {
  pages: List<Str> = [
    "The club grew.1 Each oar cost £1.2 then.\n\nIt had 2 boats in 1921\n\n1 Minutes.\n2 Accounts, kept by\nthe treasurer.\n",
  ]
  result = """
    The club grew.[^1] Each oar cost £1.2 then.

    It had 2 boats in 1921[^2]

    [^1]: Minutes.

    [^2]: **Marker not found (page 1):** Accounts, kept by
        the treasurer.

    """
  listed = `note 2 has no convincing marker`
  expect_run("--stand-ins", pages, result, listed)
}

test "joined, a stand-in stays where its page ended" with scenarios {
  pages: List<Str> = [
    "The club began.1\n\n1 Minutes.\n\n11\n",
    "The shed fell.1 The debt was paid by\n\n1 Accounts.\n2 Told by Mrs Hale.\n\n12\n",
    "Mr Ames, who had been the first\ncaptain.3\n\n3 Ibid.\n\n13\n",
  ]
  result = """
    The club began.[^1]

    The shed fell.[^2-1] The debt was paid by[^2-2]
    Mr Ames, who had been the first
    captain.[^2-3]

    [^1]: Minutes.

    [^2-1]: Accounts.

    [^2-2]: **Marker not found (page 2):** Told by Mrs Hale.

    [^2-3]: Ibid.

    """
  listed = `page 2, line 4: note 2-2 has no convincing marker`
  expect_run("--stand-ins --join", pages, result, listed)
}

test "joined, a word is still mended after a stand-in" with scenarios {
  pages: List<Str> = [
    "The club began.1 It built a boat-\n\n1 Minutes.\n2 Accounts.\n",
    "house.3 It still stands.\n\n3 Ibid.\n",
  ]
  result = """
    The club began.[^1] It built a[^2] boathouse.[^3]
    It still stands.

    [^1]: Minutes.

    [^2]: **Marker not found (page 1):** Accounts.

    [^3]: Ibid.

    """
  listed = `page 1, line 1: "boat-house" was joined as "boathouse"`
  expect_run("--stand-ins --join", pages, result, listed)
}

test "a page with no prose has no stand-in" with scenarios {
  pages: List<Str> = ["The club began.1\n\n1 Minutes.\n", "__________\n2 Accounts.\n"]
  result = """
    The club began.[^1]

    [^1]: Minutes.

    > **Note without a marker:** 2 Accounts.

    """
  listed = `2 pages, 2 notes: 1 linked, 0 linked with doubts, 1 without a marker`
  expect_run("--stand-ins", pages, result, listed)
}

test "a stand-in keeps the markers in the order of their notes" with scenarios {
  pages: List<Str> = ["The club began. It grew.2 It shut.\n\n1 Minutes.\n2 Accounts.\n"]
  result = """
    The club began. It grew.[^1][^2] It shut.

    [^1]: **Marker not found (page 1):** Minutes.

    [^2]: Accounts.

    """
  listed = `1 page, 2 notes: 1 linked, 0 linked with doubts, 1 without a marker`
  expect_run("--stand-ins", pages, result, listed)
}

test "stand-ins leave the list as it is, in either format, joined or not" with scenarios {
  options = "-f {each("markdown", "html")}{each("", " --join")}"
  with_tool(() => {
    plain = run_command(options, input: sample)
    stood_in = run_command("{options} --stand-ins", input: sample)
    expect stood_in.exit_code == 0 and stood_in.stderr == plain.stderr
    expect stood_in.stdout.count("Marker not found (page 2):") == 1
    expect not plain.stdout.contains("Marker not found")
  })
}
