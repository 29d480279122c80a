// Which page numbers and running titles `--join` drops, and what it lists.
import server/scenarios
import ./helpers { expect_run, joined_list, joined_prose }

test "bare page numbers that keep pace are dropped, at the top or the foot, and aren't listed" {
  scan = "One.\n\nviii|ix\nTwo.||Four.\n- 11 -|Five.\n\n[12]\n\nMore.|Six.\n\nPage 13"
  expect joined_prose(scan) == "One.\n\nTwo.\n\nFour.\n\nFive.\n\nMore.\n\nSix."
  expect joined_list(scan) == []
}

test "a bare number stays if it keeps pace with no other page's, however many share it" {
  expect joined_prose("7\nOne.\n\n7") == "7\nOne.\n\n7"
  expect joined_prose("7\nOne.|7\nTwo.|7\nThree.") == "7\nOne.\n\n7\nTwo.\n\n7\nThree."
  expect joined_prose("11\nOne.|12 men rowed.") == "11\nOne.\n\n12 men rowed."
}

test "joined, a bare number doesn't keep pace with a title that one page has" with scenarios {
  expect_run(
    "--join",
    ["The club began.\n\n11\n", "12 OUR CLUB\n\nIt grew.\n"],
    "The club began.\n\n11\n\n12 OUR CLUB\n\nIt grew.\n",
    `page 1, line 3: "11" was kept from the foot of the page`,
  )
}

test "a title is dropped if its number keeps pace, at either end" {
  scan = "One.\n\n11|12 OUR CLUB\nTwo.|OUR CLUB13\nThree.|OUR CLUB 19\n\nFour.|xv OUR CLUB\nFive."
  expect joined_prose(scan) == "One.\n\nTwo.\n\nThree.\n\nOUR CLUB 19\n\nFour.\n\nFive."
  expect joined_list(scan)
    == [`page 2, line 1: the running title "OUR CLUB" was dropped from 3 pages`]
  expect joined_prose("1921 SEASON 4\nOne.|5 1921 SEASON\nTwo.") == "One.\n\nTwo."
  expect joined_prose("1.5\nOne.|2.5\nTwo.") == "1.5\nOne.\n\n2.5\nTwo."
}

test "joined, a numbered title goes, and a note with no marker names its page" with scenarios {
  pages: List<Str> = [
    "CHAPTER 1\n\nThe club began.1 It had\n\n1 Minutes.\n\n11\n",
    "12 OUR CLUB\n\ntwo boats and\n",
    "OUR CLUB 13\n\na shed.\n",
    "CHAPTER 2\n\nThe shed fell.1\n\n1 Accounts.\n2 Told by Mrs Hale.\n",
  ]
  result = """
    CHAPTER 1

    The club began.[^1] It had
    two boats and
    a shed.

    CHAPTER 2

    The shed fell.[^2-1]

    [^1]: Minutes.

    [^2-1]: Accounts.

    > **Note without a marker (page 4):** 2 Told by Mrs Hale.

    """
  expect_run(
    "--join",
    pages,
    result,
    `page 2, line 1: the running title "OUR CLUB" was dropped from 2 pages`,
  )
}

test "joined, a misread title stays" with scenarios {
  pages: List<Str> = [
    "A History\nby Ann Hale\n",
    "The club was founded by men from\nthe tannery, who\n",
    "\n",
    "4 OUR CLUB\n\nrowed on Sundays. They bought\n",
    "5 OUR CLUD\n\na boat.\n",
    "6 OUR CLUB\n\nIt sank.\n",
  ]
  result = """
    A History
    by Ann Hale

    The club was founded by men from
    the tannery, who
    rowed on Sundays. They bought

    5 OUR CLUD

    a boat.

    It sank.

    """
  expect_run(
    "--join",
    pages,
    result,
    `page 4, line 1: the running title "OUR CLUB" was dropped from 2 pages`,
  )
}

test "the second line is looked at only beside a bare number, and the third never" {
  expect joined_prose("One.\n4 CLUB\nOn.|Two.\n5 CLUB\nOn.")
    == "One.\n4 CLUB\nOn.\n\nTwo.\n5 CLUB\nOn."
  expect joined_prose("9\n4 CLUB\nOne.|9\n\n5 CLUB\nTwo.") == "9\nOne.\n\n9\n\nTwo."
  expect joined_prose("4\nA.\n4\nB.|5\nC.\n5\nD.") == "A.\n4\nB.\n\nC.\n5\nD."
}

test "a line that three pages share is dropped, but the first may be a heading" {
  expect joined_prose("CLUB\nOne.|CLUB\nTwo.") == "CLUB\nOne.\n\nCLUB\nTwo."
  expect joined_prose("CLUB\n\nOne.|CLUB\nTwo.|CLUB\nThree.") == "CLUB\n\nOne.\n\nTwo.\n\nThree."
  expect joined_prose("It met||CLUB\nand won.|CLUB\nTwo.|CLUB\nThree.")
    == "It met\nand won.\n\nTwo.\n\nThree."
  expect joined_prose("One.\n\nCLUB|Two.\n\nCLUB|CLUB\nThree.") == "One.\n\nTwo.\n\nThree."
}

test "joined, the first of a shared title stays as a heading" with scenarios {
  pages: List<Str> = [
    "The Early Years\n\nThe club began with\n",
    "2\n\nThe Early Years\n\nfourteen men.\n",
    "The Early Years\n3\n\nThey had no boat.\n",
  ]
  result = """
    The Early Years

    The club began with
    fourteen men.

    They had no boat.

    """
  expect_run(
    "--join",
    pages,
    result,
    `page 2, line 3: the running title "The Early Years" was dropped from 2 pages`,
  )
}

test "a page ends in mid-sentence by what's left of it" {
  expect joined_prose("It met\n\n1|2\n\n2|CLUB\nMr Ames\nthere.|CLUB\nTwo.|CLUB\nThree.")
    == "It met\nMr Ames\nthere.\n\nTwo.\n\nThree."
}

test "a line with a linked marker is never dropped" {
  expect joined_prose("Results1\nOne.\n\n1 Ann.|Results1\nTwo.\n\n1 Bob.|Results1\nThree.\n\n1 Cy.")
    == "Results<1:1>\nOne.\n\nResults<2-1:1>\nTwo.\n\nResults<3-1:1>\nThree."
}

test "joined, a title with a marker stays" with scenarios {
  pages: List<Str> = [
    "The Season1\n\nThe club won.\n\n1 Minutes.\n",
    "The Season2\n\nThe club lost.\n\n2 Accounts.\n",
  ]
  result = """
    The Season[^1]

    The club won.

    The Season[^2]

    The club lost.

    [^1]: Minutes.

    [^2]: Accounts.

    """
  expect_run("--join", pages, result, `0 without a marker`)
}

test "a title is listed once, with or without a number, and each page counts once" {
  expect joined_list(
    "CLUB\nOne.|CLUB\nTwo.|CLUB\nThree.|4 CLUB\nFour.\n\n4 CLUB|5 CLUB\nFive.\n\n5 CLUB"
  ) == [`page 2, line 1: the running title "CLUB" was dropped from 4 pages`]
}
