// What the command reports for searches with OR and brackets.
import server/scenarios { run_command }
import ../main { expect_report, with_tool }

test "OR separates alternatives" with scenarios {
  input = """
    search amal: storm OR flood
    story: Storm shuts port
    """

  expected = """
    Stories that matched or caused a move
      story  headline
      1      Storm shuts port

    Matches
      search  first filed under  stories
      amal    2 alternatives     1

    Alternatives
      search   words  first filed
      amal #1  storm  under storm
      amal #2  flood  under flood

    Moves
      none

    Comparisons
      made by                         count
      server 1                        0
      server 2                        0
      server 3                        1
      server 4                        0
      all servers                     1
      all servers, had nothing moved  1
      a single server                 2

    Every search matched exactly the stories that a single server finds, once each.

    """

  expect_report("--brief", input, expected)
}

test "أو separates alternatives, and only a search with several has them listed" with scenarios {
  input = """
    search amal: عاصفة
    search omar: عاصفة أو سيول
    story: عاصفة في بيروت
    """

  expected = """
    Stories that matched or caused a move
      story  headline
      1      عاصفة في بيروت

    Matches
      search  first filed under  stories
      amal    عاصفة              1
      omar    2 alternatives     1

    Alternatives
      search   words  first filed
      omar #1  عاصفة  under عاصفة
      omar #2  سيول   under سيول

    Moves
      none

    Comparisons
      made by                         count
      server 1                        0
      server 2                        0
      server 3                        2
      server 4                        0
      all servers                     2
      all servers, had nothing moved  2
      a single server                 3

    Every search matched exactly the stories that a single server finds, once each.

    """

  expect_report("--brief", input, expected)
}

test "one search follows six wordings, in both languages" with scenarios {
  input = """
    search amal: (port OR ports) (strike OR walkout) OR (ميناء أو مرفأ) إضراب -football
    search omar: beirut
    story: Strike closes Beirut port
    story: Walkout at Tripoli port as strike spreads to other ports
    story: عمال المرفأ يواصلون الإضراب
    story: Port Said football team goes on strike
    story: Port strike | إضراب بميناء صيدا
    story: Strike at مرفأ صور
    story: Ports reopen
    """

  expected = """
    Stories that matched or caused a move
      story  headline
      1      Strike closes Beirut port
      2      Walkout at Tripoli port as strike spreads to other ports
      3      عمال المرفأ يواصلون الإضراب
      4      Port Said football team goes on strike
      5      Port strike | إضراب بميناء صيدا

    Matches
      search  first filed under  stories
      amal    6 alternatives     1 2 3 5
      omar    beirut             1

    Alternatives
      search   words          first filed
      amal #1  port strike    under port
      amal #2  port walkout   under port
      amal #3  ports strike   under ports
      amal #4  ports walkout  under ports
      amal #5  ميناء إضراب    under ميناء
      amal #6  مرفأ إضراب     under مرفأ

    Moves
      after story  search   word (recent count)
      4            amal #2  from port (3) to walkout (1)

    Comparisons
      made by                         count
      server 1                        0
      server 2                        1
      server 3                        8
      server 4                        6
      all servers                     15
      all servers, had nothing moved  16
      a single server                 49

    Every search matched exactly the stories that a single server finds, once each.

    """

  expect_report("--brief", input, expected)
}

test "a choice can have several words, and repeated alternatives are kept" with scenarios {
  input = """
    story: UN to vote on Friday
    search lina: ( UN OR united nations ) vote
    search omar: beirut port OR harbour
    search sami: storm (storm OR flood) OR storm
    search zain: win or lose
    story: United Nations vote delayed
    story: United fans vote for a new captain
    story: Sydney harbour braces for storm and flood
    story: Port fees rise
    story: Win or lose, the UN vote goes ahead
    """

  expected = """
    Stories that matched or caused a move
      story  headline
      2      United Nations vote delayed
      4      Sydney harbour braces for storm and flood
      6      Win or lose, the UN vote goes ahead

    Matches
      search  first filed under  stories
      lina    2 alternatives     2 6
      omar    2 alternatives     4
      sami    3 alternatives     4
      zain    win                6

    Alternatives
      search   words                first filed
      lina #1  UN vote              under UN
      lina #2  united nations vote  under united
      omar #1  beirut port          under beirut
      omar #2  harbour              under harbour
      sami #1  storm                under storm
      sami #2  storm flood          under storm
      sami #3  storm                under storm

    Moves
      none

    Comparisons
      made by                         count
      server 1                        7
      server 2                        1
      all servers                     8
      all servers, had nothing moved  8
      a single server                 40

    Every search matched exactly the stories that a single server finds, once each.

    """

  expect_report("--brief --servers 2", input, expected)
}

test "alternatives move on their own, and a story that has several is told once" with scenarios {
  input = """
    search amal: storm port OR storm airport OR عاصفة مطار
    story: Storm nears the coast
    story: Storm keeps boats in port
    story: Storm shuts port and airport
    story: Airport and port count the cost of the storm
    story: العاصفة تغلق المطار | Storm shuts airport
    story: Port reopens
    story: عاصفة ثانية تقترب من مطار بيروت
    """

  expected = """
    Stories that matched or caused a move
      story  headline
      2      Storm keeps boats in port
      3      Storm shuts port and airport
      4      Airport and port count the cost of the storm
      5      العاصفة تغلق المطار | Storm shuts airport
      7      عاصفة ثانية تقترب من مطار بيروت

    Matches
      search  first filed under  stories
      amal    3 alternatives     2 3 4 5 7

    Alternatives
      search   words          first filed
      amal #1  storm port     under storm
      amal #2  storm airport  under storm
      amal #3  عاصفة مطار     under عاصفة

    Moves
      after story  search   word (recent count)
      3            amal #1  from storm (3) to port (2)
      3            amal #2  from storm (3) to airport (1)

    Comparisons
      made by                         count
      server 1                        2
      server 2                        0
      server 3                        0
      server 4                        0
      server 5                        0
      server 6                        8
      server 7                        2
      all servers                     12
      all servers, had nothing moved  12
      a single server                 21

    Every search matched exactly the stories that a single server finds, once each.

    """

  expect_report(
    "--brief --servers 7 --crashes 40 --loss 60 --duplicates 50 --seed 2",
    input,
    expected,
  )
}

test "moves are ordered by story, then name, then the alternative's number" with scenarios {
  input = """
    search b: storm x
    search a: storm (p OR q OR r OR s OR t OR u OR v OR w OR x OR y)
    story: Storm
    """

  with_tool(() => {
    stdout = run_command("--hot 1", input: input).stdout
    (_, some(moves)) = stdout.cut_text("(recent count)\n") else panic("no moves are listed")
    names = moves.cut_text("\n\n").0.lines().map(line => line[15..21].trim())
    expect names.join(",") == "a #1,a #2,a #3,a #4,a #5,a #6,a #7,a #8,a #9,a #10,b"
  })
}
