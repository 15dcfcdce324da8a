// What the command reports for searches that are cancelled.
import server/scenarios
import ../main { expect_report, no_faults_or_many }

fn quiet_stories(count: Size) -> Text { List.filled(count, "story: Markets steady").join("\n") }

test "a cancelled search keeps its matches, and gets no more" with scenarios {
  input = """
    search amal: port strike
    search omar: port strike
    {quiet_stories(40)}
    story: Strike closes Beirut port
    story: Markets steady
    cancel: amal
    story: Port strike ends
    """

  expected = """
    Stories that matched or caused a move
      story  headline
      41     Strike closes Beirut port
      43     Port strike ends

    Matches
      search  first filed under  stories
      amal    port               41
      omar    port               41 43

    Moves
      none

    Cancelled
      after story  search
      42           amal

    Comparisons
      made by                         count
      server 1                        0
      server 2                        0
      server 3                        3
      server 4                        0
      all servers                     3
      all servers, had nothing moved  3
      a single server                 85

    Every search matched exactly the stories that a single server finds, once each.

    """

  expect_report("--brief --servers 4 {no_faults_or_many()}", input, expected)
}

test "all of a search's alternatives are cancelled with it" with scenarios {
  input = """
    search ليلى: (port OR harbour) strike OR (ميناء أو مرفأ) إضراب -football
    search omar: مرفأ
    {quiet_stories(40)}
    story: Port strike spreads to the old harbour
    story: إضراب عمال المرفأ
    story: Markets steady
    cancel:   ليلى{"  "}
    story: Harbour strike ends
    story: انتهاء الإضراب في الميناء والمرفأ
    """

  expected = """
    Stories that matched or caused a move
      story  headline
      41     Port strike spreads to the old harbour
      42     إضراب عمال المرفأ
      45     انتهاء الإضراب في الميناء والمرفأ

    Matches
      search  first filed under  stories
      ليلى    4 alternatives     41 42
      omar    مرفأ               42 45

    Alternatives
      search   words           first filed
      ليلى #1  port strike     under port
      ليلى #2  harbour strike  under harbour
      ليلى #3  ميناء إضراب     under ميناء
      ليلى #4  مرفأ إضراب      under مرفأ

    Moves
      none

    Cancelled
      after story  search
      43           ليلى

    Comparisons
      made by                         count
      server 1                        0
      server 2                        0
      server 3                        0
      server 4                        0
      server 5                        0
      server 6                        5
      server 7                        0
      all servers                     5
      all servers, had nothing moved  5
      a single server                 217

    Every search matched exactly the stories that a single server finds, once each.

    """

  expect_report("--brief --servers 7 {no_faults_or_many()}", input, expected)
}

test "a search is cancelled where it has moved to, and moves no more" with scenarios {
  input = """
    search amal: storm port
    search omar: storm port
    {quiet_stories(40)}
    story: Storm nears the coast
    story: Storm keeps boats in port
    story: Storm closes schools
    {quiet_stories(40)}
    story: Port counts the cost of the storm
    story: Markets steady
    cancel: amal
    story: Port reopens
    story: Port fees rise
    story: Second storm shuts port
    """

  expected = """
    Stories that matched or caused a move
      story  headline
      42     Storm keeps boats in port
      43     Storm closes schools
      84     Port counts the cost of the storm
      87     Port fees rise
      88     Second storm shuts port

    Matches
      search  first filed under  stories
      amal    storm              42 84
      omar    storm              42 84 88

    Moves
      after story  search  word (recent count)
      43           amal    from storm (3) to port (1)
      43           omar    from storm (3) to port (1)
      87           omar    from port (3) to storm (1)

    Cancelled
      after story  search
      85           amal

    Comparisons
      made by                         count
      server 1                        0
      server 2                        0
      server 3                        11
      server 4                        0
      all servers                     11
      all servers, had nothing moved  9
      a single server                 173

    Every search matched exactly the stories that a single server finds, once each.

    """

  expect_report("--brief --servers 4 {no_faults_or_many()}", input, expected)
}

test "cancellations are listed in the feed's order, and a new name starts afresh" with scenarios {
  input = """
    search amal: vote
    search lina: rain
    {quiet_stories(40)}
    story: Rain delays vote
    story: Markets steady
    cancel: lina
    cancel: amal
    search amal2: vote -football
    {quiet_stories(40)}
    story: Football clubs vote on rain breaks
    story: Vote goes ahead
    story: Markets steady
    cancel: amal2
    """

  expected = """
    Stories that matched or caused a move
      story  headline
      41     Rain delays vote
      84     Vote goes ahead

    Matches
      search  first filed under  stories
      amal    vote               41
      lina    rain               41
      amal2   vote               84

    Moves
      none

    Cancelled
      after story  search
      42           lina
      42           amal
      85           amal2

    Comparisons
      made by                         count
      server 1                        0
      server 2                        4
      all servers                     4
      all servers, had nothing moved  4
      a single server                 127

    Every search matched exactly the stories that a single server finds, once each.

    """

  expect_report("--brief --servers 2 {no_faults_or_many()}", input, expected)
}

test "the last story before a cancellation still matches, and still causes its move"
    with scenarios {
  input = """
    search amal: storm port
    search omar: storm port
    cancel: omar
    story: Storm nears
    story: Storm grows
    story: Storm shuts port
    cancel: amal
    story: Storm keeps port shut
    """

  expected = """
    Stories that matched or caused a move
      story  headline
      3      Storm shuts port

    Matches
      search  first filed under  stories
      amal    storm              3
      omar    storm              none

    Moves
      after story  search  word (recent count)
      3            amal    from storm (3) to port (1)

    Cancelled
      after story  search
      0            omar
      3            amal

    Comparisons
      made by                         count
      server 1                        3
      server 2                        0
      all servers                     3
      all servers, had nothing moved  3
      a single server                 3

    Every search matched exactly the stories that a single server finds, once each.

    """

  expect_report("--brief --servers 2 {no_faults_or_many()}", input, expected)
}

test "a search that's cancelled before any story is still filed, with each alternative"
    with scenarios {
  input = """
    search omar: storm port OR flood
    cancel: omar
    search amal: storm port
    story: Storm nears
    story: Storm floods roads
    story: Storm shuts port
    cancel: amal
    story: Storm and flood keep port shut
    """

  expected = """
    Stories that matched or caused a move
      story  headline
      3      Storm shuts port

    Matches
      search  first filed under  stories
      omar    2 alternatives     none
      amal    storm              3

    Alternatives
      search   words       first filed
      omar #1  storm port  under storm
      omar #2  flood       under flood

    Moves
      after story  search  word (recent count)
      3            amal    from storm (3) to port (1)

    Cancelled
      after story  search
      0            omar
      3            amal

    Comparisons
      made by                         count
      server 1                        0
      server 2                        0
      server 3                        3
      server 4                        0
      all servers                     3
      all servers, had nothing moved  3
      a single server                 3

    Every search matched exactly the stories that a single server finds, once each.

    """

  expect_report("--brief --loss 100 --duplicates 100 --delay 50 --crashes 20", input, expected)
}
