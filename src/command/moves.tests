// What the command reports of where a search is filed, and where it moves.
import server/scenarios
import ../main { expect_report }

test "a new search is filed under its rarest word, or the first of equally rare ones"
    with scenarios {
  input = """
    story: Storm nears the port
    story: Storm delays vote
    story: Storm passes
    search amal: Storm port strike
    search omar: STORM vote Port
    search lina: storm
    story: Port strike vote after the storm
    story: Strike ends
    """

  expected = """
    Stories that matched or caused a move
      story  headline
      4      Port strike vote after the storm

    Matches
      search  first filed under  stories
      amal    strike             4
      omar    vote               4
      lina    Storm              4

    Moves
      none

    Comparisons
      made by                         count
      server 1                        1
      server 2                        3
      all servers                     4
      all servers, had nothing moved  4
      a single server                 6

    Every search matched exactly the stories that a single server finds, once each.

    """

  expect_report("--brief --servers 2", input, expected)
}

test "a search moves back once its old word has gone quiet" with scenarios {
  input = """
    search amal: storm port
    story: Storm shuts port
    story: Storm shuts port
    story: Storm shuts port
    story: Storm goes on
    story: Storm goes on
    story: Storm eases
    story: Port reopens
    story: Port reopens
    story: Second storm nears port
    """

  expected = """
    Stories that matched or caused a move
      story  headline
      1      Storm shuts port
      2      Storm shuts port
      3      Storm shuts port
      5      Storm goes on
      8      Port reopens
      9      Second storm nears port

    Matches
      search  first filed under  stories
      amal    storm              1 2 3 9

    Moves
      after story  search  word (recent count)
      5            amal    from storm (3) to port (1)
      8            amal    from port (2) to storm (1)

    Comparisons
      made by                         count
      server 1                        6
      server 2                        2
      server 3                        0
      all servers                     8
      all servers, had nothing moved  7
      a single server                 9

    Every search matched exactly the stories that a single server finds, once each.

    """

  expect_report("--brief --servers 3 --window 3 --hot 2 --crashes 25 --seed 3", input, expected)
}
