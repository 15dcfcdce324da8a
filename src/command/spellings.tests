// What the command reports for words that can be typed in several ways.
import server/scenarios
import ../main { expect_report, no_faults_or_many }

test "initials with dots between them are one word" with scenarios {
  input = """
    search amal: uk storm
    search omar: trade -U.S.
    search lina: (britain OR U.K.)
    search sami: k
    search zain: jk rowling
    story: Storm hits U.K.
    story: U.S.-China trade talks
    story: UK trade grows
    story: J.K.Rowling visits the U.K
    story: Storm leaves U. K. without power
    story: US trade shrinks
    """

  expected = """
    Stories that matched or caused a move
      story  headline
      1      Storm hits U.K.
      3      UK trade grows
      4      J.K.Rowling visits the U.K
      5      Storm leaves U. K. without power

    Matches
      search  first filed under  stories
      amal    uk                 1
      omar    trade              3
      lina    2 alternatives     1 3 4
      sami    k                  5
      zain    jk                 4

    Alternatives
      search   words    first filed
      lina #1  britain  under britain
      lina #2  uk       under uk

    Moves
      after story  search  word (recent count)
      4            amal    from uk (3) to storm (1)

    Comparisons
      made by                         count
      server 1                        0
      server 2                        9
      server 3                        3
      server 4                        0
      all servers                     12
      all servers, had nothing moved  11
      a single server                 36

    Every search matched exactly the stories that a single server finds, once each.

    """

  expect_report("--brief --servers 4 {no_faults_or_many()}", input, expected)
}

test "a number with commas between its thousands is one word, and a subscript is a digit"
    with scenarios {
  input = """
    search amal: 1000 dead
    search omar: 500 dead
    search lina: 1,500
    search sami: 5 million
    search zain: CO₂
    search nour: km
    story: 1,000 dead in floods
    story: 1,500 dead in quake
    story: إجلاء ١٬٥٠٠ شخص
    story: 2.5 million flee as 1,000,000 are feared dead
    story: CO2 levels rise
    story: Forest of 1500 km² takes in less CO₂
    story: On day 1,5000 flee and 500 are dead
    """

  expected = """
    Stories that matched or caused a move
      story  headline
      1      1,000 dead in floods
      2      1,500 dead in quake
      3      إجلاء ١٬٥٠٠ شخص
      4      2.5 million flee as 1,000,000 are feared dead
      5      CO2 levels rise
      6      Forest of 1500 km² takes in less CO₂
      7      On day 1,5000 flee and 500 are dead

    Matches
      search  first filed under  stories
      amal    1000               1
      omar    500                7
      lina    1,500              2 3 6
      sami    5                  4
      zain    CO₂                5 6
      nour    km                 6

    Moves
      none

    Comparisons
      made by                         count
      server 1                        3
      server 2                        1
      server 3                        0
      server 4                        5
      all servers                     9
      all servers, had nothing moved  9
      a single server                 42

    Every search matched exactly the stories that a single server finds, once each.

    """

  expect_report("--brief --servers 4 {no_faults_or_many()}", input, expected)
}

test "a hamza before و is the same on any seat" with scenarios {
  input = """
    search amal: مسؤول
    search omar: غزة -مسؤول
    search lina: شئون
    search sami: جاؤوا
    search zain: رئيس مؤتمر
    story: مسئول في غزة
    story: وزير الشؤون يزور غزة
    story: جاءوا مع المسئُول
    story: رييس الوفد في موتمر صحفي
    story: تصريح لمسي\u{654}ول الشئون
    """

  expected = """
    Stories that matched or caused a move
      story  headline
      1      مسئول في غزة
      2      وزير الشؤون يزور غزة
      3      جاءوا مع المسئُول
      4      رييس الوفد في موتمر صحفي
      5      تصريح لمسي\u{654}ول الشئون

    Matches
      search  first filed under  stories
      amal    مسؤول              1 3 5
      omar    غزة                2
      lina    شئون               2 5
      sami    جاؤوا              3
      zain    رئيس               4

    Moves
      none

    Comparisons
      made by                         count
      server 1                        0
      server 2                        3
      server 3                        2
      server 4                        4
      all servers                     9
      all servers, had nothing moved  9
      a single server                 25

    Every search matched exactly the stories that a single server finds, once each.

    """

  expect_report("--brief --servers 4 {no_faults_or_many()}", input, expected)
}

test "case, accents and marks are ignored, and initials are joined behind a prefix" with scenarios {
  input = """
    search amal: uk
    search omar: eu 2027
    search lina: cafe gaza
    search sami: مستشفى أزمة
    search zain: k
    story: رسالة لـU.K. من بيروت
    story: É.U. summit set for ٢٠٢٧
    story: Gaza’s CAFÉ reopens
    story: ازمه في مُسْتَشْفـــي صور
    story: مستشفيات في أزمة
    """

  expected = """
    Stories that matched or caused a move
      story  headline
      1      رسالة لـU.K. من بيروت
      2      É.U. summit set for ٢٠٢٧
      3      Gaza’s CAFÉ reopens
      4      ازمه في مُسْتَشْفـــي صور

    Matches
      search  first filed under  stories
      amal    uk                 1
      omar    eu                 2
      lina    cafe               3
      sami    مستشفى             4
      zain    k                  none

    Moves
      none

    Comparisons
      made by                         count
      server 1                        1
      server 2                        2
      server 3                        0
      server 4                        1
      all servers                     4
      all servers, had nothing moved  4
      a single server                 25

    Every search matched exactly the stories that a single server finds, once each.

    """

  expect_report("--brief", input, expected)
}

test "a search misses the stories that README.md gives as limits, and a word with a keycap"
    with scenarios {
  input = """
    search amal: غزة -علي
    search omar: ميناء وإضراب
    search lina: storm or flood
    search sami: 2027
    search zain: storm
    story: غارات على غزة
    story: إضراب في ميناء بيروت
    story: Storm and flood
    story: موازنة عام 2027م
    story: Storm1\u{fe0f}\u{20e3} nears
    story: هدوء في غزة
    """

  expected = """
    Stories that matched or caused a move
      story  headline
      3      Storm and flood
      6      هدوء في غزة

    Matches
      search  first filed under  stories
      amal    غزة                6
      omar    ميناء              none
      lina    storm              none
      sami    2027               none
      zain    storm              3

    Moves
      none

    Comparisons
      made by                         count
      server 1                        5
      all servers                     5
      all servers, had nothing moved  5
      a single server                 30

    Every search matched exactly the stories that a single server finds, once each.

    """

  expect_report("--brief --servers 1", input, expected)
}
