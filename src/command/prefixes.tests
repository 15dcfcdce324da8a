// What the command reports for words behind Arabic prefixes.
import server/scenarios
import ../main { expect_report, no_faults }

test "a word is found, or excluded, behind its Arabic prefixes" with scenarios {
  input = """
    search amal: ميناء إضراب
    search omar: google
    search lina: برشلونة -كرة
    story: إضراب في الميناء
    story: الإضراب يشل ميناء بيروت
    story: إضراب بميناء صيدا
    story: غرامة جديدة لـGoogle
    story: برشلونة يسيطر على الكرة
    story: أمطار غزيرة في برشلونة
    """

  expected = """
    Stories that matched or caused a move
      story  headline
      1      إضراب في الميناء
      2      الإضراب يشل ميناء بيروت
      3      إضراب بميناء صيدا
      4      غرامة جديدة لـGoogle
      6      أمطار غزيرة في برشلونة

    Matches
      search  first filed under  stories
      amal    ميناء              1 2 3
      omar    google             4
      lina    برشلونة            6

    Moves
      none

    Comparisons
      made by                         count
      server 1                        6
      all servers                     6
      all servers, had nothing moved  6
      a single server                 18

    Crashes
      none

    Packets
      10 sent, 0 lost and 0 duplicated, settled by tick 24

    Every search matched exactly the stories that a single server finds, once each.

    """

  expect_report("--servers 1 {no_faults}", input, expected)
}

test "a search's own words aren't shortened, and endings stay on" with scenarios {
  input = """
    search bare: ميناء
    search article: الميناء
    search english: port
    search verdict: not guilty
    story: ميناء جديد
    story: خطة للميناء
    story: وبالميناء سفن
    story: وللميناء مدير
    story: عدن وميناؤها
    story: Ports reopen
    story: Port chief found not guilty
    """

  expected = """
    Stories that matched or caused a move
      story  headline
      1      ميناء جديد
      2      خطة للميناء
      3      وبالميناء سفن
      4      وللميناء مدير
      7      Port chief found not guilty

    Matches
      search   first filed under  stories
      bare     ميناء              1 2 3 4
      article  الميناء            2 3 4
      english  port               7
      verdict  not                7

    Moves
      none

    Comparisons
      made by                         count
      server 1                        9
      all servers                     9
      all servers, had nothing moved  9
      a single server                 28

    Crashes
      none

    Packets
      10 sent, 0 lost and 0 duplicated, settled by tick 24

    Every search matched exactly the stories that a single server finds, once each.

    """

  expect_report("--servers 1 {no_faults}", input, expected)
}

test "what's left behind a prefix needs three letters, or two behind the article" with scenarios {
  input = """
    search dam: سد
    search heat: حر
    search energy: طاقة
    search power: طاقة -بطاقة
    search mines: ألغام
    story: ملء السد
    story: فسد الطعام
    story: بحر هائج
    story: بطاقة حمراء
    story: البطاقة الذكية
    story: وزير الطاقة
    story: نزع الألغام
    """

  expected = """
    Stories that matched or caused a move
      story  headline
      1      ملء السد
      4      بطاقة حمراء
      6      وزير الطاقة
      7      نزع الألغام

    Matches
      search  first filed under  stories
      dam     سد                 1
      heat    حر                 none
      energy  طاقة               4 6
      power   طاقة               6
      mines   ألغام              7

    Moves
      none

    Comparisons
      made by                         count
      server 1                        6
      all servers                     6
      all servers, had nothing moved  6
      a single server                 35

    Crashes
      none

    Packets
      12 sent, 0 lost and 0 duplicated, settled by tick 35

    Every search matched exactly the stories that a single server finds, once each.

    """

  expect_report("--servers 1 {no_faults}", input, expected)
}

test "a number or a short Latin word is found behind prefixes, and اللاجئين behind ل"
    with scenarios {
  input = """
    search amal: اللاجئين مساعدات
    search omar: 15
    search lina: g7
    search sami: 5
    search zain: سد
    search nour: لبنان -اللجنة
    story: مخيم جديد للاجئين
    story: قتيل و15 جريحا في مخيم اللاجئين
    story: قمة لـG7 تبحث حلا للاجئين
    story: مساعدات للاجئين في عامهم الـ5
    story: فسد الطعام في لبنان
    story: اجتماع للجنة في لبنان
    """

  expected = """
    Stories that matched or caused a move
      story  headline
      2      قتيل و15 جريحا في مخيم اللاجئين
      3      قمة لـG7 تبحث حلا للاجئين
      4      مساعدات للاجئين في عامهم الـ5
      5      فسد الطعام في لبنان

    Matches
      search  first filed under  stories
      amal    اللاجئين           4
      omar    15                 2
      lina    g7                 3
      sami    5                  4
      zain    سد                 none
      nour    لبنان              5

    Moves
      after story  search  word (recent count)
      3            amal    from اللاجئين (3) to مساعدات (0)

    Comparisons
      made by                         count
      server 1                        8
      server 2                        0
      server 3                        1
      all servers                     9
      all servers, had nothing moved  9
      a single server                 36

    Every search matched exactly the stories that a single server finds, once each.

    """

  expect_report("--brief --servers 3 --crashes 30 --loss 50 --seed 4", input, expected)
}

test "a word counts once for each story that has it in any form" with scenarios {
  input = """
    search amal: عاصفة مطار
    story: العاصفة تقترب وعاصفة أخرى خلفها
    story: تحذير من عاصفة
    story: أضرار بالعاصفة في المطار
    story: العاصفة تشتد
    story: والعاصفة تغلق مطار بيروت
    """

  expected = """
    Stories that matched or caused a move
      story  headline
      3      أضرار بالعاصفة في المطار
      5      والعاصفة تغلق مطار بيروت

    Matches
      search  first filed under  stories
      amal    عاصفة              3 5

    Moves
      after story  search  word (recent count)
      3            amal    from عاصفة (3) to مطار (1)

    Comparisons
      made by                         count
      server 1                        3
      server 2                        0
      server 3                        1
      all servers                     4
      all servers, had nothing moved  5
      a single server                 5

    Crashes
      none

    Packets
      29 sent, 0 lost and 0 duplicated, settled by tick 32

    Every search matched exactly the stories that a single server finds, once each.

    """

  expect_report("--servers 3 {no_faults}", input, expected)
}
