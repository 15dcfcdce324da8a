test "the verdict names each search that differs from a single server" {
  expect verdict([Difference { search: "amal", expected: [1, 3] }]) == """
    WRONG: these searches differ from a single server
      search  expected
      amal    1 3

    """
}
