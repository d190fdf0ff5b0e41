const reply = "OK 3\n#  slow  paragraph\n1    5%  One two\n2     -  Three\n"

test "a row has just its own cells" {
  expect Table.of_reply(reply).row_has(1, "paragraph One, slow 5%")
  expect not Table.of_reply(reply).row_has(1, each("# 1, slow -", "# 2, slow 5%", "slow"))
}

test "columns have to match in every row" {
  expect Table.of_reply(reply).has_columns("slow #\n5% 1\n- 2")
  expect not Table.of_reply(reply).has_columns(each("slow\n5%", "slow\n5%\n0%", "#\n1\n2\n3"))
}
