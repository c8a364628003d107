test "a clause that's opened and saved again asks for just what it did" (clause: Clause) {
  expect draft_of(clause).clause() == clause
}
