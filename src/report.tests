test "the summary's counts have commas" {
  expect summary(1000, 1200, 34_000)
    == "1,000 phrases, 35,200 collisions: 1,200 ambiguous, 34,000 settled"
}
