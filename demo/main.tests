import system { FakeStdout }

test "the demo finds the quartet's evenings" {
  var stdout = FakeStdout.new()
  code = with Console = edit stdout { main() }
  expect code == 0
  expect stdout.out.utf8_lossy().lines() == [
    "Everyone can spare two hours:",
    "  Mon 19:15 to Tue 01:00",
    "  Thu 20:30 to Fri 01:00",
    "  Fri 22:30 to Sat 01:00",
    "Ann and Bo can spare six:",
    "  Fri 18:00 to Sat 01:00",
    "  Sat 18:00 to Sun 01:00",
    "  Sun 18:00 to Mon 00:00",
    "The first rehearsal can start on Monday at 19:15.",
    "Ann and at least one tenor can spare six:",
    "  Tue 19:00 to Wed 01:00, with Bo absent",
    "  Wed 19:00 to Thu 01:00, with Bo absent",
    "  Thu 19:00 to Fri 01:00, with Bo absent",
    "  Fri 18:00 to Sat 01:00, with Cy absent",
    "  Sat 18:00 to Sun 00:55, with Cy and Di absent",
    "  Sat 19:00 to Sun 01:00, with Di absent",
    "  Sun 18:00 to Mon 00:00, with Cy and Di absent",
    "Once Di books a haircut, everyone can spare four hours:",
    "  Mon 19:15 to Tue 01:00",
    "Once it's cancelled:",
    "  Mon 19:15 to Tue 01:00",
    "  Thu 20:30 to Fri 01:00",
  ]
}
