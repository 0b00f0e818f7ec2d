// How the Stet scripts in this folder fail. This has no `main`, so it isn't a script itself.

pub data Problem { expected: Text }

pub fn confirm(is_true: Bool, expected: Str) {
  if not is_true { fail Problem { expected } }
}

pub fn confirm_time(case: Str, taken: Duration, limit: Duration) {
  confirm(taken < limit, "{case}: under {limit}, and not {taken}")
  Console.print("{case}: {taken}, of {limit}")
}
