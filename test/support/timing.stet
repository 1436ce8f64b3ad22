// Times the scripts' calls, and checks their answers.

pub data WrongAnswer { about: Text }
pub data TooSlow { about: Text }

// Makes a call, prints how long it took, and returns its answer.
pub fn timed<Answer, E>(
  label: Str,
  call: fn() -> Answer fails E,
  limit: Duration? = none,
) -> Answer {
  start = Clock.monotonic()
  answer = call()
  time = Clock.monotonic() - start
  Console.print("{label}: {time.ms()} ms")
  if limit is some(most) and time > most { fail TooSlow { about: label } }
  answer
}

pub fn confirm(label: Str, is_right: Bool) {
  if not is_right { fail WrongAnswer { about: label } }
}
