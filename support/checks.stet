// How the programs in test/, slow/ and bench/ report a wrong answer.

pub data WrongAnswer { name: Text }

// Fails with the check's name, unless the answer was right.
pub fn confirm(name: Str, is_right: Bool) {
  if not is_right { fail WrongAnswer { name } }
}
