// Why a run stopped, and what the artist is told.
import ./lines { Mistake }

pub table Trouble | exit_code: u8 {
  bad_file        | 1
  bad_command     | 2
  not_saved       | 3
}

pub data Failure { trouble: Trouble, message: Text }

pub fn bad_command(message: Str) -> Failure { Failure { trouble: :bad_command, message } }

// With a banner there are several files, so a mistake has to say which it's in.
pub fn mistake_in(name: Str, mistake: Mistake) -> Failure {
  Failure { trouble: :bad_file, message: "{name}: {mistake.describe()}" }
}
