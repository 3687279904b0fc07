// Why a command stops without an answer.
import ./figures
import ./stack { Gel }
import ./temperature { Kelvin }

pub table Problem | exit_code: u8 {
  out_of_range    | 1
  bad_input       | 2
  watts           | 2
  output_lost     | 3
}

pub data Failure { problem: Problem, message: Text }

pub fn bad_input(message: Str) -> Failure { Failure { problem: :bad_input, message } }

pub fn out_of_range(subject: Str) -> Failure {
  lowest = figures.kelvin(temperature.lowest_kelvin)
  highest = figures.kelvin(temperature.highest_kelvin)
  Failure { problem: :out_of_range, message: "{subject} is outside {lowest} to {highest}" }
}

pub fn result_out_of_range(lamp: Kelvin, gels: [Gel]) -> Failure {
  out_of_range("{figures.kelvin(lamp)} shifted by {figures.signed(stack.total_shift(gels))} mireds")
}
