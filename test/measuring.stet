// Measures memory, for the scripts beside it.

import exec
import unix { Process }

// The most memory that this process has had, in bytes.
pub fn peak_memory() -> Int {
  :ok(_, _, peak) = Process.resource_usage() else panic("can't read the peak memory")
  peak
}

// Returns 1 unless `check` passes for every case. A peak never falls, so the script runs itself
// again for each one, with the case's number as its argument.
pub fn check_each_apart<E>(case_count: Size, check: fn(Size) -> Bool fails E) -> u8 {
  if Env.args() is [argument] {
    number = argument.to_int() else panic("the argument isn't a case's number")
    return u8(not check(number))
  }

  :ok(program) = Process.program_path() else panic("can't find this program")
  var status: u8 = 0
  for number in 0..case_count {
    run = exec.run(exec.any_command([program, "{number}"]))
    Console.print(concat([run.unchecked_output, run.error]).utf8_lossy().trim_end())
    if run.code() != 0 { status = 1 }
  }

  status
}
