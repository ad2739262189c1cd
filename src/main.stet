// tilt-focus [FILE]
//
// Reads a scene from the file, or from standard input, and prints how to set the camera for it.
import cli
import io
import system
import ./report
import ./scene { Scene }
import ./scene_file
import ./solver

// Finds the tilt, swing and focus that make a scene's points sharp at the widest workable aperture.
data Options {
  file: cli.FileOrDash?,  // the scene, which is read from standard input if there's no file
}

Options is cli.Cli { file as "FILE" }

table Exit      | code: u8 {
  all_sharp     | 0
  not_all_sharp | 1
  bad_input     | 2
  output_lost   | 3
}

fn answer(scene: Scene) -> (Text, Exit) {
  // The report is of this scene's solution, and the exit code is 0 just when every required point
  // is sharp.
  claim if solver.solve(scene) returns solution {
    is_met = every reading in solution.readings {
      reading.point.is_optional or reading.verdict is :sharp(_)
    }

    result.0 == report.solved(scene, solution) and result.1.code == if is_met { 0 } else { 1 }
  }

  claim if solver.solve(scene) fails reason {
    result.0 == report.unsolved(scene, reason) and result.1.code == 1
  }

  solution = solver.solve(scene) catch reason {
    return (report.unsolved(scene, reason), :not_all_sharp)
  }

  is_all_sharp =
    solution.readings.all(reading => reading.point.is_optional or reading.verdict is :sharp(_))
  (report.solved(scene, solution), if is_all_sharp { :all_sharp } else { :not_all_sharp })
}

fn complain(exit: Exit, message: Str) -> u8 {
  io.report(exit.code, "tilt-focus: {system.unquoted_line(message)}")
}

fn main() -> u8 {
  // All that's written is one answer, for the scene that was read from the whole input.
  claim io.write_stdout.calls.size <= 1
  claim before io.write_stdout(output) { last answer returned (text, _) and output == text.bytes }
  claim before answer(scene) { last scene_file.parse returned parsed and parsed == scene }
  claim before scene_file.parse(text) {
    last io.Reader.read_all returned input and input == text.bytes
  }

  claim never uses Stdout except [io.write_stdout, cli.read, cli.report]

  // The exit code is the answer's, unless the scene had a mistake or the output was lost.
  claim not io.write_stdout returned _ or (last answer returned (_, exit) and result == exit.code)
  claim if io.write_stdout failed _ { result == 3 }
  claim after scene_file.parse(_) failed _ {
    result == 2 and complain called and io.write_stdout never called
  }

  claim if result <= 1 { io.write_stdout returned _ or cli.report called }

  options = cli.read<Options>("tilt-focus") catch e { return cli.report(e) }
  input = io.reader_or_stdin(options.file?.path()).read_all() catch e {
    return complain(:bad_input, "{e}")
  }

  text = input.utf8() else return complain(:bad_input, "the scene isn't UTF-8 text")
  scene = scene_file.parse(text) catch mistake {
    place = if mistake.line is some(line) { "line {line}: " } else { "" }
    return complain(:bad_input, place + mistake.message)
  }

  (output, exit) = answer(scene)
  io.write_stdout(output) catch e {
    return complain(:output_lost, "the output is incomplete: {e}")
  }

  exit.code
}
