// tilt-focus [FILE]
//
// Reads a scene from the file, or from standard input, and prints how to set the camera for it.
import cli
import io
import system
import ./report
import ./scene { Scene }
import ./scene_file
import ./solver

// Finds the tilt, swing and focus that make a scene's points sharp at the widest workable aperture.
data Options {
  file: cli.FileOrDash?,  // the scene, which is read from standard input if there's no file
}

Options is cli.Cli { file as "FILE" }

table Exit      | code: u8 {
  all_sharp     | 0
  not_all_sharp | 1
  bad_input     | 2
  output_lost   | 3
}

fn answer(scene: Scene) -> (Text, Exit) {
  solution = solver.solve(scene) catch reason {
    return (report.unsolved(scene, reason), :not_all_sharp)
  }

  is_all_sharp = solution.readings.all(reading => reading.verdict is :sharp(_))
  (report.solved(scene, solution), if is_all_sharp { :all_sharp } else { :not_all_sharp })
}

fn complain(exit: Exit, message: Str) -> u8 {
  io.report(exit.code, "tilt-focus: {system.unquoted_line(message)}")
}

fn main() -> u8 {
  options = cli.read<Options>("tilt-focus") catch e { return cli.report(e) }
  input = io.reader_or_stdin(options.file?.path()).read_all() catch e {
    return complain(:bad_input, "{e}")
  }

  text = input.utf8() else return complain(:bad_input, "the scene isn't UTF-8 text")
  scene = scene_file.parse(text) catch mistake {
    place = if mistake.line is some(line) { "line {line}: " } else { "" }
    return complain(:bad_input, place + mistake.message)
  }

  (output, exit) = answer(scene)
  io.write_stdout(output) catch e {
    return complain(:output_lost, "the output is incomplete: {e}")
  }

  exit.code
}
