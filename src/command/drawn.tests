// Runs the command on drawn scenes, and checks each report against a model camera.
import random
import server/scenarios { run_command }
import ../fixtures { Rig, edge_scene, marks, optional_scene }
import ../read_back
import ../scale { Scale }
import ../units { Angle }
import ../written { Written, write_out }
import ./running { with_tool }

fn check_run(file: Written) {
  ran = run_command("", input: file.lines.join("\n"))
  expect ran.stderr == ""
  if ran.stdout.starts_with("No setting: ") {
    expect ran.exit_code == 1
    if ran.stdout.contains("outside the image circle") {
      read_back.check_circle_needed(file.scene, ran.stdout)
    }

    return
  }

  read_back.check_report(file.scene, ran.stdout, ran.exit_code)

  // The points that it names get the same settings by themselves.
  named = read_back.row(ran.stdout, "Decided by").split_text(", ")
  fewer = file.lines.map(line => line.replace("optional point ", "point ")).filter(line => {
    line.cut(':').0.strip_prefix("point ").map(name => named.has(name)) else true
  })

  expect run_command("", input: fewer.join("\n")).stdout.cut_text("Decided by").0
    == ran.stdout.cut_text("Decided by").0

  // The required points do get the stop that it says they get alone.
  if file.scene.has_optional() {
    required = file.lines.filter(line => not line.starts_with("optional "))
    alone = run_command("", input: required.join("\n"))
    stop = read_back.row(alone.stdout, "Aperture").cut(' ').0
    expect read_back.row(ran.stdout, "Optional").ends_with(" the required points alone get {stop}")
    expect ran.exit_code == alone.exit_code
  }
}

test "a camera that's set by the report's words does all that the report says" (seed: Int)
    with scenarios {
  var rng = random.new(seed)
  rig = each(Rig.all)
  files = List.filled_by(5, _ => {
    scene = edge_scene(edit rng, rig)
    write_out(edit rng, scene)
  })

  with_tool(() => for file in files { check_run(file) })
}

test "the report on a scene with optional points is true of the camera too" (seed: Int)
    with scenarios {
  var rng = random.new(seed)
  rig = each(Rig.all)
  files = List.filled_by(5, _ => {
    scene = optional_scene(edit rng, rig)
    write_out(edit rng, scene)
  })

  with_tool(() => for file in files { check_run(file) })
}

test "a film that's never covered is told the circle it needs" (seed: Int) with scenarios {
  var rng = random.new(seed)
  rig = each(Rig.all)
  files = List.filled_by(5, _ => {
    // The lens is often longer than the bellows, or can't be straightened.
    var scene = edge_scene(edit rng, rig)
    scene.camera.focal_length *= rng.between(1, 3)
    write_out(edit rng, scene)
  })

  with_tool(() => for file in files { check_run(file) })
}

// Returns a scale of one mark, up to 85° either way.
fn stuck_movement(edit rng: random.Rng) -> Scale<Angle> {
  angle = Angle.units(rng.between(-8500, 8500) * 10_000)
  marks<Angle>(angle, angle, 0.01)
}

test "a lens that's stuck at any angle is told the circle it needs, or that none would do" (
  seed: Int,
) with scenarios {
  var rng = random.new(seed)
  rig = each(Rig.all)
  files = List.filled_by(5, _ => {
    var scene = edge_scene(edit rng, rig)
    scene.camera.tilt = stuck_movement(edit rng)
    scene.camera.swing = stuck_movement(edit rng)
    write_out(edit rng, scene)
  })

  with_tool(() => for file in files { check_run(file) })
}
