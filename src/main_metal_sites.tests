// Runs the command on a magnesium ion with its waters, whose angles can have several ideals.
import json
import server/scenarios { CommandResult, run_command, write_file }
import ./criteria { Criteria, Limits, PerKind }
import ./fixtures { peer, point, usual_criteria }
import ./geometry { Point }
import ./main { options, refusal, with_command }
import ./model { Atom, Model, Residue }
import ./ranking { Peer }

// This is text, since some tests give rows that no value of `Tables` can hold.
const site_tables = `{"atom_types": [{"name": "MG", "radius": 1.73}, `
  + `{"name": "OW", "radius": 1.4, "is_donor": true, "is_acceptor": true}], `
  + `"lengths": [{"types": ["MG", "OW"], "ideal": 2.07, "sigma": 0.05}], "angles": [ROWS]}`

const square = `"ideal": 90, "sigma": 5`
const square_or_straight = square + `, "also": [{"ideal": 180, "sigma": 6}]`

const octahedron: List<Point> = [
  point(2.07, 0, 0),
  point(-2.07, 0, 0),
  point(0, 2.07, 0),
  point(0, -2.07, 0),
  point(0, 0, 2.07),
  point(0, 0, -2.07),
]

// The ion is at the origin, and is bonded to a water at each point.
fn site_model(waters: [Point]) -> Model {
  ion = Atom {
    serial: 1,
    residue: Residue { chain: "A", number: 301, name: "MG" },
    name: "MG",
    atom_type: "MG",
    position: point(0, 0, 0),
  }

  var model = Model { name: "site", resolution: 1.8, atoms: [ion], bonds: [] }
  for index, position in waters {
    residue = Residue { chain: "W", number: index + 1, name: "HOH" }
    model.atoms.push(Atom { serial: index + 2, residue, name: "O", atom_type: "OW", position })
    model.bonds.push((ion.serial, index + 2))
  }

  model
}

// No score or rank of these small models holds them back.
fn site_criteria() -> Criteria {
  sigmas = Limits { flag_at: 4, severe_at: 10, max_score: 1000, min_percentile: 0 }
  overlaps = Limits { ..sigmas, flag_at: 0.4, severe_at: 0.9 }
  var criteria = usual_criteria()
  criteria.limits = PerKind { bonds: sigmas, angles: sigmas, clashes: overlaps }
  criteria.comparison.min_peers = 2
  criteria
}

// Each of `rows` is the fields of a row for OW-MG-OW, apart from its types.
fn expect_site(waters: [Point], rows: [Str], peers: [Peer], expected: CommandResult) {
  angles = rows.map(fields => `{"types": ["OW", "MG", "OW"], ` + fields + "}")
  with_command(() => {
    write_file("site.json", json.encode(site_model(waters)))
    write_file("tables.json", site_tables.replace("ROWS", angles.join(", ")))
    write_file("peers.json", json.encode(peers))
    write_file("criteria.json", json.encode(site_criteria()))
    expect run_command("site.json {options}") == expected
  })
}

// A site of two waters, whose one angle is a finding with this measurement.
fn expect_angle(second_water: Point, rows: [Str], measurement: Str) {
  stdout = """
    site: release with explanations

             checked  found    score
    bonds          2      0     0.00
    angles         1      1  1000.00
    clashes        3      0     0.00
    Not ranked: 0 earlier models within 0.250 Å of 1.800 Å resolution, and it takes 2.

    Spot 1: A/MG301, W/HOH1, W/HOH2
      angle W/HOH1/O A/MG301/MG W/HOH2/O: {measurement}

    """
  expect_site([octahedron[0], second_water], rows, [], CommandResult { exit_code: 3, stdout })
}

test "a namesake is noted up to the edge of the window" with scenarios {
  report = """
    site: release

             checked  found  score
    bonds          3      0   0.00
    angles         3      0   0.00
    clashes        4      0   0.00
    Not ranked: 1 earlier model within 0.250 Å of 1.800 Å resolution, and it takes 2.

    """
  (namesake, note) = each(
    (peer("site", 2.05, 0), "Left out: 1 earlier model with this model's name.\n"),
    (peer("site", 2.051, 0), ""),
  )
  waters = [point(2.07, 0, 0), point(0, 2.07, 0), point(0, 0, 2.07)]
  expect_site(
    waters,
    [each(square, square + `, "also": []`)],
    [peer("p1", 1.7, 0), namesake],
    CommandResult { exit_code: 0, stdout: report + note },
  )
}

test "a perfect octahedral site is released" with scenarios {
  stdout = """
    site: release

             checked  found  score
    bonds          6      0   0.00
    angles        15      0   0.00
    clashes        7      0   0.00
    Not ranked: 0 earlier models within 0.250 Å of 1.800 Å resolution, and it takes 2.

    """
  expect_site(octahedron, [square_or_straight], [], CommandResult { exit_code: 0, stdout })
}

test "each angle of a bent site is judged against its nearest ideal" with scenarios {
  stdout = """
    site: release with explanations

             checked  found   score  place  percentile
    bonds          6      0    0.00      1         100
    angles        15      3  200.00      2          50
    clashes        7      0    0.00      1         100
    Ranked against 2 earlier models within 0.250 Å of 1.800 Å resolution.
    Left out: 1 earlier model with this model's name.

    Spot 1: A/MG301, W/HOH1, W/HOH2, W/HOH3, W/HOH4
      angle W/HOH1/O A/MG301/MG W/HOH3/O: 64.995°, 5.001 σ from 90.000°
      angle W/HOH1/O A/MG301/MG W/HOH4/O: 115.005°, 5.001 σ from 90.000°
      angle W/HOH1/O A/MG301/MG W/HOH2/O: 154.995°, 4.167 σ from 180.000°

    """
  var waters = copy octahedron
  waters[0] = point(1.876, 0.875, 0)
  worse = Peer {
    name: "p2",
    resolution: 1.9,
    scores: PerKind { bonds: 0, angles: 250, clashes: 0 },
  }

  peers = [peer("p1", 1.7, 0), peer("site", 1.8, 0), worse]
  expect_site(waters, [square_or_straight], peers, CommandResult { exit_code: 3, stdout })
}

test "an ideal that's more degrees away can be fewer sigmas away" with scenarios {
  row = square + `, "also": [{"ideal": 180, "sigma": 10}]`
  expect_angle(point(-1.331, 1.586, 0), [row], "130.004°, 4.999 σ from 180.000°")
}

test "a tie goes to the smaller ideal, though the first row starts with the larger" with scenarios {
  rows = [
    `"ideal": 180, "sigma": 5, "also": [{"ideal": 90, "sigma": 5}]`,
    `"ideal": 90, "sigma": 5, "also": [{"ideal": 180, "sigma": 5}]`,
  ]
  expect_angle(point(-1.464, 1.464, 0), rows, "135.000°, 9.000 σ from 90.000°")
}

test "a row that lacks another's further ideal disagrees with it" with scenarios {
  message = "the tables have rows for OW-MG-OW that disagree"
  expect_site(octahedron, [square_or_straight, square], [], refusal(message))
}

test "a row that gives an ideal twice is refused, even if the model has no angles" with scenarios {
  repeated = each(`90, "sigma": 8`, `90.000, "sigma": 5`, `180, "sigma": 6`, `180, "sigma": 7`)
  row = square + `, "also": [{"ideal": 180, "sigma": 6}, {"ideal": ` + repeated + "}]"
  earlier_rows = each(0, 1)
  message = "tables.json: \"angles[{earlier_rows}]\": gives the same ideal twice"
  expect_site(octahedron[..each(1, 6)], [square, row][1 - earlier_rows..], [], refusal(message))
}
