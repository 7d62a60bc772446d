// The books of the surveys in examples/, byte for byte but for their labels.
import codec
import sha256
import server/scenarios { run_command, write_file }
import ../main { with_tool }
import ./commands { read_sheet, read_sheets }

fn all_sheets() -> Text {
  (read_sheets("page") + read_sheets("index") + [read_sheet("overview")]).join("")
}

// Leaves out the labels on the maps, with their leaders and the groups that put them in place.
fn digest_without_labels(sheets: Str) -> Text {
  var kept = "", ends_label = false
  for line in sheets.lines() {
    is_label = line.contains("<text") and line.contains("halo")
    if not (is_label or ends_label or line.contains(`class="leader"`)) { kept.add("{line}\n") }
    ends_label = is_label and line.starts_with("<g")
  }

  codec.hex(sha256.sha256(kept))
}

const example: [u8] = embed "../../examples/lukasa.geojson"

// The digests are of the books that the program made before it knew of branches.
test "but for its labels, a survey without branches gives the book it always did" with scenarios {
  (paper, digest) = each(
    ("a5", "50f944cd77df13ead9bf67b4b46ff900e1457a5deb6518386fc9b38f4dbc8625"),
    ("a4", "96f9ef04b99f89349df23ec7df2ace26e61a7152aca140ba6befc94b4f8afd52"),
    ("a3", "8bd771cdc6f8c3b3451e6cd7fa36359b879902f2027cc8a379af45f6f90f19cd"),
    ("letter", "43793ca063658ef6c678ba0f9ef2494ea3b65b753b5c10db11fb4ed74ce28292"),
    ("tabloid", "32f341044596b2a200df32641671ecdaaa4e2a874c3c69847a44052f16c66311"),
  )

  with_tool(() => {
    write_file("in", example)
    expect run_command("in -o book --paper {paper}").exit_code == 0
    expect digest_without_labels(all_sheets()) == digest
  })
}

const example_with_branches: [u8] = embed "../../examples/branches.geojson"

// The digests are of what the program printed and saved before it could share pages.
test "but for its labels, the example with branches gives the book it always did" with scenarios {
  (paper, digest) = each(
    ("a5", "bec90493b0e905281e0cf066af47d172508143513af33370aa9e794641e664d7"),
    ("a4", "8cb31f671c34ca40540781dca88547f14b18bd8fefecdd637685c5cd138b6e67"),
    ("a3", "6ff08ca2c9ec625bf2d1ebbd2922de761462b55ab195266ab5d53aff77d12a66"),
    ("letter", "140d9f69e8e4be4218f4c37f59983d5b8f3c968d472c9273591fdf253fc8c336"),
    ("tabloid", "58007a9ac1c1683470802c733dea2cf4709945b81840860ccf90f74ee8034905"),
  )

  with_tool(() => {
    write_file("in", example_with_branches)
    result = run_command("in -o book --paper {paper}")
    expect result.exit_code == 0
    expect digest_without_labels(result.stdout + all_sheets()) == digest
  })
}
