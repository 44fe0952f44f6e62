// A design's coefficients and the description of how they were made, as the configurator takes
// them.
import codec
import json { Json }
import sha256
import ./design { Design, Ratio }
import ./quantize { Phase, fraction_bits }
import ./symmetry { is_symmetric, symmetric_coefficients }

pub type TapTable {
  pub readonly phases: ProofOnly<List<Phase>>,
  pub readonly csv: Text,
  pub readonly description: Description,
}
  claim holds_phases(@csv, @phases)

  // The description is of this file.
  claim @description.sha256 == codec.hex_of(sha256.sha256_of(@csv))
  claim @description.phases == @phases.size and @description.fraction_bits == 14
  claim every phase in @phases { phase.taps.size == @description.taps }
  claim if @description.symmetric is not none { is_symmetric(@phases) }

// Whether the file reads back as a line for each phase, each ended by a newline.
pub spec fn holds_phases(csv: [u8], phases: [Phase]) -> Bool {
  lines = csv.parts('\n')
  lines.size == phases.size + 1
    and lines[phases.size].is_empty()
    and every at, phase in phases { holds_taps(lines[at], phase.taps) }
}

// Whether the line reads back as these taps, in decimal with commas between them.
pub spec fn holds_taps(line: [u8], taps: [i16]) -> Bool {
  cells = line.parts(',')
  cells.size == taps.size and every at, tap in taps { parsed_int(cells[at]) == some(Int(tap)) }
}

pub data Description {
  name: Text?,  // Only a plan's tables have one.
  phases: Int,
  taps: Int,
  window: Text,
  ratio: Ratio,
  cutoff: F64,
  origin: F64,
  fraction_bits: Int,
  rounding: Text,
  symmetric: Bool?,  // It's true if symmetry was asked for, and otherwise left out.
  sha256: Text,      // Of the CSV, in lowercase hex.
}

pub Description is Json

pub fn TapTable.new(design: Design, name: Str? = none, symmetric: Bool = false) -> TapTable {
  // The taps and the file's bytes depend only on the design and on `symmetric`.
  claim result.phases == phases_for(design, symmetric)
  claim result.csv == to_csv(phases_for(design, symmetric))

  // The description says what was asked for.
  claim result.description.window == design.window.name and result.description.ratio == design.ratio
  claim result.description.name == name
  claim result.description.symmetric == if symmetric { some(true) } else { none }

  phases = phases_for(design, symmetric)
  csv = to_csv(phases)
  description = Description {
    name,
    phases: design.phases,
    taps: design.taps,
    window: design.window.name,
    ratio: design.ratio,
    cutoff: design.ratio.cutoff(),
    origin: design.origin(),
    fraction_bits,
    rounding: "largest remainder",
    symmetric: if symmetric { true } else { none },
    sha256: codec.hex(sha256.sha256(csv)),
  }

  TapTable { phases: proof_only(phases), csv, description }
}

fn phases_for(design: Design, symmetric: Bool) -> List<Phase> {
  claim result == if symmetric { symmetric_coefficients(design) } else { design.coefficients() }

  if symmetric { symmetric_coefficients(design) } else { design.coefficients() }
}

fn to_csv(phases: [Phase]) -> Text {
  claim holds_phases(result, phases)

  var csv = ""
  for at, phase in phases {
    line = to_line(phase)
    proof line_is_added(csv, phases[..at], line, phase)
    csv.add(line + "\n")
  }

  csv
}

fn to_line(phase: Phase) -> Text {
  claim holds_taps(result, phase.taps) and not result.has('\n')

  phase.taps.map(tap => "{tap}").join(",")
}

proof fn line_is_added(csv: [u8], phases: [Phase], line: [u8], phase: Phase) {
  require holds_phases(csv, phases), holds_taps(line, phase.taps), not line.has('\n')
  claim holds_phases(csv + line + ['\n'], phases + [phase])

  splits_after_whole_lines(csv, line)
}

// A line that follows whole lines leaves them as they were. The induction is on the first of them.
proof fn splits_after_whole_lines(csv: [u8], line: [u8]) {
  require csv.parts('\n').last() is some(last) and last.is_empty(), not line.has('\n')
  decreases csv.size
  claim (csv + line + ['\n']).parts('\n')
    == csv.parts('\n')[..csv.parts('\n').size - 1] + [line, []]

  end = csv.find_or_end('\n')
  if end < csv.size { splits_after_whole_lines(csv[end + 1..], line) }
}
