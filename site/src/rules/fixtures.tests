// Short ways to build the values that the rules' tests need.
import ./backup { Backup }
import ./cases { Case, Group, Part, Row }
import ./ids { CaseId, GroupId, ReleaseId, RequirementId, RowId, VariationId }
import ./library { Library, Requirement }
import ./releases { Release }
import ./runs { Outcome, Run }
import ./steps { Step }

pub fn step(instruction: Str) -> Step { Step { instruction } }
pub fn own(instruction: Str) -> Part { :own(step(instruction)) }

pub fn group(name: Str, instructions: [Str]) -> Group {
  Group { name, steps: instructions.map(step) }
}

pub fn row(pairs: [(Str, Str)]) -> Row {
  Row { values: Map.of(pairs, ((name, value)) => ("{name}", "{value}")) }
}

pub fn variation(case: Int, row: Int) -> VariationId {
  VariationId { case: CaseId(case), row: RowId(row) }
}

pub fn release(id: Int, name: Str, unticked: [Int] = []) -> Release {
  Release { id: ReleaseId(id), name, unticked: unticked.map(it => RequirementId(it)) }
}

// TC-1 has two rows and TC-2 has one, and both sign in. TC-3 doesn't. R-1 is covered by TC-1 and
// TC-3, and R-2 by nothing.
pub fn shop() -> Library {
  var library = Library()
  paying = library.add_requirement(Requirement { title: "People can pay" })
  _ = library.add_requirement(Requirement { title: "People can return things" })
  sign_in = Part.shared(library.add_group(group("Sign in", ["Open", `Enter {user}`])))
  (ann, bo) = (row([("user", "Ann")]), row([("user", "Bo")]))
  for case in [
    Case("Pay", [sign_in, own("Pay")], rows: [ann, bo], covers: [paying]),
    Case("Browse", [sign_in, own("Browse")], rows: [bo]),
    Case("Pay as a guest", [own("Pay")], covers: [paying]),
  ] {
    _ = library.add_case(case) catch _ { panic("its group was just added") }
  }

  library
}

// The shop, once signing in has gained an expected result. No instruction is different.
pub fn shop_expecting(expected: Str) -> Library {
  var library = shop()
  steps = [Step { instruction: "Open", expected }, step(`Enter {user}`)]
  library.change_group(GroupId(1), Group { name: "Sign in", steps })
  library
}

// A run of a variation's present wording.
pub fn run_of(
  library: Library,
  id: VariationId,
  outcome: Outcome = :passed,
  number: Int = 1,
) -> Run {
  steps = library.wording(id) else panic("there's no such variation")
  Run {
    id: "{number}",
    number,
    variation: id,
    title: "",
    label: "",
    steps,
    outcome,
    at: Moment.epoch(),
  }
}

pub fn all_passing() -> List<Run> {
  [variation(1, 1), variation(1, 2), variation(2, 1), variation(3, 1)].map(id => run_of(shop(), id))
}

// Each of 50 requirements has 6 cases, and each case has 3 variations that have passed twice.
pub fn large_backup() -> Backup {
  var library = Library()
  sign_in = Part.shared(library.add_group(group("Sign in", ["Open the shop", `Sign in as {user}`])))
  parts = [sign_in] + List.filled_by(6, number => own("Do thing {number} for \{user}"))
  rows = ["Ann", "Bo", "Cy"].map(user => row([("user", user)]))
  for number in 0..50 {
    covered = library.add_requirement(Requirement { title: "Requirement {number}" })
    for _ in 0..6 {
      _ = library.add_case(Case("A case", parts, rows: rows, covers: [covered]))
    }
  }

  runs =
    List.filled_by(1800, at => run_of(library, variation(at / 6 + 1, at % 3 + 1), number: at + 1))
  Backup { library, runs }
}
