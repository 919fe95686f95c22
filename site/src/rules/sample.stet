// The library that a first visit shows. It tests a bookshop, and has something in every state.
import ./backup { Backup }
import ./cases { Case, Group, Part, Row }
import ./ids { CaseId, GroupId, RequirementId, RowId, VariationId }
import ./library { Library, Requirement }
import ./runs { Outcome, Run }
import ./steps { Step }
import ./variations { survey }

const sign_in = GroupId(1)
const fill_basket = GroupId(2)
const check_out = GroupId(3)

pub fn bookshop(now: Moment) -> Backup {
  build(now) catch _ { panic("the sample only names what it has added") }
}

fn build(now: Moment) -> Backup {
  var library = Library()
  for requirement in requirements() { _ = library.add_requirement(requirement) }
  for group in groups() { _ = library.add_group(group) }
  for case in account_cases() + shopping_cases() + paying_cases() { _ = library.add_case(case) }
  runs = history(library, now)

  // The button has been renamed since those runs, which leaves some of them stale.
  library.change_group(check_out, checking_out(button: "Place order"))
  Backup { library, runs }
}

fn requirements() -> List<Requirement> {
  [
    ("Customers can sign in, and nobody else can", "A refusal never says which detail was wrong."),
    ("Any book can be found", "By its title, its author or its ISBN."),
    ("The basket adds up, and is kept between visits", ""),
    ("Customers can pay by card", "A declined card never loses the basket."),
    ("Discount codes take off the right amount", ""),
    ("An order can be returned within 30 days", ""),
  ].map(((title, detail)) => Requirement { title, detail })
}

fn groups() -> List<Group> {
  [
    Group {
      name: "Sign in",
      steps: [
        step("Open the shop and choose Sign in", "The form asks for an email and a password"),
        step(`Enter {email} and its password, and press Continue`, "The home page opens"),
      ],
    },
    Group {
      name: "Put a book in the basket",
      steps: [
        step(`Search for {book} and open the first match`),
        step("Press Add to basket", "The basket's count goes up by one"),
      ],
    },
    checking_out(button: "Pay now"),
  ]
}

fn checking_out(button: Str) -> Group {
  Group {
    name: "Check out",
    steps: [
      step("Open the basket and choose Check out", "The saved address is filled in"),
      step(`Enter the test card {card}`),
      step("Press {button}"),
    ],
  }
}

fn account_cases() -> List<Case> {
  [
    Case(
      "Sign in and be greeted",
      [:shared(sign_in), own("Look at the top bar", `It says “Hello, {name}”`)],
      rows: [
        row("Customer", [("email", "ada@example.com"), ("name", "Ada")]),
        row("Book club member", [("email", "jose@example.com"), ("name", "José")]),
      ],
      covers: [RequirementId(1)],
    ),
    Case(
      "A wrong password is refused",
      [
        own("Open the shop and choose Sign in"),
        own("Enter ada@example.com and a wrong password", "It says “Those details don't match”"),
      ],
      covers: [RequirementId(1)],
    ),
  ]
}

fn shopping_cases() -> List<Case> {
  [
    Case(
      "Search the catalog",
      [own(`Type {query} in the search box`), own("Press Enter", `{book} is the first match`)],
      rows: [
        row("By title", [("query", "middlemarch"), ("book", "Middlemarch")]),
        row("By author", [("query", "octavia butler"), ("book", "Kindred")]),
        row("By ISBN", [("query", "9780141439587"), ("book", "Emma")]),
      ],
      covers: [RequirementId(2)],
    ),
    Case(
      "Change a quantity",
      [:shared(fill_basket), own(`Set its quantity to {quantity}`, `The total is {total}`)],
      rows: [
        row("Three copies", [("book", "Emma"), ("quantity", "3"), ("total", "$27.00")]),
        row("Zero copies", [("book", "Emma"), ("quantity", "0"), ("total", "$0.00")]),
      ],
      covers: [RequirementId(3)],
    ),
    Case(
      "The basket outlasts signing out",
      [
        :shared(sign_in),
        :shared(fill_basket),
        own("Sign out"),
        :shared(sign_in),
        own("Open the basket", `{book} is still there`),
      ],
      rows: [row("Customer", [("email", "ada@example.com"), ("book", "Kindred")])],
      covers: [RequirementId(1), RequirementId(3)],
    ),
  ]
}

fn paying_cases() -> List<Case> {
  purchase: List<Part> = [:shared(sign_in), :shared(fill_basket), :shared(check_out)]
  [
    Case(
      "Buy a book",
      purchase + [own("Read the confirmation", `It has an order number, and lists {book}`)],
      rows: [card("Visa", "4242 4242 4242 4242"), card("Mastercard", "5555 5555 5555 4444")],
      covers: [RequirementId(4)],
    ),
    Case(
      "A declined card keeps the basket",
      purchase + [own("Read the refusal, and open the basket", `{book} is still there`)],
      rows: [card("No funds", "4000 0000 0000 9995")],
      covers: [RequirementId(4)],
    ),
    Case(
      "Use a discount code",
      [:shared(fill_basket), own(`Open the basket and apply {code}`, `The total is {total}`)],
      rows: [
        row("Ten percent off", [("book", "Emma"), ("code", "SPRING10"), ("total", "$8.10")]),
        row("Expired code", [("book", "Emma"), ("code", "WINTER20"), ("total", "$9.00")]),
      ],
      covers: [RequirementId(5)],
    ),
  ]
}

// Everything has been run but the last variation, and one of them failed.
fn history(library: Library, now: Moment) -> List<Run> {
  zero_copies = VariationId { case: CaseId(4), row: RowId(2) }
  variations = survey(library, [], none)
  var runs = List<Run>()
  for index, variation in variations[..variations.size - 1] {
    has_failed = variation.id == zero_copies
    runs.push(Run {
      id: "sample-{index + 1}",
      number: index + 1,
      variation: variation.id,
      title: variation.title,
      label: variation.label,
      steps: variation.steps,
      outcome: if has_failed { Outcome.failed(3) } else { :passed },
      note: if has_failed { "The line goes, but the total still says $9.00." } else { "" },
      tester: if index % 3 == 0 { "Mateo" } else { "Priya" },
      at: now - 5h * (variations.size - index),
    })
  }

  runs
}

fn step(instruction: Str, expected: Str = "") -> Step { Step { instruction, expected } }
fn own(instruction: Str, expected: Str = "") -> Part { :own(step(instruction, expected)) }

fn row(name: Str, values: [(Str, Str)]) -> Row {
  Row { name, values: Map.of(values, ((placeholder, value)) => ("{placeholder}", "{value}")) }
}

fn card(name: Str, number: Str) -> Row {
  row(name, [("email", "ada@example.com"), ("book", "Middlemarch"), ("card", number)])
}
