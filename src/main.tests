// These tests run the real main on a simulated machine. Those here are about the command itself:
// its examples, its output and its exit codes. end_to_end/ has a file for each other subject.
import server/scenarios { CommandResult, run_command, start_command }
import ./end_to_end/jobs {
  Job, example, example_plan, five_by_sevens, list_of, order_of, prints_of,
}

with scenarios

const class_paper: Str = embed "../example/by_class/paper.json"
const class_orders: Str = embed "../example/by_class/orders.json"
const class_plan: Str = embed "../example/by_class/plan.txt"
const readme: Str = embed "../README.md"

// Runs `scene` on a machine that has the job in the files "paper", "photos" and "orders".
fn with_job(job: Job, scene: fn()) {
  files = [("paper", job.paper.bytes), ("photos", job.photos.bytes), ("orders", job.orders.bytes)]
  scenarios.run(main, autostart: false, files: files, scene)
}

pub fn run_job(job: Job, flags: Str = "") -> CommandResult {
  var done: CommandResult? = none
  with_job(job, () => { done = run_command("{flags} paper photos orders") })
  done else panic("the scene always runs")
}

// What a run gives if it prints no plan, and just this message.
pub fn refusal(message: Str) -> CommandResult {
  CommandResult { exit_code: 2, stderr: "impose: {message}\n" }
}

test "the example's plan is printed, and its held print gives exit code 1" {
  expect run_job(example) == CommandResult {
    exit_code: 1,
    stdout: example_plan,
    stderr: "impose: 1 print is held back\n",
  }
}

test "the example with batches, bins and a packing list is printed" {
  job = Job { ..example, paper: class_paper, orders: class_orders }
  expect run_job(job, "--packing-list").stdout == class_plan
}

test "README.md shows the example's orders and its plan" {
  expect readme.contains(example.orders) and readme.contains(example_plan)
}

test "--json prints the plan for another program" {
  order = order_of("7", "Berg", [five_by_sevens("bo", 1), prints_of("bo", 20, 30, 2)], sealed: true)
  job = Job { ..example, orders: list_of([order]) }
  parts = [
    `{"unit":"inches","sheet_width":12.00000,"sheet_height":18.00000,"sheets":[`,
    `{"number":1,"sealed_for":"7","missing":2,"waste":{"area":181.00,"percent":83.8},"prints":[`,
    `{"order":"7","family":"Berg","photo":"bo","width":5.00000,"height":7.00000,`,
    `"x":0.25000,"y":0.25000,"rotation":0,`,
    `"crop":{"x":0.000,"y":710.000,"width":3200.000,"height":4480.000},"zoomed":true}]}],`,
    `"held_back":[{"order":"7","family":"Berg","photo":"bo","width":20.00000,"height":30.00000,`,
    `"quantity":2,"reason":"too_large"}],`,
    `"totals":{"sheets":1,"sealed_sheets":1,"prints":1,"held_back":2,`,
    `"waste":{"area":181.00,"percent":83.8}}}`,
  ]
  expect run_job(job, "--json") == CommandResult {
    exit_code: 1,
    stdout: parts.join("") + "\n",
    stderr: "impose: 2 prints are held back\n",
  }
}

test "no orders make an empty plan" {
  expect run_job(Job { ..example, orders: "[]" }) == CommandResult {
    stdout: """
      Paper: 12 x 18 inches. Crops are in pixels.

      Sheets: 0 (0 sealed)
      Prints: 0 placed, 0 held back
      Waste: 0 square inches (0.0%)

      """,
  }
}

test "no orders and no photos make an empty plan in JSON" {
  parts = [
    `{"unit":"inches","sheet_width":12.00000,"sheet_height":18.00000,"sheets":[],"held_back":[],`,
    `"totals":{"sheets":0,"sealed_sheets":0,"prints":0,"held_back":0,`,
    `"waste":{"area":0.00,"percent":0.0}}}`,
  ]
  expect run_job(Job { ..example, photos: "[]", orders: "[]" }, "--json")
    == CommandResult { stdout: parts.join("") + "\n" }
}

test "a missing file or operand gives exit code 2" {
  with_job(example, () => {
    expect run_command("paper photos x")
      == CommandResult { exit_code: 2, stderr: "impose: x: no such file or folder\n" }
    expect run_command("paper photos").exit_code == 2
  })
}

test "lost output gives exit code 3" {
  with_job(example, () => {
    process = start_command("paper photos orders")
    process.close_output()
    expect process.wait_for_exit(1m) == 3
  })
}
