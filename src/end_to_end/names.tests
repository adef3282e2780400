// What an id, a family or a batch may be called.
import server/scenarios
import ../main { refusal, run_job }
import ./jobs { Job, eight_by_ten, example, job_of, large_paper, list_of, order_of, portrait }

with scenarios

// Unicode's white space, as JSON writes it: the spaces, and then the tab and the line breaks.
const spaces: List<Text> = [
  " ",
  `\u00a0`,
  `\u1680`,
  `\u2000`,
  `\u2001`,
  `\u2002`,
  `\u2003`,
  `\u2004`,
  `\u2005`,
  `\u2006`,
  `\u2007`,
  `\u2008`,
  `\u2009`,
  `\u200a`,
  `\u202f`,
  `\u205f`,
  `\u3000`,
]

const breaks: List<Text> = [`\t`, `\n`, `\u000b`, `\f`, `\r`, `\u0085`, `\u2028`, `\u2029`]

// Every field that holds a name.
table NameField | place: Str {
  photo_id      | `photos: "[0].id"`
  photo_family  | `photos: "[0].family"`
  order_id      | `orders: "[0].id"`
  order_family  | `orders: "[0].family"`
  batch         | `orders: "[0].batch"`
  line_photo    | `orders: "[0].prints[0].photo"`
}

// A job with one print, whose names are given by `name_in`.
fn job_with_names(name_in: fn(NameField) -> Text) -> Job {
  photo = portrait(name_in(:photo_id), name_in(:photo_family))
  prints = [eight_by_ten(name_in(:line_photo))]
  order = order_of(
    name_in(:order_id),
    name_in(:order_family),
    prints,
    sealed: true,
    batch: name_in(:batch),
  )
  job_of(large_paper(), [order], [photo])
}

test "a batch is checked as an id is" {
  order = order_of("1001", "Ames", [], batch: each("", " ", `3\nB`))
  expect run_job(Job { ..example, orders: list_of([order]) })
    == refusal(`orders: "[0].batch": can't be blank or hold control characters`)
}

test "a batch with a space after it isn't taken for another class" {
  orders = [
    order_of("1001", "Ames", [eight_by_ten("ann")], sealed: true, batch: "3B"),
    order_of("1002", "Berg", [eight_by_ten("bo")], sealed: true, batch: "1A"),
    order_of("1003", "Cole", [eight_by_ten("cy")], sealed: true, batch: "3B "),
  ]

  expect run_job(job_of(large_paper(), orders))
    == refusal(`orders: "[2].batch": can't begin or end with a space`)
}

test "an id with a no-break space before it isn't taken for another order" {
  orders =
    ["1001", `\u00a01001`].map(id => order_of(id, "Ames", [eight_by_ten("ann")], sealed: true))
  expect run_job(job_of(large_paper(), orders))
    == refusal(`orders: "[1].id": can't begin or end with a space`)
}

test "no name may begin or end with any white space" {
  (field, space) = (each(NameField.all), each(spaces + breaks))
  stray = each("{space}Núñez", "李{space}")
  expect run_job(job_with_names(other => if other == field { stray } else { "plain" }))
    == refusal("{field.place}: can't begin or end with a space")
}

// In UTF-8, à ends with the same byte as a no-break space. Malayalam can end a word with a joiner.
test "any name may have spaces inside it, and end with what isn't one" {
  name = "De{each(spaces)}Witt" + each("", "à", `\u0d28\u0d4d\u200d`)
  done = run_job(job_with_names(_ => name))
  expect done.exit_code == 0 and done.stderr == ""
}
