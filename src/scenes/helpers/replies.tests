// Reads what the server answered or saved, and follows the links in its replies.
import json
import server/test_db
import ../../causes { Causes }
import ../../closest { ClosePass }
import ../../report { Count, Explanation, Report, TopMachine }
import ../../runs { Settings }
import ./calls { admin }
import ./routes { filtered_routes }

// The numbers of all the runs that a link lists, read two at a time.
pub fn listed(link: Str) -> List<Int> {
  var numbers = List<Int>(), after = ""
  loop {
    page = json.parse(admin().get("{link}&limit=2&after={after}").body)
    for run in page.at("items").items() { numbers.push(run.at("number").int()) }
    after = page.at("next").opt_text() else return numbers
  }
}

// The runs that a count's link lists, which have to be distinct, and as many as it says.
pub fn counted(shown: Count) -> List<Int> {
  numbers = listed(shown.link)
  expect numbers.size == shown.count and Set.of(numbers).size == shown.count
  numbers
}

pub fn top_of(machine: TopMachine) -> (Int, Text, List<Int>) {
  (machine.id, machine.name, counted(machine.failures))
}

pub fn report_at(link: Str) -> Report { json.decode<Report>(admin().get(link).body) }

pub fn expect_counts_to_match_lists(report: Report) {
  for count in [report.failures, report.passes] { _ = counted(count) }
  for shown in report.explanations {
    for count in [shown.failures, shown.passes, shown.top_machine.failures] { _ = counted(count) }
  }
}

pub fn closest_at(link: Str) -> List<(Int, Int)> {
  passes = json.parse(admin().get(link).body).at("passes").decode<List<ClosePass>>()
  passes.map(shown => (shown.number, shown.closest_failure))
}

pub fn causes_at(link: Str) -> Causes { json.decode<Causes>(admin().get(link).body) }

pub fn explanations_in(found: Causes) -> List<Explanation> {
  found.causes.map(cause => cause.explanation())
}

// Each cause's settings, separation, failures and passes.
pub fn outline(found: Causes) -> List<(Settings, F64, List<Int>, List<Int>)> {
  explanations_in(found)
    .map(it => (it.settings, it.separation, counted(it.failures), counted(it.passes)))
}

pub fn unexplained(found: Causes) -> (List<Int>, List<Int>) {
  (counted(found.unexplained.failures), counted(found.unexplained.passes))
}

pub fn expect_each_run_to_be_counted_once(found: Causes) {
  var failures = counted(found.unexplained.failures), passes = counted(found.unexplained.passes)
  for cause in explanations_in(found) {
    failures += counted(cause.failures)
    passes += counted(cause.passes)
  }

  expect failures.sorted() == counted(found.failures) and passes.sorted() == counted(found.passes)
}

pub fn expect_to_refuse(link: Str, parameter: Str) {
  reply = admin().get(link)
  expect (link, reply.status()) == (link, 400)
  expect reply.text_at("field") == parameter
}

// Every link in a reply to one of the routes that take filters.
pub fn links_in(body: Str) -> List<Text> {
  body.split('"')
    .filter(it => filtered_routes.any(path => it.starts_with("{path}?")))
    .map(it => Text(it))
}

// The body that each link gave when it was first followed.
pub type SavedLinks = Map<Text, Text>

// Follows each link in the reply to `asked`. One that's already saved has to give the same again.
pub fn save_links(edit saved: SavedLinks, asked: Str, at_least: Int) {
  links = links_in(admin().get(asked).body)
  expect links.size >= at_least
  for link in links {
    reply = admin().get(link)
    expect reply.status() == 200
    expect saved.get_or_insert(link, reply.body) == reply.body
  }
}

pub fn expect_same_answers(saved: SavedLinks) {
  for link, body in saved { expect admin().get(link).body == body }
}

// What the routes that write can change, apart from the token of account 2.
pub fn saved_rows() -> List<List<Text?>> {
  test_db.rows(
    "select capabilities, case when id <> 2 then token_hash::text end from account order by id"
  )
    + test_db.rows("select name from test")
    + test_db.rows("select key from run")
}
