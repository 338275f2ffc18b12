// Serves a member of the harbor's staff, one command at a time.
import error
import tasks
import server/listener
import server/rules
import ./answer { Answer, Question }
import ./export
import ./protocol { Command }
import ./rejection { Rejection }
import ./state { database, Header, Name, Survey }
import ./widest { Crossing }
import ./workers

// However fast pieces arrive, a watcher searches no more often than this.
const watch_interval = 250ms

pub fn serve(edit connection: listener.Connection) {
  loop {
    connection.mark_idle()
    line = connection.read_line(protocol.max_command_size).utf8_lossy()
    command = protocol.parse_command(line) else fail Rejection.bad
    run(edit connection, command) catch Rejection(reason) { connection.send("ERR {reason.name}\n") }
    connection.flush()
  }
}

fn run(edit connection: listener.Connection, command: Command) {
  match command {
    :surveys => list_surveys(edit connection)
    :ask(name, question) => ask(edit connection, header_of(name), question)
    :watch(name, question) => watch(edit connection, header_of(name), question)
    :widest(name, crossing) => send_widest(edit connection, header_of(name), crossing)
    :grid(name) => send_grid(edit connection, name)
    :drop(name) => {
      database.change(rules.no_caller(), (state, _) => state.drop(name))
      connection.send("OK\n")
    }
    :rename(from, to) => rename(edit connection, from, to)
  }
}

// An ERR means that nothing changed, so a rename that may have been saved gets no reply.
fn rename(edit connection: listener.Connection, from: Name, to: Name) {
  database.change(
    rules.no_caller(),
    (state, _) => state.rename(from, to),
  ) catch error.Error(failure) {
    if failure.had_no_effect() { fail failure }
    Log.line("can't tell whether a rename was saved: {failure}")
    fail listener.EndReason.aborted
  }

  connection.send("OK\n")
}

fn header_of(name: Name) -> Header {
  Survey { grid, checksum, .. } = database.state().survey(name)
  Header { name, grid, checksum }
}

fn find_answer(header: Header, question: Question) -> Answer {
  workers.run(:answering, header, (survey, patches) => {
    if not question.fits(survey.grid) { fail Rejection.outside }
    answer.of(survey.grid, patches, question)
  })
}

fn remember_if_undecided(header: Header, question: Question, found: Answer) {
  if found is not :undecided(_) { return }
  while not database.state().survey_of(header).questions.has(question) {
    database.change(
      rules.no_caller(),
      (state, _) => state.remember(header, question),
    ) catch Rejection.full {
      if forget_one_settled(header) { continue }
      fail Rejection.full
    }

    return
  }
}

// Returns false if none is settled. The planner stops at the oldest undecided question, and so
// leaves any settled ones behind that.
fn forget_one_settled(header: Header) -> Bool {
  survey = database.state().survey_of(header)
  for question in survey.questions {
    if find_answer(header, question) is :undecided(_) { continue }
    database.change(rules.no_caller(), (state, _) => state.forget(header, question, survey))
    return true
  }

  false
}

fn ask(edit connection: listener.Connection, header: Header, question: Question) {
  found = find_answer(header, question)
  remember_if_undecided(header, question, found)
  connection.send("{protocol.answer_line(found)}\n")
}

// Sends the answer, and again when it changes, until the upload ends or the client sends something.
fn watch(edit connection: listener.Connection, header: Header, question: Question) {
  var last_sent = ""
  loop {
    // This begins before the search, so that whatever is saved from here on counts as news. Each
    // change to a survey's patches also writes its row.
    seen = database.state().survey_of(header)
    news = database.watch(state => state.surveys.get(header.name) != seen)
    found = find_answer(header, question)

    // A first UNDECIDED confirms that the question is saved. A later one withdraws an answer, so
    // it mustn't wait for a save, which may be slow or fail.
    if last_sent.is_empty() { remember_if_undecided(header, question, found) }
    line = protocol.answer_line(found)
    if line != last_sent { connection.send("{line}\n") }
    if seen.is_complete() and not news.is_due() { return connection.send("COMPLETE\n") }
    connection.flush()
    last_sent = line
    remember_if_undecided(header, question, found)

    connection.mark_idle()
    _ = tasks.sleep(watch_interval)
    if connection.wait_for_input_or(news.key, forever, () => news.is_due()) is :input {
      return connection.send("STOPPED\n")
    }
  }
}

fn send_widest(edit connection: listener.Connection, header: Header, crossing: Crossing) {
  found = workers.run(:measuring, header, (survey, patches) => {
    if not crossing.is_in(survey.grid) { fail Rejection.outside }
    widest.of(survey.grid, patches, crossing)
  })

  connection.send("WIDEST {found.proven} {found.possible}\n")
}

fn list_surveys(edit connection: listener.Connection) {
  surveys = database.state().surveys.all().to_list()
  connection.send("SURVEYS {surveys.size}\n")
  for (name, survey) in surveys {
    connection.send("{name} {survey.grid.width} {survey.grid.height} {survey.filled_cells}\n")
  }
}

fn send_grid(edit connection: listener.Connection, name: Name) {
  (survey, patches) = database.state().snapshot(name)
  if not survey.is_complete() { fail Rejection.incomplete }
  connection.send("GRID {survey.grid.width} {survey.grid.height}\n")
  for y in 0..survey.grid.height {
    connection.send("{protocol.row_line(export.row(survey.grid, patches, y))}\n")
  }
}
