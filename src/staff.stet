// Serves a member of the harbor's staff, one command at a time.
import server/listener
import server/rules
import ./answer { Answer, Question }
import ./export
import ./protocol { Command }
import ./rejection { Rejection }
import ./searches
import ./state { database, Name }

pub fn serve(edit connection: listener.Connection) {
  loop {
    connection.mark_idle()
    line = connection.read_line(protocol.max_command_size).utf8_lossy()
    command = protocol.parse_command(line) else fail Rejection.bad
    run(edit connection, command) catch Rejection(reason) { connection.send("ERR {reason.name}\n") }
  }
}

fn run(edit connection: listener.Connection, command: Command) {
  match command {
    :surveys => list_surveys(edit connection)
    :ask(name, question) => connection.send("{protocol.answer_line(ask(name, question))}\n")
    :grid(name) => send_grid(edit connection, name)
    :drop(name) => {
      database.change(rules.no_caller(), (state, _) => state.drop(name))
      connection.send("OK\n")
    }
  }
}

fn ask(name: Name, question: Question) -> Answer {
  found = searches.run(name, (survey, patches) => {
    if not question.fits(survey.grid) { fail Rejection.outside }
    answer.of(survey.grid, patches, question)
  })

  if found is :undecided(_) and not database.state().survey(name).questions.has(question) {
    database.change(rules.no_caller(), (state, _) => state.remember(name, question))
  }

  found
}

fn list_surveys(edit connection: listener.Connection) {
  surveys = database.state().surveys.all().to_list()
  connection.send("SURVEYS {surveys.size}\n")
  for (name, survey) in surveys {
    connection.send("{name} {survey.grid.width} {survey.grid.height} {survey.filled_cells}\n")
  }
}

fn send_grid(edit connection: listener.Connection, name: Name) {
  (survey, patches) = database.state().snapshot(name)
  if not survey.is_complete() { fail Rejection.incomplete }
  connection.send("GRID {survey.grid.width} {survey.grid.height}\n")
  for y in 0..survey.grid.height {
    connection.send("{protocol.row_line(export.row(survey.grid, patches, y))}\n")
  }
}
