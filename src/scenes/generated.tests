// Plays generated uploads through the whole server, and compares each request and answer with the
// slow model's, in ../model.tests. The test is at the end, after the driver that takes its steps.
import random
import server/scenarios { close, power_loss, start, write_bytes, write_bytes_until }
import ../launch/seabed { Seabed }
import ../model { Ask, Model }
import ./helpers {
  announce, expect_grid, overview_of, play_round, send, sign_in_staff, with_server,
}
import ./seabeds { with_depth }

with scenarios

// Grids are thin unless they're a block, so that they can have many large squares and few cells.
table Shape | max_width: Int | max_height: Int {
  small     | 20             | 20
  wide      | 700            | 6
  tall      | 6              | 700
  block     | 140            | 140
}

type Step =
  | ask
  | ask_wide
  | honest_round
  | false_piece
  | late_overview
  | cut_link
  | power_cut
  | start_over
  | rename

type Steps = List<Step> where it.size <= 14

// The seabed has ten levels, at any depths. Its open water has the deeper five, and it's crossed by
// banks, each of which is flat or unsurveyed.
fn generate_seabed(edit rng: random.Rng, shape: Shape, levels: [i32]) -> Seabed {
  width = 1 + max(rng.below(shape.max_width), rng.below(shape.max_width))
  height = 1 + max(rng.below(shape.max_height), rng.below(shape.max_height))
  var seabed = Seabed.filled_by(width, height, (_, _) => levels[5 + rng.below(5)])
  for _ in 0..rng.below(8) {
    depth: i32? = levels.get(rng.below(12))
    (left, top) = (rng.below(width), rng.below(height))
    (right, bottom) = (left + (1 << rng.below(8)), top + (1 << rng.below(8)))
    for y in top..min(bottom, height) {
      for x in left..min(right, width) { seabed.depths[y * width + x] = depth }
    }
  }

  seabed
}

data Upload {
  model: Model,
  rng: random.Rng,
  levels: List<i32>,
  said: Text = "",  // the server's latest line to the launch
  connections: Int = 0,
  restarts: Int = 0,
  spares: List<Text> = [],  // other connections, which have been asked for the overview
}

fn Upload.launch(self) -> Text { "launch-{@connections}" }

fn Upload.staff(self) -> Text { "ann-{@restarts}" }

fn Upload.hear(edit self, line: Str) {
  @model.expect_round(line)
  @said = line
}

fn Upload.reconnect(edit self) {
  @connections += 1
  @model.reconnect()
  @hear(announce(@launch(), @model.seabed.header(@model.name)))
  if @said != "NEED overview" { return }
  for i in 0..2 {
    spare = "spare-{@connections}-{i}"
    expect announce(spare, @model.seabed.header(@model.name)) == "NEED overview"
    @spares.push(spare)
  }
}

fn Upload.requests(self) -> List<Text> {
  (@said.strip_prefix("NEED ") else "").words().map(word => copy word)
}

fn Upload.true_piece(edit self, request: Str) -> Text {
  @model.accept(request)
  @model.seabed.piece(request) else panic("not a request: {request}")
}

// Returns the piece that a seabed with one different cell would give.
fn Upload.false_piece(edit self, request: Str) -> Text {
  (x, y) = @rng.choice(@model.area_of(request).points()) else panic("an empty square")
  others = (@levels.map(level => some(level)) + [none]).filter(
    other => other != @model.seabed.depth_at(x, y)
  )
  wrong = with_depth(@model.seabed, x, y, others[@rng.below(others.size)])
  wrong.piece(request) else panic("not a request: {request}")
}

fn Upload.send_round(edit self) {
  pieces = @requests().map(request => @true_piece(request))
  @hear(send(@launch(), pieces.join("\n")))
}

fn Upload.send_false_round(edit self) {
  requests = @requests()
  chosen = requests[@rng.below(requests.size)]
  pieces = requests.map(request => if request == chosen {
    @false_piece(request)
  } else {
    @true_piece(request)
  })

  if chosen == "overview" {
    expect send(@launch(), pieces[0]) == "ERR contradiction"
    return @reconnect()
  }

  // There's a pause after the refusal, while the rest of the round is saved.
  sent = "{pieces.join("\n")}\n"
  heard = write_bytes_until(
    @launch(),
    sent,
    10s,
    so_far => so_far.bytes().count(byte => byte == '\n') >= 2,
  )
  reply = heard.bytes().utf8_lossy()
  @model.refuse(chosen)
  (refusal, rest) = reply.trim_end().cut('\n')
  expect refusal.strip_prefix("REFUSED ") == chosen.cut(':').1
  @hear(rest else "")
}

// A spare connection sends the overview again, with false extremes for some squares.
fn Upload.send_late_overview(edit self) {
  if @said == "NEED overview" { @send_round() }
  spare = @spares.pop() else return
  var summaries = overview_of(@model.seabed).words().map(word => copy word)
  for edit summary in summaries {
    depths = ["0..1", "0..1?"].get(@rng.below(6)) else continue
    summary = "{depths}/{summary.cut('/').1 else ""}"
  }

  if not @model.has_cells_for(summaries) {
    expect send(spare, summaries.join(" ")) == "ERR contradiction"
    return
  }

  refusals = @model.compare_overview(summaries)
  heard = write_bytes_until(
    spare,
    "{summaries.join(" ")}\n",
    10s,
    so_far => so_far.bytes().count(byte => byte == '\n') > refusals.size,
  )
  lines = heard.bytes().utf8_lossy().lines().map(line => copy line)
  expect lines[..lines.size - 1] == refusals and not lines[lines.size - 1].starts_with("REFUSED")
  close(spare)

  // A question that the disputes have reopened only steers once it's asked again.
  @expect_answers()
  @reconnect()
}

// The link drops partway through a round, and partway through a piece.
fn Upload.cut_link(edit self) {
  requests = @requests()
  whole = @rng.below(requests.size)
  sent = requests[..whole].map(request => "{@true_piece(request)}\n").join("")
  torn = @model.seabed.piece(requests[whole]) else panic("not a request")
  _ = write_bytes(@launch(), sent + torn.first_bytes(@rng.below(torn.size + 1)), 10s)
  close(@launch())
  @reconnect()
}

// Partway through a round, staff drop the survey and another connection announces it again.
fn Upload.start_over(edit self) {
  expect send(@staff(), "DROP {@model.name}") == "OK"
  expect announce("other", @model.seabed.header(@model.name)) == "NEED overview"
  close("other")
  @model.drop()
  for ask in @model.asked { expect send(@staff(), ask.line(@model.name)) == "UNDECIDED" }

  if @said != "NEED overview" { @hear(play_round(@launch(), @model.seabed, @said)) }
}

// Until the survey is finished, it keeps its name and the launch carries on.
fn Upload.rename(edit self) {
  others = ["ba", "bar", "bar-2"].filter(name => name != @model.name)
  name = others[@rng.below(others.size)]
  reply = send(@staff(), "RENAME {@model.name} {name}")
  expect reply == @model.rename(name)
}

// The beam is cut down to one that fits the grid.
fn Upload.ask(edit self, wanted_beam: Int) {
  (width, height) = (@model.seabed.width, @model.seabed.height)
  beam = min(wanted_beam, (min(width, height) - 1) / 2 * 2 + 1)
  margin = beam / 2
  ends = List.filled_by(
    2,
    _ => (margin + @rng.below(width - 2 * margin), margin + @rng.below(height - 2 * margin)),
  )

  // At the deeper levels the open water is a maze, with no room for a wide ship.
  required = @levels[@rng.below(if beam == 1 { 10 } else { 7 })]
  @model.ask(Ask { required, from: ends[0], to: ends[1], beam })
}

fn Upload.take_step(edit self, step: Step) {
  match step {
    :ask => @ask(1)
    :ask_wide => @ask(2 + @rng.below(4))
    :rename => @rename()
    :power_cut => {
      power_loss()
      start([])
      @restarts += 1
      @spares.clear()
      sign_in_staff(@staff())
      @reconnect()
    }
    _ if @requests().is_empty() => @reconnect()
    :honest_round => @send_round()
    :false_piece => @send_false_round()
    :late_overview => @send_late_overview()
    :cut_link => @cut_link()
    :start_over => @start_over()
  }

  @expect_answers()
}

fn Upload.expect_answers(self) {
  expect send(@staff(), "SURVEYS") == @model.listing()
  for ask in @model.asked {
    @model.expect_answer_to(ask, send(@staff(), ask.line(@model.name)))
  }
}

test "through questions, false pieces and interruptions, the server agrees with a model" (
  shape: Shape,
  depths: [i32; 10],
  seed: u64,
  steps: Steps,
) {
  set_time_limit(120s)
  with_server(() => {
    levels = depths.sorted()
    var rng = random.new(seed)
    seabed = generate_seabed(edit rng, shape, levels)
    var upload = Upload { model: Model(seabed), rng, levels }
    sign_in_staff(upload.staff())
    upload.reconnect()
    upload.take_step(:ask)
    for step in steps { upload.take_step(step) }

    while upload.said != "DONE" { upload.take_step(:honest_round) }

    upload.take_step(:rename)
    expect_grid(upload.staff(), seabed, upload.model.name)
  })
}
