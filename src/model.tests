// Takes generated steps on the server and on a plain model of NOTES.md, and compares them after
// each. The model calls none of the app's code.
import calls { ExportCall, Seen }
import server/scenarios { TestClient, kill, start }
import ../share/age_model { Depth, Tie }
import ../share/dating { Age, Dating }
import ../share/surface { Year }
import ./group { Group, at, proposing, samples_in, saving_samples, setting_depths, setting_year }
import ./main { play }
import ./revisions { Review, Suggestion }
import ./state { Event, Standing }
import ./people
import ./handover
import ./cores
import ./history
import ./revision_lists
import ./shifting

with scenarios

// These are the people, markers and cores in a Group, with the cores in the order of their names.
type Person = ann | bo | cy
type Layer = top | middle | lower | base
type Site = lake | pond | tarn

table Layer.title(self) -> Str {
  :top    => "Top"
  :middle => "Middle"
  :lower  => "Lower"
  :base   => "Base"
}

// There are so few that depths and ages often tie.
const depths: List<Depth> = [0, 5, 10, 40, 110, 310]
const ages: List<Age> = [-20, 1_000, 2_000, 3_000, 4_000, 5_000, 9_000, 9_500]
const years: List<Year> = [1900, 1970, 2024, 2028]
const this_year = 2027

// Each is a sample's place as it's typed, and its middle in thousandths of a centimeter.
const places: List<(Text, Int)> = [
  ("0.0", 0),
  ("5.0", 5_000),
  ("10.02–10.03", 10_025),
  ("20.25", 20_250),
  ("39.5–40.5", 40_000),
  ("60.0–61.0", 60_500),
  ("210.0", 210_000),
  ("310.01", 310_010),
]

type Tag = a | b | c
type PlaceChoice = Int where 0 <= it < 8
type DepthChoice = Int where 0 <= it < 6
type AgeChoice = Int where 0 <= it < 8
type YearChoice = Int where 0 <= it < 4

// A revision is looked at as it's proposed, and decided on later from that same screen.
type Step =
  | place(Site, Layer, DepthChoice?)
  | meddle(Site, Person)
  | sample(Site, Tag, PlaceChoice?)
  | sample_as(Site, Person)
  | core_in(Site, YearChoice?)
  | core_as(Site, Person)
  | hand_over(Site, Person)
  | propose(Layer, AgeChoice, Person)
  | look_again
  | accept
  | accept_as(Person)
  | withdraw(Person)
  | restart

type Steps = List<Step> where 20 <= it.size <= 30

data ModelCore {
  owner: Person,
  picks: List<(Depth, Layer)>,
  history: List<Text>,
  samples: List<(PlaceChoice, Tag)> = [],
  year: Year? = none,
}

// A marker in a core. Surface is in no layer.
data Point { layer: Layer?, depth: Depth, age: Int, uncertainty: Int }

data Waiting {
  id: Text,
  layer: Layer,
  dating: Dating,
  proposer: Person,
  saw: List<Text>,
  review: Review,
}

data Model {
  datings: List<Dating>,
  cores: List<ModelCore>,
  waiting: List<Waiting> = [],
  settled: List<(Text, List<Text>)> = [],  // Each one's id, and the samples that it shifted.
}

fn Model.new() -> Model {
  history: List<Text> = ["added", "depths"]
  Model {
    datings: [1_000, 3_000, 5_000, 9_000].map(age => group.dated(Age(age))),
    cores: [
      ModelCore { owner: :ann, picks: [(10, :top), (110, :middle), (310, :base)], history },
      ModelCore { owner: :bo, picks: [(40, :middle), (90, :lower)], history },
      ModelCore { owner: :bo, picks: [(5, :top), (85, :base)], history },
    ],
  }
}

fn Model.is_sound(self) -> Bool { @cores.all(core => @runs_forward(core)) }

fn Model.points(self, core: ModelCore) -> List<Point> {
  var points = core.picks.map(((depth, layer)) => {
    Point { layer, depth, age: @age(layer), uncertainty: @datings[Int(layer)].uncertainty }
  })

  if core.year is some(year) {
    points.insert(0, Point { layer: none, depth: 0, age: 1950 - year, uncertainty: 0 })
  }

  points
}

fn Model.runs_forward(self, core: ModelCore) -> Bool {
  points = @points(core)
  every one in points {
    every other in points {
      one.layer == other.layer
        or (one.depth != other.depth
          and (one.depth < other.depth) == (one.age < other.age)
          and one.age != other.age)
    }
  }
}

fn Model.age(self, layer: Layer) -> Age { @datings[Int(layer)].age }

fn model_line(points: [Point]) -> Text {
  points
    .map(it => "{it.layer?.title() else "Surface"} {it.depth} {it.age}±{it.uncertainty}")
    .join(", ")
}

// What a curator should be shown: the marker's dating, and it and its neighbors in each core.
fn Model.standing(self, layer: Layer) -> List<Text> {
  var lines: List<Text> = [@datings[Int(layer)].text()]
  for core in @cores {
    points = @points(core)
    i = points.find_where(point => point.layer == layer) else continue
    lines.push("{core.owner.name}: {model_line(points[max(0, i - 1)..min(points.size, i + 2)])}")
  }

  lines
}

fn Model.age_at(self, core: ModelCore, middle: Int) -> Int? {
  points = @points(core)
  above = try points.last_where(point => point.depth.units * 100 <= middle)
  below = try points.first_where(point => point.depth.units * 100 >= middle)
  if above == below { return above.age }
  (down, up) = (middle - above.depth.units * 100, below.depth.units * 100 - middle)
  weighted = above.age * up + below.age * down
  is_past_half = 2 * weighted.floor_mod(up + down) >= up + down
  weighted.floor_div(up + down) + (if is_past_half { 1 } else { 0 })
}

// The samples whose ages this dating would change, in the cores that would still run forward.
fn Model.shifts(self, layer: Layer, dating: Dating) -> List<Text> {
  var next = copy self, lines = List<Text>()
  next.datings[Int(layer)] = dating
  for i, core in @cores {
    if not next.runs_forward(core) { continue }
    for (choice, tag) in core.samples {
      (place, middle) = places[choice]
      (was, now) = (@age_at(core, middle), next.age_at(core, middle))
      if was != now {
        lines.push("{Site.all[i].name} {tag.name} {place} {was else never} {now else never}")
      }
    }
  }

  lines
}

fn ModelCore.list(self) -> Text {
  @samples.map(((choice, tag)) => "{tag.name}; {places[choice].0}").join("\n")
}

// ## The server's side

fn client(real: Group, person: Person) -> TestClient { [real.ann, real.bo, real.cy][Int(person)] }

fn marker_id(real: Group, layer: Layer) -> Text {
  [real.top, real.middle, real.lower, real.base][Int(layer)]
}

fn core_id(real: Group, site: Site) -> Text { [real.lake, real.pond, real.tarn][Int(site)] }

fn user_id(real: Group, person: Person) -> Text {
  real.cy.send(Server.people.list()).first_where(it => it.name == person.name)?.id else never
}

fn is_saved<T: Owned>(real: Group, person: Person, call: ExportCall<T>) -> Bool {
  status = client(real, person).post_call(call).status()
  expect status < 500
  status < 300
}

fn line(ties: [Tie]) -> Text {
  ties.map(tie => "{tie.name} {tie.depth} {tie.age}±{tie.uncertainty}").join(", ")
}

fn lines_of(review: Review) -> List<Text> {
  Standing { dating, citations } = review.standing
  [dating.text()] + citations.map(it => "{it.owner}: {line(it.bracket.ties())}")
}

fn shifts_of(real: Group, id: Str) -> List<Text> {
  real.ann.send(Server.shifting.samples(id, none)).flat_map(core => core.samples.map(it => {
    "{core.core_name.lower_ascii()} {it.sample.label} {it.sample.span.text()} {it.before} {it.after}"
  }))
}

fn year_summary(was: Year?, now: Year?) -> Text {
  [was, now].map(year => year.map(it => "{it}") else "no year").join(" to ")
}

fn summary(event: Event) -> Text {
  match event {
    :added => "added"
    :depths_changed(_) => "depths"
    :age_changed(it) => "{it.marker_name} by {it.years}"
    :handed_over(name) => "to {name}"
    :samples_changed(it) => "samples +{it.added} -{it.removed} ~{it.moved}"
    :year_changed(it) => year_summary(it.was, it.now)
  }
}

// ## Steps

fn place(real: Group, edit model: Model, person: Person, site: Site, layer: Layer, depth: Depth?) {
  var next = copy model
  edit core = next.cores[Int(site)]
  core.picks.retain(pick => pick.1 != layer)
  if depth is some(found) { core.picks.push((found, layer)) }
  picks = core.picks.map(pick => at(marker_id(real, pick.1), pick.0))
  core.picks.sort_by(pick => pick.0)
  if core.picks != model.cores[Int(site)].picks { core.history.push("depths") }

  is_allowed = person == model.cores[Int(site)].owner and next.is_sound()
  expect is_saved(real, person, setting_depths(real.cy, core_id(real, site), picks)) == is_allowed
  if is_allowed { model = next }
}

fn sample(
  real: Group,
  edit model: Model,
  person: Person,
  site: Site,
  tag: Tag,
  choice: PlaceChoice?,
) {
  var core = copy model.cores[Int(site)]
  was = core.samples.first_where(it => it.1 == tag).map(it => it.0)
  core.samples.retain(it => it.1 != tag)
  if choice is some(found) { core.samples.push((found, tag)) }
  call = saving_samples(real.cy, core_id(real, site), core.list())
  core.samples.sort_by(it => (Int(it.0), Int(it.1)))
  if was != choice {
    core.history.push(match (was, choice) {
      (none, _) => "samples +1 -0 ~0"
      (_, none) => "samples +0 -1 ~0"
      else => "samples +0 -0 ~1"
    })
  }

  expect is_saved(real, person, call) == (person == core.owner)
  if person == core.owner { model.cores[Int(site)] = core }
}

fn core_in(real: Group, edit model: Model, person: Person, site: Site, year: Year?) {
  var core = copy model.cores[Int(site)]
  if year != core.year { core.history.push(year_summary(core.year, year)) }
  core.year = year

  is_allowed =
    person == core.owner and (year else this_year) <= this_year and model.runs_forward(core)
  expect is_saved(real, person, setting_year(real.cy, core_id(real, site), year)) == is_allowed
  if is_allowed { model.cores[Int(site)] = core }
}

fn hand_over(real: Group, edit model: Model, site: Site, person: Person) {
  edit core = model.cores[Int(site)]
  call = Server.handover.hand_over(core_id(real, site), user_id(real, person))
  expect is_saved(real, core.owner, call) == (person != core.owner)
  if person != core.owner { core.history.push("to {person.name}") }
  core.owner = person
}

fn propose(real: Group, edit model: Model, layer: Layer, dating: Dating, proposer: Person) {
  call = proposing(real.cy, marker_id(real, layer), Suggestion { dating })
  id = client(real, proposer).send(call)
  review = real.cy.send(Server.revisions.one(id)).review
  saw = model.standing(layer) + model.shifts(layer, dating)
  model.waiting.push(Waiting { id, layer, dating, proposer, saw, review })
}

fn accept(real: Group, edit model: Model, person: Person) {
  var next = copy model
  Waiting { id, layer, dating, saw, review, .. } = next.waiting.pop() else return
  next.settled.push((id, model.shifts(layer, dating)))
  next.datings[Int(layer)] = dating
  shift = dating.age - model.age(layer)
  for edit core in next.cores {
    if shift != 0 and core.picks.any(pick => pick.1 == layer) {
      core.history.push("{layer.title()} by {shift}")
    }
  }

  is_current = saw == model.standing(layer) + model.shifts(layer, dating)
  if is_current {
    expect review.standing.citations.any(it => it.would_run_backward(dating.age))
      == (not next.is_sound())
  }

  is_allowed = person is :cy and is_current and next.is_sound()
  expect is_saved(real, person, Server.revisions.accept(Seen.of(review), "")) == is_allowed
  if is_allowed { model = next }
}

fn withdraw(real: Group, edit model: Model, person: Person) {
  Waiting { id, layer, dating, proposer, .. } = copy model.waiting.last() else return
  expect is_saved(real, person, Server.revisions.withdraw(id)) == (person == proposer)
  if person != proposer { return }
  _ = model.waiting.pop()
  model.settled.push((id, model.shifts(layer, dating)))
}

fn take_step(real: Group, edit model: Model, number: Int, step: Step) {
  match step {
    :place(site, layer, choice) => {
      owner = model.cores[Int(site)].owner
      place(real, edit model, owner, site, layer, choice.map(i => depths[i]))
    }
    :meddle(site, person) => place(real, edit model, person, site, :top, none)
    :sample(site, tag, choice) => {
      owner = model.cores[Int(site)].owner
      sample(real, edit model, owner, site, tag, choice)
    }
    :sample_as(site, person) => sample(real, edit model, person, site, :a, 3)
    :core_in(site, choice) => {
      owner = model.cores[Int(site)].owner
      core_in(real, edit model, owner, site, choice.map(i => years[i]))
    }
    :core_as(site, person) => core_in(real, edit model, person, site, 1970)
    :hand_over(site, person) => hand_over(real, edit model, site, person)
    :propose(layer, choice, person) => {
      dating = Dating { age: ages[choice], uncertainty: 20 + number, source: "Step {number}" }
      propose(real, edit model, layer, dating, person)
    }
    :look_again => if model.waiting.pop() is some(last) {
      review = real.cy.send(Server.revisions.one(last.id)).review
      saw = model.standing(last.layer) + model.shifts(last.layer, last.dating)
      model.waiting.push(Waiting { ..last, saw, review })
    }
    :accept => accept(real, edit model, :cy)
    :accept_as(person) => accept(real, edit model, person)
    :withdraw(person) => withdraw(real, edit model, person)
    :restart => {
      kill()
      start([])
    }
  }
}

fn compare(real: Group, model: Model) {
  cores = real.ann.send(Server.cores.list())
  expect cores.map(core => "{core.owner}: {line(core.ties)}")
    == model.cores.map(core => "{core.owner.name}: {model_line(model.points(core))}")
  for i, core in cores {
    entries = real.ann.send(Server.history.of_core(core.id))
    expect entries.map(entry => summary(entry.event)).reversed() == model.cores[i].history
    expect samples_in(real.ann, core.id) == model.cores[i].list()
  }

  expect real.ann.send(Server.revision_lists.open()).map(it => it.id).reversed()
    == model.waiting.map(it => it.id)
  if model.waiting.last() is some(last) {
    expect lines_of(real.cy.send(Server.revisions.one(last.id)).review)
      == model.standing(last.layer)
    expect shifts_of(real, last.id) == model.shifts(last.layer, last.dating)
  }

  for (id, shifted) in model.settled { expect shifts_of(real, id) == shifted }
}

test "the server agrees with a plain model of the register" (steps: Steps) {
  set_time_limit(2m)
  play(() => {
    real = Group()
    var model = Model()
    for site in Site.all {
      for (tag, choice) in [(Tag.a, PlaceChoice(2)), (:b, 5), (:c, 1)] {
        take_step(real, edit model, 0, :sample(site, tag, choice))
      }
    }

    for number, step in steps {
      take_step(real, edit model, number, step)
      compare(real, model)
    }
  })
}
